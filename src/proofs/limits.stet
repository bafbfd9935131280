// The limits allow all of a weave's copies with its repeat, or none of them.
part of limits

pub proof fn copy_is_allowed(limits: Limits, a: Grid, b: Grid) {
  require limits.allows_either_way(a), is_copy(a, b), a.repeat == b.repeat

  claim limits.allows_either_way(b)

  likeness.copy_holds_together(a, b)
  likeness.copy_has_no_longer_float(a, b)
  prove every move: Move {
    if copies.moves_to(a, move, b) { limits.allows_either_way(b) }
  } by {
    likeness.move_needs_no_larger_loom(a, move, b)
  }
}
