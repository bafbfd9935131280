part of lookup

// It's enough to judge one copy of what was typed, if it has the right repeat whenever any does.
proof fn one_way_round_decides(limits: Limits, typed: Grid, grid: Grid) {
  require is_copy(typed, grid)
  require grid.repeat == limits.repeat
    or (typed.repeat != limits.repeat
      and grid.repeat.ends == typed.repeat.picks
      and grid.repeat.picks == typed.repeat.ends)

  claim limits.allows_either_way(grid) == can_be_woven(limits, typed)

  copies.copy_is_mutual(typed, grid)
  if limits.allows_either_way(grid) { copies.copy_of_copy(typed, grid, limits.on_the_loom(grid)) }
  prove every other: Grid {
    if is_copy(typed, other) and limits.allows(other) { limits.allows_either_way(grid) }
  } by {
    copy_is_allowed(limits, other, grid)
  }
}

proof fn copy_can_be_woven(limits: Limits, a: Grid, b: Grid) {
  require is_copy(a, b)

  claim if can_be_woven(limits, b) { can_be_woven(limits, a) }

  prove every grid: Grid {
    if is_copy(b, grid) { is_copy(a, grid) }
  } by {
    copies.copy_of_copy(a, b, grid)
  }
}
