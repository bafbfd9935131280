// How the numbers that `find` gives compare with each other, and with those that `draw` takes.
part of lookup

// This holds however the two were typed, even if one is an oblong on its side.
pub proof fn copies_are_found_alike(catalog: Catalog, a: Grid, b: Grid) {
  require is_copy(a, b)

  claim (number(catalog, a) succeeds) == (number(catalog, b) succeeds)
  claim if number(catalog, a) returns first and number(catalog, b) returns second {
    first == second
  }

  copies.copy_is_mutual(a, b)
  copy_can_be_woven(catalog.limits, a, b)
  copy_can_be_woven(catalog.limits, b, a)
  if number(catalog, a) returns first and number(catalog, b) returns second {
    if catalog.weave(first) is some(x) and catalog.weave(second) is some(y) {
      // The first numbered weave has `a` as a copy.
      copies.copy_is_mutual(a, x)

      // So the two numbered weaves are copies of each other, by way of `a` and then `b`.
      copies.copy_of_copy(x, a, b)
      copies.copy_of_copy(x, b, y)
      nothing_is_counted_twice(catalog, first, second)
    }
  }
}

pub proof fn only_copies_share_a_number(catalog: Catalog, a: Grid, b: Grid) {
  claim if number(catalog, a) returns first and number(catalog, b) returns second {
    if first == second { is_copy(a, b) }
  }

  if number(catalog, a) returns first and number(catalog, b) returns second and first == second {
    if catalog.weave(first) is some(drawn) {
      copies.copy_is_mutual(b, drawn)
      copies.copy_of_copy(a, drawn, b)
    }
  }
}

pub proof fn a_drawn_weave_is_found_under_its_number(catalog: Catalog, wanted: Int) {
  claim if weave(catalog, wanted) returns drawn { number(catalog, drawn) == wanted }

  if weave(catalog, wanted) returns drawn {
    if number(catalog, drawn) returns found { nothing_is_counted_twice(catalog, wanted, found) }
  }
}

// It's enough to judge one copy of what was typed, if it has the right repeat whenever any does.
proof fn one_way_round_decides(limits: Limits, typed: Grid, grid: Grid) {
  require is_copy(typed, grid)
  require grid.repeat == limits.repeat
    or (typed.repeat != limits.repeat
      and grid.repeat.ends == typed.repeat.picks
      and grid.repeat.picks == typed.repeat.ends)

  claim limits.allows_either_way(grid) == can_be_woven(limits, typed)

  copies.copy_is_mutual(typed, grid)
  if limits.allows_either_way(grid) { copies.copy_of_copy(typed, grid, limits.on_the_loom(grid)) }
  prove every other: Grid {
    if is_copy(typed, other) and limits.allows(other) { limits.allows_either_way(grid) }
  } by {
    copy_is_allowed(limits, other, grid)
  }
}

proof fn copy_can_be_woven(limits: Limits, a: Grid, b: Grid) {
  require is_copy(a, b)

  claim if can_be_woven(limits, b) { can_be_woven(limits, a) }

  prove every grid: Grid {
    if is_copy(b, grid) { is_copy(a, grid) }
  } by {
    copies.copy_of_copy(a, b, grid)
  }
}
