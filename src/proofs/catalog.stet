// A weave is listed just once, as its lowest copy, and its copies are all numbered by that one.
part of catalog

// No two numbers stand for copies of one weave.
pub proof fn nothing_is_counted_twice(catalog: Catalog, first: Int, second: Int) {
  claim if catalog.weave(first) is some(a) and catalog.weave(second) is some(b) and is_copy(a, b) {
    first == second
  }

  if catalog.weave(first) is some(a) and catalog.weave(second) is some(b) and is_copy(a, b) {
    copies.copy_is_mutual(catalog.weaves[first - 1], a)
    copies.copy_is_mutual(catalog.weaves[second - 1], b)
    one_lowest(a, b, catalog.weaves[first - 1], catalog.weaves[second - 1])
  }
}

// These next three are about `Catalog.number_of`, which only numbers a grid that has the catalog's
// repeat. `find` calls `lookup.number`, so what's promised of `find` is claimed in lookup.
pub proof fn number_of_agrees_on_copies(catalog: Catalog, a: Grid, b: Grid) {
  require is_copy(a, b), a.repeat == b.repeat

  claim catalog.number_of(a) == catalog.number_of(b)

  one_lowest(a, b, lowest_copy(a), lowest_copy(b))
}

pub proof fn number_of_ignores_a_shift(catalog: Catalog, grid: Grid, across: Place, down: Place) {
  require across < grid.repeat.ends, down < grid.repeat.picks

  claim catalog.number_of(grid.shifted(across, down)) == catalog.number_of(grid)

  prove copies.moves_to(
    grid,
    copies.Move { turn: :unturned, across, down },
    grid.shifted(across, down),
  )

  number_of_agrees_on_copies(catalog, grid, grid.shifted(across, down))
}

pub proof fn number_of_finds_an_allowed_grid(catalog: Catalog, grid: Grid) {
  require catalog.limits.allows_either_way(grid)

  claim catalog.number_of(grid) is some(number)
    and catalog.weave(number) is some(drawn)
    and is_copy(grid, drawn)

  if catalog.number_of(grid) is some(number) and catalog.weave(number) is some(drawn) {
    copies.copy_of_copy(grid, catalog.weaves[number - 1], drawn)
  }
}

proof fn lowest_is_listed(limits: Limits, grid: Grid, lowest: Grid) {
  require is_copy(grid, lowest), grid.repeat == lowest.repeat, is_lowest(lowest)

  claim is_listed(limits, lowest) == limits.allows_either_way(grid)

  copies.copy_is_mutual(grid, lowest)
  if limits.allows_either_way(grid) { copy_is_allowed(limits, grid, lowest) }

  // Being a copy is mutual, so the same holds in the other direction.
  if limits.allows_either_way(lowest) { copy_is_allowed(limits, lowest, grid) }
}

proof fn one_lowest(a: Grid, b: Grid, lowest_a: Grid, lowest_b: Grid) {
  require is_copy(a, b), is_copy(a, lowest_a), is_copy(b, lowest_b)
  require is_lowest(lowest_a), is_lowest(lowest_b), lowest_a.repeat == lowest_b.repeat

  claim lowest_a == lowest_b

  copies.copy_is_mutual(a, lowest_a)
  copies.copy_of_copy(lowest_a, a, b)

  // The second is a copy of the first, so it's no lower.
  copies.copy_of_copy(lowest_a, b, lowest_b)

  // Nor is the first lower than the second.
  copies.copy_is_mutual(lowest_a, lowest_b)
}
