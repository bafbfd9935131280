// All the distinct weaves within some limits, numbered from 1.
import ./copies { is_copy, is_lowest, lower_copy, lowest_copy }
import ./grid { Grid, Place }
import ./limits { Limits, copy_is_allowed }

part proofs/catalog

// A weave is kept as its lowest copy.
pub type Catalog { pub readonly limits: Limits, weaves: List<Grid> }
  claim every weave in @weaves { is_listed(@limits, weave) }
  claim every grid: Grid {
    if is_listed(@limits, grid) { @weaves.has(grid) }
  }
  claim is_rising(@weaves)

spec fn is_listed(limits: Limits, grid: Grid) -> Bool {
  opaque
  is_lowest(grid) and limits.allows_either_way(grid)
}

spec fn is_rising(weaves: [Grid]) -> Bool {
  every later in 0..weaves.size {
    every earlier in 0..later { weaves[earlier].cells < weaves[later].cells }
  }
}

pub fn Catalog.new(limits: Limits) -> Catalog {
  claim never panics
  claim terminates
  claim result.limits == limits

  var weaves = List<Grid>(), grid = Grid.blank(limits.repeat)
  loop {
    invariant grid.repeat == limits.repeat and is_rising(weaves)
    invariant every weave in weaves { is_listed(limits, weave) and weave.cells < grid.cells }
    invariant every other: Grid {
      if is_listed(limits, other) and other.cells < grid.cells { weaves.has(other) }
    }

    if belongs(limits, grid) { weaves.push(grid) }
    grid = grid.successor() else return Catalog { limits, weaves }
  }
}

fn belongs(limits: Limits, grid: Grid) -> Bool {
  claim result == is_listed(limits, grid)

  lower_copy(grid) is none and limits.refusal(grid) is none
}

pub fn Catalog.count(self) -> Size { @weaves.size }

// The weave with this number, the way round that the loom can make it.
pub fn Catalog.weave(self, number: Int) -> Grid? {
  claim (result is not none) == (1 <= number <= @count())
  claim if result is some(grid) { @limits.allows(grid) and is_copy(@weaves[number - 1], grid) }

  if 1 <= number <= @count() { @limits.on_the_loom(@weaves[number - 1]) } else { none }
}

// Returns none if the limits refuse the grid.
pub fn Catalog.number_of(self, grid: Grid) -> Int? {
  claim (result is not none) == @limits.allows_either_way(grid)
  claim if result is some(number) {
    1 <= number <= @count() and is_copy(grid, @weaves[number - 1])
  }

  lowest = lowest_copy(grid)
  proof lowest_is_listed(@limits, grid, lowest)
  @weaves.find(lowest).map(at => at + 1)
}
