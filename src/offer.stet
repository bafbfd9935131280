// The weaves that the weaver is offered, and how to weave each. They're those that fit her set-up,
// or all of them if she gave none. The numbers come from the catalog, which never sees the set-up.
import ./catalog { Catalog }
import ./copies { is_copy }
import ./draft { Draft }
import ./grid { Grid }
import ./hem { NoHem, adds_hem, hemmed, why_no_hem }
import ./limits { Limits }
import ./loom {
  Loom, fits, fitting_copy_is_allowed, has_fitting_copy, is_within, keeps, spares_empty_shafts,
}
import ./plan { is_printable }
import ./setup { Setup }

pub type Offer { pub readonly catalog: Catalog, pub readonly loom: Loom? }
  claim if @loom is some(loom) { loom.limits == @catalog.limits }

pub data Numbered { number: Int, grid: Grid }

pub fn Offer.new(limits: Limits, setup: Setup?) -> Offer {
  proved require if setup is some(given) { is_within(given, limits) }

  claim never panics
  claim terminates
  claim result.catalog.limits == limits and result.loom?.setup == setup

  Offer { catalog: Catalog(limits), loom: setup.map(given => Loom(given, limits)) }
}

// The weave with this number, as the copy that's shown. Returns none if it isn't offered.
pub fn Offer.weave(self, number: Int) -> Grid? {
  claim never panics
  claim terminates
  claim if @catalog.weave(number) is some(usual) and @loom is some(loom) {
    result == loom.fitting_copy(usual)
      and (result is not none) == has_fitting_copy(usual, loom.setup, @catalog.limits)
  } else {
    result == @catalog.weave(number)
  }

  // With or without a set-up, the number stands for the same weave, which meets every limit.
  claim if result is some(grid) {
    @catalog.weave(number) is some(usual) and is_copy(usual, grid) and @catalog.limits.allows(grid)
  }

  usual = try @catalog.weave(number)
  proof copies.is_own_copy(usual)
  loom = @loom else return usual
  grid = try loom.fitting_copy(usual)
  proof fitting_copy_is_allowed(loom, usual, grid)
  grid
}

// Every weave that's offered, once each and in the order of their numbers.
pub fn Offer.all(self) -> List<Numbered> {
  claim never panics
  claim terminates
  claim every each in result { @weave(each.number) == each.grid }
  claim every number: Int {
    if @weave(number) is some(grid) { result.has(Numbered { number, grid }) }
  }

  claim every later in 1..result.size { result[later - 1].number < result[later].number }
  claim if @loom is none { result.size == @catalog.count() }

  var offered = List<Numbered>()
  for number in 1..@catalog.count() + 1 {
    invariant every each in offered { each.number < number and @weave(each.number) == each.grid }

    if @weave(number) is some(grid) { offered.push(Numbered { number, grid }) }
  }

  offered
}

pub fn Offer.count(self) -> Size {
  claim result == @all().size

  if @loom is none { @catalog.count() } else { @all().size }
}

// How to weave a grid that's offered, without a hem.
fn Offer.draft(self, grid: Grid) -> Draft {
  proved require if @loom is some(loom) { fits(grid, loom.setup, loom.limits) }

  claim result.weaves(grid) and is_printable(result)
  claim if @loom is some(loom) {
    result == loom.draft(grid) and keeps(result, loom.setup)
  } else {
    result == Draft(grid)
  }

  claim if @catalog.limits.allows(grid) {
    result.shafts <= @catalog.limits.shafts and result.treadles() <= @catalog.limits.treadles
  }

  if @loom is some(loom) { loom.draft(grid) } else { Draft(grid) }
}

// How to weave a grid that's offered, with a hem if she asked for one.
pub fn Offer.draft_for(self, grid: Grid, has_hem: Bool) -> Draft {
  proved require @catalog.limits.allows(grid)
  proved require if @loom is some(loom) { fits(grid, loom.setup, loom.limits) }

  spec usual = @draft(grid)
  spec limits = @catalog.limits
  spec is_tied = @loom is some(loom) and loom.setup.tie_up is not none
  claim if not has_hem {
    succeeds and result == usual and result.hem is none
  } else if succeeds {
    adds_hem(result, usual, limits.treadles, is_tied)
  } else {
    every other: Draft { not adds_hem(other, usual, limits.treadles, is_tied) }
  }

  // With a hem or without, her loom can weave the plan as it's set up, and it gives the grid.
  claim if succeeds {
    result.weaves(grid)
      and is_printable(result)
      and result.shafts <= limits.shafts
      and result.treadles() <= limits.treadles
  }

  claim if succeeds and @loom is some(loom) {
    keeps(result, loom.setup)
      and every lifts in result.tie_up { spares_empty_shafts(lifts, loom.setup.threading) }
  }

  draft = @draft(grid)
  if not has_hem { return draft }

  treadles = @catalog.limits.treadles
  hemmed(draft, treadles, keeps_tie_up: @loom?.setup.tie_up is not none) catch refusal {
    fail NoHem { reason: why_no_hem(refusal, grid, draft, treadles) }
  }
}
