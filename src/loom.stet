// What a loom can weave as it's already set up, and how to treadle it.
import ./copies { all_copies, is_copy }
import ./draft { Draft, columns, rows, shafts_needed, treadles_needed }
import ./grid { Grid, Place, Side, low_bits, max_side, same_threads }
import ./limits { Limits }
import ./proofs/likeness
import ./setup { Setup, Shaft, Threading, max_threading }

part proofs/loom

// The draft has this threading, and this tie-up if there is one.
pub spec fn keeps(draft: Draft, setup: Setup) -> Bool {
  draft.threading == setup.threading.shafts
    and draft.shafts == setup.threading.highest_shaft()
    and if setup.tie_up is some(given) {
      draft.treadles() == given.treadles.size and every treadle, lifts in draft.tie_up {
        every shaft, is_lifted in lifts {
          is_lifted == any tied in given.treadles[treadle] { tied == shaft }
        }
      }
    }
}

pub spec fn spares_empty_shafts(lifts: [Bool], threading: Threading) -> Bool {
  every shaft, is_lifted in lifts {
    if is_lifted {
      any threaded in threading.shafts { threaded == shaft }
    }
  }
}

// There's some way to weave the grid as it stands, without changing the set-up.
pub spec fn fits(grid: Grid, setup: Setup, limits: Limits) -> Bool {
  grid.repeat == limits.repeat and any draft: Draft {
    keeps(draft, setup) and draft.treadles() <= limits.treadles and draft.weaves(grid)
  }
}

// The weave can be shifted and turned so that it fits.
pub spec fn has_fitting_copy(weave: Grid, setup: Setup, limits: Limits) -> Bool {
  any grid: Grid { is_copy(weave, grid) and fits(grid, setup, limits) }
}

// The set-up calls for no more shafts or treadles than the limits allow.
pub spec fn is_within(setup: Setup, limits: Limits) -> Bool {
  setup.threading.highest_shaft() <= limits.shafts
    and if setup.tie_up is some(given) { given.treadles.size <= limits.treadles }
}

// There are at most 32 possible rows, and a count tries millions of grids, so each row is judged
// just once.
pub type Loom { pub readonly setup: Setup, pub readonly limits: Limits, can_weave_row: List<Bool> }
  claim is_within(@setup, @limits) and @can_weave_row.size == 1 << @limits.repeat.ends
  claim every row, can_weave in @can_weave_row {
    can_weave == has_treadle_for(@setup, u32(row), @limits.repeat.ends)
  }

pub fn Loom.new(setup: Setup, limits: Limits) -> Loom {
  proved require is_within(setup, limits)

  claim result.setup == setup and result.limits == limits

  ends = limits.repeat.ends
  can_weave_row = List.filled_by(1 << ends, row => is_weavable(setup, u32(row), ends))
  Loom { setup, limits, can_weave_row }
}

fn is_up(row: u32, ends: Side, end: Size) -> Bool { (row >> (end % ends)) & 1 == 1 }

// Each shaft has to do what its first end does. An empty shaft stays down.
fn lifts_for(threading: Threading, row: u32, ends: Side) -> List<Bool> {
  claim never panics
  claim terminates

  List.filled_by(
    threading.highest_shaft(),
    shaft => threading.shafts.find(shaft) is some(end) and is_up(row, ends, end),
  )
}

fn tied_lifts(threading: Threading, treadles: [List<Shaft>]) -> List<List<Bool>> {
  claim never panics
  claim terminates

  treadles.map(tied => List.filled_by(threading.highest_shaft(), shaft => tied.has(shaft)))
}

fn is_weavable(setup: Setup, row: u32, ends: Side) -> Bool {
  claim result == has_treadle_for(setup, row, ends)

  shafts = setup.threading.shafts
  lifts = lifts_for(setup.threading, row, ends)

  // After this many ends, the threading and the repeat start together again.
  for end in 0..shafts.size * ends {
    if lifts[shafts[end % shafts.size]] != is_up(row, ends, end) { return false }
  }

  prove every end: Size { lifts[shafts[end % shafts.size]] == is_up(row, ends, end) } by {
    warp_repeats(end, shafts.size, ends)
  }

  setup.tie_up is not some(given) or tied_lifts(setup.threading, given.treadles).has(lifts)
}

pub fn Loom.can_weave(self, grid: Grid) -> Bool {
  claim result == fits(grid, @setup, @limits)

  proof fits_row_by_row(grid, @setup, @limits)
  if grid.repeat != @limits.repeat { return false }
  for pick in 0..grid.repeat.picks {
    if not @can_weave_row[grid.row(pick)] { return false }
  }

  treadles_needed(grid) <= @limits.treadles
}

// The weave as it stands if that fits, or else the fitting copy whose written grid sorts first.
pub fn Loom.fitting_copy(self, weave: Grid) -> Grid? {
  proved require weave.repeat == @limits.repeat

  claim never panics
  claim terminates
  claim (result is not none) == has_fitting_copy(weave, @setup, @limits)
  claim if result is some(grid) { is_copy(weave, grid) and fits(grid, @setup, @limits) }
  claim if fits(weave, @setup, @limits) {
    result == weave
  } else {
    every other: Grid {
      if is_copy(weave, other) and fits(other, @setup, @limits) {
        result is some(grid) and "{grid}" <= "{other}"
      }
    }
  }

  proof copies.is_own_copy(weave)
  if @can_weave(weave) { return weave }
  all_copies(weave).filter(grid => @can_weave(grid)).min_by(grid => "{grid}")
}

pub fn Loom.draft(self, grid: Grid) -> Draft {
  proved require fits(grid, @setup, @limits)

  claim keeps(result, @setup) and result.weaves(grid)
  claim result.shafts <= @limits.shafts and result.treadles() <= @limits.treadles
  claim if @setup.tie_up is none { result.treadles() == treadles_needed(grid) }

  claim every lifts in result.tie_up { spares_empty_shafts(lifts, @setup.threading) }

  proof fits_row_by_row(grid, @setup, @limits)
  draft_on(@setup, grid)
}

fn draft_on(setup: Setup, grid: Grid) -> Draft {
  proved require has_treadles_for(setup, grid)

  claim never panics
  claim terminates
  claim keeps(result, setup) and result.weaves(grid)
  claim if setup.tie_up is none { result.treadles() == treadles_needed(grid) }
  claim every lifts in result.tie_up { spares_empty_shafts(lifts, setup.threading) }

  threading = setup.threading
  tie_up = if setup.tie_up is some(given) {
    tied_lifts(threading, given.treadles)
  } else {
    distinct(rows(grid)).map(row => lifts_for(threading, row, grid.repeat.ends))
  }

  treadling: List<Size> = rows(grid).map(row => {
    tie_up.find(lifts_for(threading, row, grid.repeat.ends))
      else panic("a grid that fits has a treadle for each pick")
  })

  Draft {
    shafts: threading.highest_shaft(),
    threading: threading.shafts.map(shaft => Size(shaft)),
    tie_up,
    treadling,
  }
}

// Each kind of thread once, in the order that they first appear.
fn distinct(threads: [u32]) -> List<u32> {
  proved require threads.size <= max_side

  claim never panics
  claim terminates
  claim result.size <= threads.size

  Set.of(threads).keys()
}
