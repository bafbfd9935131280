// How to set up a loom for a grid. Ends that weave alike share a shaft, and picks that weave alike
// share a treadle.
import ./grid { Grid }

pub const max_shafts = 9
pub const max_treadles = 10

// Shafts and treadles are counted from 0 here.
pub data Draft {
  shafts: Size,
  threading: List<Size>,     // the shaft of each end, repeated across the warp
  tie_up: List<List<Bool>>,  // for each treadle, whether it lifts each shaft
  treadling: List<Size>,     // the treadle of each pick
  hem: Hem? = none,
}

// The treadles of a plain-weave hem, which lift the odd ends and the even ends.
pub data Hem { odd: Size, even: Size }

pub fn Draft.treadles(self) -> Size { @tie_up.size }

// The draft names only shafts and treadles that it has.
pub spec fn Draft.is_complete(self) -> Bool {
  @threading.size > 0
    and (every shaft in @threading { shaft < @shafts })
    and (every treadle in @treadling { treadle < @treadles() })
    and every lifts in @tie_up { lifts.size == @shafts }
}

// Each pick's treadle lifts exactly the ends that the grid has on top, however wide the warp is.
pub spec fn Draft.weaves(self, grid: Grid) -> Bool {
  @is_complete() and @treadling.size == grid.repeat.picks and every end: Size {
    every pick in 0..grid.repeat.picks {
      @tie_up[@treadling[pick]][@threading[end % @threading.size]]
        == grid.is_warp_up(end % grid.repeat.ends, pick)
    }
  }
}

// These lifts raise every other end from the one at `first`, however wide the warp is, and they
// raise no empty shaft.
pub spec fn Draft.alternates(self, lifts: [Bool], first: Int) -> Bool {
  @is_complete()
    and lifts.size == @shafts
    and (every end: Size {
      lifts[@threading[end % @threading.size]] == (end % 2 == first)
    })
    and every shaft, is_lifted in lifts {
      if is_lifted {
        any threaded in @threading { threaded == shaft }
      }
    }
}

// If the draft has a hem, its two treadles make plain weave, starting with the leftmost end up.
pub spec fn Draft.has_plain_hem(self) -> Bool {
  if @hem is some(hem) {
    hem.odd < @treadles()
      and hem.even < @treadles()
      and @alternates(@tie_up[hem.odd], 0)
      and @alternates(@tie_up[hem.even], 1)
  }
}

pub fn columns(grid: Grid) -> List<u32> {
  List.filled_by(grid.repeat.ends, end => grid.column(end))
}

pub fn rows(grid: Grid) -> List<u32> { List.filled_by(grid.repeat.picks, pick => grid.row(pick)) }

pub fn shafts_needed(grid: Grid) -> Size { Set.of(columns(grid)).size }
pub fn treadles_needed(grid: Grid) -> Size { Set.of(rows(grid)).size }

pub fn Draft.new(grid: Grid) -> Draft {
  claim never panics
  claim result.shafts == shafts_needed(grid) and result.treadles() == treadles_needed(grid)
  claim result.threading.size == grid.repeat.ends and result.weaves(grid)
  claim result.hem is none

  shafts = group_alike(columns(grid))
  treadles = group_alike(rows(grid))
  Draft {
    shafts: shafts.first_threads.size,
    threading: shafts.group_of,
    tie_up: treadles.first_threads.map(
      pick => shafts.first_threads.map(end => grid.is_warp_up(end, pick))
    ),
    treadling: treadles.group_of,
  }
}

data Groups { first_threads: List<Size>, group_of: List<Size> }

// Groups are numbered in the order of their first threads, which gives a straight draw if it can.
fn group_alike(threads: [u32]) -> Groups {
  claim never panics
  claim result.first_threads.size == Set.of(threads).size
  claim result.group_of.size == threads.size
  claim every first in result.first_threads { first < threads.size }
  claim every at, group in result.group_of {
    group < result.first_threads.size and threads[result.first_threads[group]] == threads[at]
  }

  kinds = Set.of(threads).keys()
  Groups {
    first_threads: kinds.map(kind => position(threads, kind)),
    group_of: threads.map(thread => position(kinds, thread)),
  }
}

fn position(threads: [u32], thread: u32) -> Size {
  threads.find(thread) else panic("the threads and their kinds have the same members")
}
