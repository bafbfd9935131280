// Whether a weave holds together as one piece of cloth.
import ./grid { Grid, Side, low_bits, max_side }

part proofs/soundness

// A set of threads, with a bit for each end and each pick. It stands for those threads in every
// repeat of the cloth.
pub data Threads { ends: u32, picks: u32 }

spec fn has_a_thread(grid: Grid, set: Threads) -> Bool {
  (any x in 0..grid.repeat.ends { has_bit32(set.ends, x) })
    or any y in 0..grid.repeat.picks { has_bit32(set.picks, y) }
}

spec fn leaves_a_thread(grid: Grid, set: Threads) -> Bool {
  (any x in 0..grid.repeat.ends { not has_bit32(set.ends, x) })
    or any y in 0..grid.repeat.picks { not has_bit32(set.picks, y) }
}

// The set is on top wherever it crosses the rest.
spec fn lies_on_top(grid: Grid, set: Threads) -> Bool {
  every x in 0..grid.repeat.ends, y in 0..grid.repeat.picks {
    if has_bit32(set.ends, x) != has_bit32(set.picks, y) {
      grid.is_warp_up(x, y) == has_bit32(set.ends, x)
    }
  }
}

pub spec fn lifts_free(grid: Grid, set: Threads) -> Bool {
  has_a_thread(grid, set) and leaves_a_thread(grid, set) and lies_on_top(grid, set)
}

pub spec fn holds_together(grid: Grid) -> Bool {
  every set: Threads { not lifts_free(grid, set) }
}

// Finds a set of threads that could lift free of the rest, if there is one.
pub fn loose_threads(grid: Grid) -> Threads? {
  claim if result is some(set) { lifts_free(grid, set) } else { holds_together(grid) }

  all = Threads { ends: low_bits(grid.repeat.ends), picks: low_bits(grid.repeat.picks) }
  for pick in 0..grid.repeat.picks {
    if grid.row(pick) == 0 { return Threads { ends: 0, picks: 1 << pick } }
    if grid.row(pick) == all.ends { return Threads { ..all, picks: all.picks & ~(1 << pick) } }
  }

  // Every pick is over one end and under another, so a loose set has to divide the ends.
  for ends in 1..all.ends {
    if picks_to_lift_with(grid, ends) is some(picks) { return Threads { ends, picks } }
  }

  prove every set: Threads { not lifts_free(grid, set) } by { loose_ends_are_not_tied(grid, set) }
  none
}

// A pick with these ends above it ties `ends` to the rest: it's over one of them and under another.
spec fn ties(above: u32, ends: u32) -> Bool { ends & ~above != 0 and above & ~ends != 0 }

spec fn is_tied_down(grid: Grid, ends: u32) -> Bool {
  any y in 0..grid.repeat.picks { ties(grid.row(y), ends) }
}

// Returns the picks that lie on these ends, or none if another end holds one of them down.
fn picks_to_lift_with(grid: Grid, ends: u32) -> u32? {
  claim if result is some(picks) {
    lies_on_top(grid, Threads { ends, picks })
  } else {
    is_tied_down(grid, ends)
  }

  var lifted: u32 = 0
  for pick in 0..grid.repeat.picks {
    above = grid.row(pick)
    if ends & ~above != 0 {
      if above & ~ends != 0 { return none }
      lifted |= 1 << pick
    }
  }

  lifted
}
