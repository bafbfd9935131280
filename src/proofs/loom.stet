// Judging a grid a row at a time gives the same answer as trying every draft on a warp of any
// width.
part of loom

spec fn makes_row(lifts: [Bool], threading: Threading, row: u32, ends: Side) -> Bool {
  lifts.size == threading.highest_shaft() and every end: Size {
    lifts[threading.shafts[end % threading.shafts.size]] == is_up(row, ends, end)
  }
}

spec fn has_treadle_for(setup: Setup, row: u32, ends: Side) -> Bool {
  opaque
  lifts = lifts_for(setup.threading, row, ends)
  makes_row(lifts, setup.threading, row, ends)
    and if setup.tie_up is some(given) { tied_lifts(setup.threading, given.treadles).has(lifts) }
}

spec fn has_treadles_for(setup: Setup, grid: Grid) -> Bool {
  every pick in 0..grid.repeat.picks { has_treadle_for(setup, grid.row(pick), grid.repeat.ends) }
}

// Every end of the warp is like one of the first `threaded * ends`.
proof fn warp_repeats(end: Size, threaded: Int, ends: Side) {
  require 1 <= threaded <= max_threading

  spec first = end % (threaded * ends)
  claim 0 <= first < threaded * ends
  claim first % threaded == end % threaded and first % ends == end % ends
}

// Whatever lifts make a row, `lifts_for` makes it too, and differs only in its empty shafts.
proof fn lifts_for_misses_no_row(lifts: [Bool], threading: Threading, row: u32, ends: Side) {
  require makes_row(lifts, threading, row, ends)

  spec found = lifts_for(threading, row, ends)
  claim makes_row(found, threading, row, ends)
  claim if spares_empty_shafts(lifts, threading) { found == lifts }
}

proof fn draft_has_each_row(draft: Draft, setup: Setup, grid: Grid, pick: Place) {
  require keeps(draft, setup), draft.weaves(grid), pick < grid.repeat.picks

  claim has_treadle_for(setup, grid.row(pick), grid.repeat.ends)

  treadle = draft.treadling[pick]
  lifts = draft.tie_up[treadle]
  lifts_for_misses_no_row(lifts, setup.threading, grid.row(pick), grid.repeat.ends)
  if setup.tie_up is some(given) {
    prove spares_empty_shafts(lifts, setup.threading)
    prove tied_lifts(setup.threading, given.treadles)[treadle] == lifts
  }
}

proof fn one_treadle_makes_one_row(draft: Draft, grid: Grid, a: Place, b: Place) {
  require draft.weaves(grid), a < grid.repeat.picks, b < grid.repeat.picks

  claim if draft.treadling[a] == draft.treadling[b] { grid.row(a) == grid.row(b) }

  if draft.treadling[a] == draft.treadling[b] {
    prove every end in 0..grid.repeat.ends {
      grid.is_warp_up(end, a) == grid.is_warp_up(end, b)
    } by {
      prove end % grid.repeat.ends == end
    }

    same_threads(grid.row(a), grid.row(b), grid.repeat.ends)
  }
}

proof fn each_row_needs_a_treadle(draft: Draft, grid: Grid) {
  require draft.weaves(grid)

  claim treadles_needed(grid) <= draft.treadles()

  prove every a in 0..grid.repeat.picks, b in 0..grid.repeat.picks {
    if draft.treadling[a] == draft.treadling[b] { grid.row(a) == grid.row(b) }
  } by {
    one_treadle_makes_one_row(draft, grid, a, b)
  }

  no_more_kinds_than_groups(rows(grid), draft.treadling, draft.treadles())
}

proof fn one_shaft_makes_one_column(draft: Draft, grid: Grid, a: Place, b: Place) {
  require draft.weaves(grid), a < grid.repeat.ends, b < grid.repeat.ends
  require draft.threading[a % draft.threading.size] == draft.threading[b % draft.threading.size]

  claim grid.column(a) == grid.column(b)

  prove every pick in 0..grid.repeat.picks { grid.is_warp_up(a, pick) == grid.is_warp_up(b, pick) }
}

proof fn each_column_needs_a_shaft(draft: Draft, grid: Grid) {
  require draft.weaves(grid)

  claim shafts_needed(grid) <= draft.shafts

  shaft_of = List.filled_by(grid.repeat.ends, end => draft.threading[end % draft.threading.size])
  prove every a in 0..grid.repeat.ends, b in 0..grid.repeat.ends {
    if shaft_of[a] == shaft_of[b] { grid.column(a) == grid.column(b) }
  } by {
    one_shaft_makes_one_column(draft, grid, a, b)
  }

  no_more_kinds_than_groups(columns(grid), shaft_of, draft.shafts)
}

proof fn no_more_kinds_than_groups(threads: [u32], group_of: [Size], groups: Size) {
  require threads.size <= max_side, group_of.size == threads.size
  require every group in group_of { group < groups }
  require every a in 0..threads.size, b in 0..threads.size {
    if group_of[a] == group_of[b] { threads[a] == threads[b] }
  }

  claim Set.of(threads).size <= groups

  pigeonhole_in_range(
    Set.of(threads).keys(),
    kind => group_of[threads.find(kind) else 0],
    0,
    groups,
  )
}

proof fn fits_row_by_row(grid: Grid, setup: Setup, limits: Limits) {
  require is_within(setup, limits)

  claim fits(grid, setup, limits)
    == (grid.repeat == limits.repeat
      and has_treadles_for(setup, grid)
      and treadles_needed(grid) <= limits.treadles)

  prove every draft: Draft {
    if keeps(draft, setup) and draft.weaves(grid) {
      has_treadles_for(setup, grid) and treadles_needed(grid) <= draft.treadles()
    }
  } by {
    each_row_needs_a_treadle(draft, grid)
    prove every pick in 0..grid.repeat.picks {
      has_treadle_for(setup, grid.row(pick), grid.repeat.ends)
    } by {
      draft_has_each_row(draft, setup, grid, pick)
    }
  }

  if has_treadles_for(setup, grid) and treadles_needed(grid) <= limits.treadles {
    prove draft_on(setup, grid) returns _
    made = draft_on(setup, grid)
    prove keeps(made, setup) and made.treadles() <= limits.treadles and made.weaves(grid)
  }
}

// The copy that's shown for a set-up is as sound as the weave, and is within the same limits.
pub proof fn fitting_copy_is_allowed(loom: Loom, weave: Grid, grid: Grid) {
  require loom.limits.allows(weave), is_copy(weave, grid), fits(grid, loom.setup, loom.limits)

  claim loom.limits.allows(grid)

  likeness.copy_holds_together(weave, grid)
  likeness.copy_has_no_longer_float(weave, grid)
  prove every draft: Draft {
    if draft.weaves(grid) {
      shafts_needed(grid) <= draft.shafts and treadles_needed(grid) <= draft.treadles()
    }
  } by {
    each_column_needs_a_shaft(draft, grid)
    each_row_needs_a_treadle(draft, grid)
  }
}
