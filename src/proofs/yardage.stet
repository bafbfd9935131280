// Proofs about a length of cloth of any size. The program only judges one repeat, but it's the
// whole cloth that mustn't fall apart or snag.
import masks
import ../floats { has_float, is_unbound, thread_has_float }
import ../grid { Grid, Side, max_side }
import ../limits { Limits }
import ../soundness { Threads, holds_together, lifts_free }

spec fn is_warp_up_in_cloth(grid: Grid, end: Int, pick: Int) -> Bool {
  end >= 0 and pick >= 0 and grid.is_warp_up(end % grid.repeat.ends, pick % grid.repeat.picks)
}

// The lists say which of the cloth's threads are lifted, and no other thread lies on one of those.
spec fn lies_on_the_rest(grid: Grid, ends: [Bool], picks: [Bool]) -> Bool {
  every x in 0..ends.size, y in 0..picks.size {
    if ends[x] != picks[y] { is_warp_up_in_cloth(grid, x, y) == ends[x] }
  }
}

// The lifted threads can differ from one repeat to the next, and the cloth can end partway through
// a repeat.
pub proof fn lifting_one_thread_lifts_them_all(
  limits: Limits,
  grid: Grid,
  ends: [Bool],
  picks: [Bool],
) {
  require limits.allows(grid), ends.size >= grid.repeat.ends, picks.size >= grid.repeat.picks
  require lies_on_the_rest(grid, ends, picks)

  claim (every x in 0..ends.size { ends[x] == picks[0] })
    and every y in 0..picks.size { picks[y] == picks[0] }

  first_repeat_goes_together(grid, ends, picks)

  // Every other thread is over one thread of the first repeat, and under another.
  floats.sound_weave_binds_every_thread(grid)
  prove every x in 0..ends.size { ends[x] == picks[0] } by { end_is_bound(grid, x) }
  prove every y in 0..picks.size { picks[y] == picks[0] } by { pick_is_bound(grid, y) }
}

spec fn first_of(threads: [Bool], size: Side) -> u32 {
  opaque

  claim every at in 0..size { has_bit32(result, at) == (threads.get(at) == true) }

  masks.bitmask_x32(at => at < size and threads.get(at) == true)
}

proof fn first_repeat_goes_together(grid: Grid, ends: [Bool], picks: [Bool]) {
  require holds_together(grid), ends.size >= grid.repeat.ends, picks.size >= grid.repeat.picks
  require lies_on_the_rest(grid, ends, picks)

  claim every x in 0..grid.repeat.ends { ends[x] == picks[0] }
  claim every y in 0..grid.repeat.picks { picks[y] == picks[0] }

  prove every x in 0..grid.repeat.ends, y in 0..grid.repeat.picks {
    is_warp_up_in_cloth(grid, x, y) == grid.is_warp_up(x, y)
  }

  first = Threads {
    ends: first_of(ends, grid.repeat.ends),
    picks: first_of(picks, grid.repeat.picks),
  }

  prove not lifts_free(grid, first)

  // The set lies on top, so it has either all of the ends and picks or none of them.
  prove every x in 0..grid.repeat.ends { has_bit32(first.ends, x) == has_bit32(first.picks, 0) }
  prove every y in 0..grid.repeat.picks { has_bit32(first.picks, y) == has_bit32(first.picks, 0) }
}

proof fn end_is_bound(grid: Grid, x: Int) {
  require x >= 0, not has_float(grid, max_side)

  claim any y in 0..grid.repeat.picks {
    is_warp_up_in_cloth(grid, x, y) != is_warp_up_in_cloth(grid, x, 0)
  }

  prove not is_unbound(grid.column(x % grid.repeat.ends), grid.repeat.picks, 0, max_side)
}

proof fn pick_is_bound(grid: Grid, y: Int) {
  require y >= 0, not has_float(grid, max_side)

  claim any x in 0..grid.repeat.ends {
    is_warp_up_in_cloth(grid, x, y) != is_warp_up_in_cloth(grid, 0, y)
  }

  prove not is_unbound(grid.row(y % grid.repeat.picks), grid.repeat.ends, 0, max_side)
}

// From any crossing, both of its threads change face within the limit.
pub proof fn every_thread_is_soon_bound(limits: Limits, grid: Grid, end: Size, pick: Size) {
  require limits.allows(grid)

  spec is_up = is_warp_up_in_cloth(grid, end, pick)
  claim any step in 1..=limits.float { is_warp_up_in_cloth(grid, end + step, pick) != is_up }
  claim any step in 1..=limits.float { is_warp_up_in_cloth(grid, end, pick + step) != is_up }

  is_bound_from_anywhere(grid.row(pick % grid.repeat.picks), grid.repeat.ends, end, limits.float)
  is_bound_from_anywhere(grid.column(end % grid.repeat.ends), grid.repeat.picks, pick, limits.float)
}

proof fn is_bound_from_anywhere(thread: u32, size: Side, start: Size, float: Int) {
  require not thread_has_float(thread, size, float + 1)

  claim any step in 1..=float {
    has_bit32(thread, (start + step) % size) != has_bit32(thread, start % size)
  }

  prove not is_unbound(thread, size, start % size, float + 1)
}
