// A stretch of a whole repeat never ends, so no longer one needs checking, and a sound weave has
// none.
part of floats

proof fn no_longer_float(grid: Grid, length: Int) {
  require not has_float(grid, length)

  claim every longer: Int {
    if longer >= length { not has_float(grid, longer) }
  }
}

// A stretch that covers a whole repeat goes on for ever.
proof fn whole_repeat_is_endless(thread: u32, size: Side, length: Int) {
  about thread_has_float(thread, size, length)
  claim if thread_has_float(thread, size, max_side) { thread_has_float(thread, size, length) }

  endless_float_stays_on_one_face(thread, size)
}

proof fn longer_stretch_covers_repeat(thread: u32, size: Side, length: Int) {
  about thread_has_float(thread, size, length)
  claim if length >= max_side and thread_has_float(thread, size, length) {
    thread_has_float(thread, size, max_side)
  }
}

pub proof fn longest_stretch_to_check(grid: Grid, length: Int) {
  claim has_float(grid, length)
    == has_float(grid, if length < max_side { length } else { max_side })
}

// A thread that's never bound either lifts off the rest, or the rest lifts off it.
pub proof fn sound_weave_binds_every_thread(grid: Grid) {
  require holds_together(grid)

  claim not has_float(grid, max_side)

  every_thread = low_bits(max_side)
  prove every y in 0..grid.repeat.picks {
    not thread_has_float(grid.row(y), grid.repeat.ends, max_side)
  } by {
    endless_float_stays_on_one_face(grid.row(y), grid.repeat.ends)
    prove not lifts_free(grid, Threads { ends: 0, picks: u32(1) << y })
    prove not lifts_free(grid, Threads { ends: every_thread, picks: ~(u32(1) << y) })
  }

  prove every x in 0..grid.repeat.ends {
    not thread_has_float(grid.column(x), grid.repeat.picks, max_side)
  } by {
    endless_float_stays_on_one_face(grid.column(x), grid.repeat.picks)
    prove not lifts_free(grid, Threads { ends: u32(1) << x, picks: 0 })
    prove not lifts_free(grid, Threads { ends: ~(u32(1) << x), picks: every_thread })
  }
}

proof fn endless_float_stays_on_one_face(thread: u32, size: Side) {
  claim if thread_has_float(thread, size, max_side) {
    every at in 0..size { has_bit32(thread, at) == has_bit32(thread, 0) }
  }

  prove every start in 0..size, at in 0..size {
    if is_unbound(thread, size, start, max_side) {
      has_bit32(thread, at) == has_bit32(thread, start)
    }
  } by {
    step = if at >= start { at - start } else { at + size - start }
    prove (start + step) % size == at
  }
}
