// A float is a stretch where a thread passes unbound: over several threads in a row, or under them.
import ./grid { Grid, Place, Side, low_bits, max_side }
import ./soundness { Threads, holds_together, lifts_free }

part proofs/floats

// The thread, whose crossings repeat after `size`, stays on one face for `length` crossings from
// `start`. The stretch may run on through any number of repeats.
pub spec fn is_unbound(thread: u32, size: Side, start: Int, length: Int) -> Bool {
  every step in 0..length {
    has_bit32(thread, (start + step) % size) == has_bit32(thread, start)
  }
}

pub spec fn thread_has_float(thread: u32, size: Side, length: Int) -> Bool {
  any start in 0..size { is_unbound(thread, size, start, length) }
}

// Some thread passes at least `length` others unbound.
pub spec fn has_float(grid: Grid, length: Int) -> Bool {
  (any y in 0..grid.repeat.picks { thread_has_float(grid.row(y), grid.repeat.ends, length) })
    or any x in 0..grid.repeat.ends { thread_has_float(grid.column(x), grid.repeat.picks, length) }
}

// Returns none if a thread is never bound, so that its float has no end.
pub fn longest_float(grid: Grid) -> Int? {
  claim if result is some(longest) { 1 <= longest < max_side }
  claim every length: Int {
    has_float(grid, length) == if result is some(longest) { length <= longest } else { true }
  }

  for length in 1..max_side {
    invariant has_float(grid, length)

    if not any_thread_floats(grid, length + 1) {
      proof no_longer_float(grid, length + 1)
      return length
    }
  }

  none
}

fn any_thread_floats(grid: Grid, length: Side) -> Bool {
  claim result == has_float(grid, length)

  for pick in 0..grid.repeat.picks {
    if thread_floats(grid.row(pick), grid.repeat.ends, length) { return true }
  }

  for end in 0..grid.repeat.ends {
    if thread_floats(grid.column(end), grid.repeat.picks, length) { return true }
  }

  false
}

fn thread_floats(thread: u32, size: Side, length: Side) -> Bool {
  claim result == thread_has_float(thread, size, length)

  for start in 0..size {
    if stays_on_one_face(thread, size, start, length) { return true }
  }

  false
}

fn stays_on_one_face(thread: u32, size: Side, start: Place, length: Side) -> Bool {
  claim result == is_unbound(thread, size, start, length)

  for step in 0..length {
    if (thread >> ((start + step) % size)) & 1 != (thread >> start) & 1 { return false }
  }

  true
}
