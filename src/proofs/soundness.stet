// The search for loose threads misses no set that could lift free.
part of soundness

// Any set that lifts free is of one of the three kinds that `loose_threads` looks for.
proof fn loose_ends_are_not_tied(grid: Grid, set: Threads) {
  require lifts_free(grid, set)

  spec all = low_bits(grid.repeat.ends)
  spec ends = set.ends & all
  claim not is_tied_down(grid, ends)
  claim if ends == 0 {
    any y in 0..grid.repeat.picks { grid.row(y) == 0 }
  }

  claim if ends == all {
    any y in 0..grid.repeat.picks { grid.row(y) == all }
  }

  none_or_all(set.ends, grid.repeat.ends)
  prove every y in 0..grid.repeat.picks {
    is_nested(grid.row(y), ends, all, has_bit32(set.picks, y))
  } by {
    pick_is_nested(grid.row(y), set.ends, grid.repeat.ends, has_bit32(set.picks, y))
  }
}

proof fn none_or_all(ends: u32, size: Side) {
  spec all = low_bits(size)
  claim every x in 0..max_side {
    if x < size and ends & all == 0 { not has_bit32(ends, x) }
  } by bits

  claim every x in 0..max_side {
    if x < size and ends & all == all { has_bit32(ends, x) }
  } by bits
}

spec fn is_nested(above: u32, ends: u32, all: u32, is_lifted: Bool) -> Bool {
  not ties(above, ends)
    and if is_lifted { ends != 0 or above == 0 } else { ends != all or above == all }
}

proof fn pick_is_nested(above: u32, ends: u32, size: Side, is_lifted: Bool) {
  require above <= low_bits(size)
  require every x in 0..max_side {
    if x < size and has_bit32(ends, x) != is_lifted { has_bit32(above, x) == has_bit32(ends, x) }
  }

  claim is_nested(above, ends & low_bits(size), low_bits(size), is_lifted) by bits
}
