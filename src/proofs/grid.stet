// Cells and threads are packed into words, which are equal if all of their crossings are.
part of grid

pub proof fn same_cells_are_equal(a: Grid, b: Grid) {
  require a.repeat == b.repeat
  require every x in 0..max_side, y in 0..max_side {
    if x < a.repeat.ends and y < a.repeat.picks { a.is_warp_up(x, y) == b.is_warp_up(x, y) }
  }

  claim a.cells == b.cells by bits
}

pub proof fn same_threads(a: u32, b: u32, size: Side) {
  require a <= low_bits(size), b <= low_bits(size)
  require every at in 0..max_side {
    if at < size { has_bit32(a, at) == has_bit32(b, at) }
  }

  claim a == b by bits
}
