expect Repeat.read("4x5") == Repeat { ends: 4, picks: 5 }

test "every repeat up to 5x5 is read as ends by picks" {
  (ends, picks) = (each(1..=5), each(1..=5))
  expect Repeat.read("{ends}x{picks}") == Repeat { ends, picks }
}

test "a repeat that is malformed or too large is refused" {
  expect Repeat.read(
    each("", "4", "x", "4x", "0x4", "4x6", "6x4", "-1x2", "2x2x2", "99999999999999999999x2")
  ) is none
}

test "a grid is read a pick at a time" {
  grid = Grid.read("x../.xx") else panic("it's a grid")
  expect grid.repeat == Repeat { ends: 3, picks: 2 }
  expect grid.is_warp_up(0, 0) and grid.is_warp_up(2, 1)
  expect not grid.is_warp_up(2, 0) and not grid.is_warp_up(0, 1)
}

test "a grid that is malformed or too large is refused" {
  expect Grid.read(each("", "/", "x./", "x./x", "x/x.", "xo/ox", "é/..", "xxx...", "x/x/x/././."))
    is none
}

test "a grid reads back as it was written" (repeat: Repeat, cells: [[Bool; 5]; 5]) {
  grid = Grid.filled_by(repeat, (end, pick) => cells[pick][end])
  expect Grid.read("{grid}") == grid
}

test "stepping visits every grid of a repeat" {
  var grid = Grid.blank(Repeat { ends: 3, picks: 2 }), seen = Set.of(["{grid}"])
  while grid.successor() is some(next) {
    grid = next
    seen.add("{grid}")
  }

  expect seen.size == 64
}
