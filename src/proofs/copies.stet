// Moves can be chained and undone, so being a copy is an equivalence.
part of copies

spec fn is_lowest_with(grid: Grid, turn: Turn) -> Bool {
  every move: Move, other: Grid {
    if move.turn == turn and moves_to(grid, move, other) and other.repeat == grid.repeat {
      grid.cells <= other.cells
    }
  }
}

spec fn has_copies_with(found: [Grid], grid: Grid, turn: Turn) -> Bool {
  every move: Move, other: Grid {
    if move.turn == turn and moves_to(grid, move, other) and other.repeat == grid.repeat {
      found.has(other)
    }
  }
}

proof fn turn_and_shift(grid: Grid, move: Move, cloth: Grid, other: Grid) {
  require moves_to(grid, Move { turn: move.turn, across: 0, down: 0 }, cloth)
  require move.across < cloth.repeat.ends, move.down < cloth.repeat.picks
  require other == cloth.shifted(move.across, move.down)

  claim moves_to(grid, move, other)
}

proof fn move_has_one_result(grid: Grid, move: Move, a: Grid, b: Grid) {
  require moves_to(grid, move, a), moves_to(grid, move, b)

  claim a.cells == b.cells

  same_cells_are_equal(a, b)
}

pub proof fn is_own_copy(grid: Grid) {
  claim is_copy(grid, grid)

  prove moves_to(grid, Move { turn: :unturned, across: 0, down: 0 }, grid)
}

spec fn turn_that(swaps: Bool, ends: Bool, picks: Bool) -> Turn {
  opaque

  claim result.swaps_threads == swaps
    and result.reverses_ends == ends
    and result.reverses_picks == picks

  match (ends, picks) {
    (false, false) => if swaps { :over_diagonal } else { :unturned }
    (true, false) => if swaps { :quarter_right } else { :over_sideways }
    (false, true) => if swaps { :quarter_left } else { :over_lengthways }
    (true, true) => if swaps { :over_other_diagonal } else { :half }
  }
}

// One shift that does the work of `first` and then `second`, which may have a reversal between
// them.
spec fn chained_distance(first: Int, is_reversed: Bool, second: Int, size: Int) -> Int {
  further(second, if is_reversed { size - first } else { first }, size)
}

proof fn origins_chain(
  first_reversed: Bool,
  first: Place,
  second_reversed: Bool,
  second: Place,
  size: Side,
) {
  require first < size, second < size

  claim every place in 0..size {
    origin(origin(place, second_reversed, second, size), first_reversed, first, size) == origin(
      place,
      first_reversed != second_reversed,
      chained_distance(first, second_reversed, second, size),
      size,
    )
  }
}

proof fn moves_chain(a: Grid, first: Move, b: Grid, second: Move, c: Grid) {
  require moves_to(a, first, b), moves_to(b, second, c)

  claim is_copy(a, c)

  swaps = second.turn.swaps_threads
  (across, down) = if swaps { (first.down, first.across) } else { (first.across, first.down) }
  ends = if swaps { first.turn.reverses_picks } else { first.turn.reverses_ends }
  picks = if swaps { first.turn.reverses_ends } else { first.turn.reverses_picks }
  origins_chain(ends, across, second.turn.reverses_ends, second.across, c.repeat.ends)
  origins_chain(picks, down, second.turn.reverses_picks, second.down, c.repeat.picks)
  both = Move {
    turn: turn_that(
      first.turn.swaps_threads != swaps,
      ends != second.turn.reverses_ends,
      picks != second.turn.reverses_picks,
    ),
    across: chained_distance(across, second.turn.reverses_ends, second.across, c.repeat.ends),
    down: chained_distance(down, second.turn.reverses_picks, second.down, c.repeat.picks),
  }

  prove moves_to(a, both, c)
}

pub proof fn copy_of_copy(a: Grid, b: Grid, c: Grid) {
  require is_copy(a, b), is_copy(b, c)

  claim is_copy(a, c)

  prove every first: Move, second: Move {
    if moves_to(a, first, b) and moves_to(b, second, c) { is_copy(a, c) }
  } by {
    moves_chain(a, first, b, second, c)
  }
}

pub spec fn undoing_distance(is_reversed: Bool, distance: Int, size: Int) -> Int {
  if is_reversed or distance == 0 { distance } else { size - distance }
}

pub proof fn origins_undo(is_reversed: Bool, distance: Place, size: Side) {
  require distance < size

  claim every place in 0..size {
    origin(
      origin(place, is_reversed, undoing_distance(is_reversed, distance, size), size),
      is_reversed,
      distance,
      size,
    ) == place
  }
}

proof fn move_is_undone(a: Grid, move: Move, b: Grid) {
  require moves_to(a, move, b)

  claim is_copy(b, a)

  turn = move.turn
  across = undoing_distance(turn.reverses_ends, move.across, b.repeat.ends)
  down = undoing_distance(turn.reverses_picks, move.down, b.repeat.picks)

  // The ends and the picks each go back to their old places.
  origins_undo(turn.reverses_ends, move.across, b.repeat.ends)
  origins_undo(turn.reverses_picks, move.down, b.repeat.picks)
  if turn.swaps_threads {
    back = turn_that(true, turn.reverses_picks, turn.reverses_ends)
    prove moves_to(b, Move { turn: back, across: down, down: across }, a)
  } else {
    prove moves_to(b, Move { turn, across, down }, a)
  }
}

pub proof fn copy_is_mutual(a: Grid, b: Grid) {
  require is_copy(a, b)

  claim is_copy(b, a)

  prove every move: Move {
    if moves_to(a, move, b) { is_copy(b, a) }
  } by {
    move_is_undone(a, move, b)
  }
}
