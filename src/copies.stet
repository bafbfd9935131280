// Two grids are copies if one cloth can be shifted and turned to look like the other. The copy with
// the lowest cells stands for them all.
import ./grid { Grid, Place, Repeat, Side, further, max_side, same_cells_are_equal }

part proofs/copies

// The eight ways to lay a piece of cloth back on the table.
pub table Turn        | swaps_threads: Bool | reverses_ends: Bool | reverses_picks: Bool {
  unturned            | false               | false               | false
  half                | false               | true                | true
  quarter_right       | true                | true                | false
  quarter_left        | true                | false               | true
  over_sideways       | false               | true                | false
  over_lengthways     | false               | false               | true
  over_diagonal       | true                | false               | false
  over_other_diagonal | true                | true                | true
}

// Turning the cloth over puts the other thread on top, and a quarter turn makes the top thread the
// other kind. A turn over a diagonal does both, which cancel.
pub fn Turn.inverts(self) -> Bool { @reverses_ends != @reverses_picks }

// A turn and then a shift.
pub data Move { turn: Turn, across: Place, down: Place }

// Where the thread at `place` was before a move.
pub spec fn origin(place: Int, is_reversed: Bool, distance: Int, size: Int) -> Int {
  if is_reversed {
    size - 1 - further(place, distance, size)
  } else {
    further(place, distance, size)
  }
}

pub spec fn moves_to(from: Grid, move: Move, to: Grid) -> Bool {
  to.repeat == turned_repeat(from.repeat, move.turn)
    and move.across < to.repeat.ends
    and move.down < to.repeat.picks
    and every x in 0..to.repeat.ends, y in 0..to.repeat.picks {
      to.is_warp_up(x, y) == turned_cell(
        from,
        move.turn,
        origin(x, move.turn.reverses_ends, move.across, to.repeat.ends),
        origin(y, move.turn.reverses_picks, move.down, to.repeat.picks),
      )
    }
}

pub spec fn is_copy(from: Grid, to: Grid) -> Bool {
  any move: Move { moves_to(from, move, to) }
}

pub spec fn is_lowest(grid: Grid) -> Bool {
  every other: Grid {
    if is_copy(grid, other) and other.repeat == grid.repeat { grid.cells <= other.cells }
  }
}

fn turned_repeat(repeat: Repeat, turn: Turn) -> Repeat {
  if turn.swaps_threads { Repeat { ends: repeat.picks, picks: repeat.ends } } else { repeat }
}

fn turned_cell(grid: Grid, turn: Turn, x: Place, y: Place) -> Bool {
  was_up = if turn.swaps_threads { grid.is_warp_up(y, x) } else { grid.is_warp_up(x, y) }
  was_up != turn.inverts()
}

pub fn turned(grid: Grid, turn: Turn) -> Grid {
  claim moves_to(grid, Move { turn, across: 0, down: 0 }, result)

  if turn is :unturned { return grid }
  repeat = turned_repeat(grid.repeat, turn)
  Grid.filled_by(repeat, (end, pick) => {
    x = if turn.reverses_ends { repeat.ends - 1 - end } else { end }
    y = if turn.reverses_picks { repeat.picks - 1 - pick } else { pick }
    turned_cell(grid, turn, x, y)
  })
}

// Finds a copy with the same repeat and lower cells. Most grids have one among their first few
// shifts, which is what makes it quick to try every grid.
pub fn lower_copy(grid: Grid) -> Grid? {
  claim if result is some(lower) {
    is_copy(grid, lower) and lower.repeat == grid.repeat and lower.cells < grid.cells
  } else {
    is_lowest(grid)
  }

  for at, turn in Turn.all {
    invariant every tried in Turn.all[..at] { is_lowest_with(grid, tried) }

    if turned_repeat(grid.repeat, turn) != grid.repeat { continue }
    if lower_shift(grid, turn) is some(lower) { return lower }
  }

  none
}

fn lower_shift(grid: Grid, turn: Turn) -> Grid? {
  require turned_repeat(grid.repeat, turn) == grid.repeat

  claim if result is some(lower) {
    is_copy(grid, lower) and lower.repeat == grid.repeat and lower.cells < grid.cells
  } else {
    is_lowest_with(grid, turn)
  }

  cloth = turned(grid, turn)
  for across in 0..cloth.repeat.ends {
    invariant every x in 0..across, y in 0..cloth.repeat.picks {
      grid.cells <= cloth.shifted(x, y).cells
    }

    for down in 0..cloth.repeat.picks {
      invariant every y in 0..down { grid.cells <= cloth.shifted(across, y).cells }

      other = cloth.shifted(across, down)
      proof turn_and_shift(grid, Move { turn, across, down }, cloth, other)
      if other.cells < grid.cells { return other }
    }
  }

  prove every move: Move, other: Grid {
    if move.turn == turn and moves_to(grid, move, other) { grid.cells <= other.cells }
  } by {
    turn_and_shift(grid, move, cloth, cloth.shifted(move.across, move.down))
    move_has_one_result(grid, move, other, cloth.shifted(move.across, move.down))
  }

  none
}

pub fn lowest_copy(grid: Grid) -> Grid {
  claim is_copy(grid, result) and result.repeat == grid.repeat and is_lowest(result)

  proof is_own_copy(grid)
  var lowest = grid
  while lower_copy(lowest) is some(lower) {
    proof copy_of_copy(grid, lowest, lower)
    lowest = lower
  }

  lowest
}

// Every copy that has the grid's own repeat. A symmetrical grid has some of them more than once.
pub fn all_copies(grid: Grid) -> List<Grid> {
  claim every other in result { is_copy(grid, other) and other.repeat == grid.repeat }
  claim every other: Grid {
    if is_copy(grid, other) and other.repeat == grid.repeat { result.has(other) }
  }

  var found = List<Grid>()
  for at, turn in Turn.all {
    invariant every tried in Turn.all[..at] { has_copies_with(found, grid, tried) }

    if turned_repeat(grid.repeat, turn) == grid.repeat { found.append(all_shifts(grid, turn)) }
  }

  found
}

fn all_shifts(grid: Grid, turn: Turn) -> List<Grid> {
  require turned_repeat(grid.repeat, turn) == grid.repeat

  claim result.size <= max_side * max_side
  claim every other in result { is_copy(grid, other) and other.repeat == grid.repeat }
  claim has_copies_with(result, grid, turn)

  cloth = turned(grid, turn)
  var shifts = List<Grid>()
  for across in 0..cloth.repeat.ends {
    invariant shifts.size <= max_side * across

    for down in 0..cloth.repeat.picks {
      invariant every other in shifts { is_copy(grid, other) and other.repeat == grid.repeat }
      invariant every x in 0..across, y in 0..cloth.repeat.picks { shifts.has(cloth.shifted(x, y)) }
      invariant every y in 0..down { shifts.has(cloth.shifted(across, y)) }

      proof turn_and_shift(grid, Move { turn, across, down }, cloth, cloth.shifted(across, down))
      shifts.push(cloth.shifted(across, down))
    }
  }

  prove every move: Move, other: Grid {
    if move.turn == turn and moves_to(grid, move, other) { shifts.has(other) }
  } by {
    turn_and_shift(grid, move, cloth, cloth.shifted(move.across, move.down))
    move_has_one_result(grid, move, other, cloth.shifted(move.across, move.down))
  }

  shifts
}
