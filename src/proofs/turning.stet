// Proofs that the table of turns describes real cloth. The other claims about copies take that
// table on trust, so these say what a weaver can do with a piece of cloth without looking at it.
import ../copies { Move, Turn, is_copy, moves_to, turned }
import ../grid { Grid, Place }

// The left edge becomes the top edge, and what was warp is now weft.
pub spec fn is_quarter_turned(from: Grid, to: Grid) -> Bool {
  to.repeat.ends == from.repeat.picks
    and to.repeat.picks == from.repeat.ends
    and every x in 0..to.repeat.ends, y in 0..to.repeat.picks {
      to.is_warp_up(x, y) != from.is_warp_up(y, from.repeat.picks - 1 - x)
    }
}

// Like a page: left becomes right, and what was under is now on top.
pub spec fn is_turned_over(from: Grid, to: Grid) -> Bool {
  to.repeat == from.repeat and every x in 0..to.repeat.ends, y in 0..to.repeat.picks {
    to.is_warp_up(x, y) != from.is_warp_up(from.repeat.ends - 1 - x, y)
  }
}

pub spec fn is_shifted(from: Grid, across: Place, down: Place, to: Grid) -> Bool {
  to.repeat == from.repeat
    and across < to.repeat.ends
    and down < to.repeat.picks
    and every x in 0..to.repeat.ends, y in 0..to.repeat.picks {
      to.is_warp_up(x, y)
        == from.is_warp_up((x + across) % to.repeat.ends, (y + down) % to.repeat.picks)
    }
}

// A copy of a copy is a copy, so this covers any run of these.
pub proof fn handled_cloth_is_a_copy(from: Grid, across: Place, down: Place, to: Grid) {
  require is_quarter_turned(from, to)
    or is_turned_over(from, to)
    or is_shifted(from, across, down, to)

  claim is_copy(from, to)

  prove if is_quarter_turned(from, to) {
    moves_to(from, Move { turn: :quarter_right, across: 0, down: 0 }, to)
  }

  prove if is_turned_over(from, to) {
    moves_to(from, Move { turn: :over_sideways, across: 0, down: 0 }, to)
  }

  prove if is_shifted(from, across, down, to) {
    moves_to(from, Move { turn: :unturned, across, down }, to)
  }
}

// Nothing else is a copy: a move is a turn and then a shift, and each turn can be made by hand.
pub proof fn a_move_is_a_turn_and_a_shift(from: Grid, move: Move, to: Grid) {
  require moves_to(from, move, to)

  claim is_shifted(turned(from, move.turn), move.across, move.down, to)
}

pub proof fn every_turn_can_be_made_by_hand(grid: Grid, turn: Turn) {
  spec cloth = turned(grid, turn)
  claim match turn {
    :unturned => cloth == grid
    :quarter_right => is_quarter_turned(grid, cloth)
    :half => is_quarter_turned(turned(grid, :quarter_right), cloth)
    :quarter_left => is_quarter_turned(turned(grid, :half), cloth)
    :over_sideways => is_turned_over(grid, cloth)
    :over_other_diagonal => is_quarter_turned(turned(grid, :over_sideways), cloth)
    :over_lengthways => is_quarter_turned(turned(grid, :over_other_diagonal), cloth)
    :over_diagonal => is_quarter_turned(turned(grid, :over_lengthways), cloth)
  }
}
