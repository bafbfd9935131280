// Proofs that a copy is as good a weave as its original. That's why it's enough to judge one copy
// of each weave.
import masks
import ../copies { Move, is_copy, moves_to, origin, origins_undo, undoing_distance }
import ../draft { columns, rows, shafts_needed, treadles_needed }
import ../floats { has_float, is_unbound, thread_has_float }
import ../grid { Grid, Place, Side, low_bits, max_side, same_threads }
import ../soundness { Threads, holds_together, lifts_free }

// What a move does to the order of the ends, or to that of the picks.
spec data Order { is_reversed: Bool, distance: Place, size: Side } where distance < size

spec fn Order.before(self, place: Int) -> Int { origin(place, @is_reversed, @distance, @size) }

spec fn Order.after(self, place: Int) -> Int {
  origin(place, @is_reversed, undoing_distance(@is_reversed, @distance, @size), @size)
}

spec fn end_order(move: Move, to: Grid) -> Order {
  require move.across < to.repeat.ends

  Order { is_reversed: move.turn.reverses_ends, distance: move.across, size: to.repeat.ends }
}

spec fn pick_order(move: Move, to: Grid) -> Order {
  require move.down < to.repeat.picks

  Order { is_reversed: move.turn.reverses_picks, distance: move.down, size: to.repeat.picks }
}

spec fn is_reordered(from: u32, order: Order, inverts: Bool, to: u32) -> Bool {
  every place in 0..order.size {
    has_bit32(to, place) == (has_bit32(from, order.before(place)) != inverts)
  }
}

spec fn reordered(bits: u32, order: Order, inverts: Bool) -> u32 {
  opaque

  claim is_reordered(bits, order, inverts, result)
  claim every place in order.size..32 { not has_bit32(result, place) }

  masks.bitmask_x32(place => place < order.size and has_bit32(bits, order.before(place)) != inverts)
}

proof fn loose_threads_move(a: Grid, move: Move, b: Grid, set: Threads) {
  require moves_to(a, move, b), lifts_free(a, set)

  claim not holds_together(b)

  ends = if move.turn.swaps_threads { set.picks } else { set.ends }
  picks = if move.turn.swaps_threads { set.ends } else { set.picks }

  // When the cloth lies face down, it's the other threads that lift.
  is_face_down = move.turn.inverts() != move.turn.swaps_threads
  no_bit_is_lost(ends, end_order(move, b), is_face_down)
  no_bit_is_lost(picks, pick_order(move, b), is_face_down)
  moved = Threads {
    ends: reordered(ends, end_order(move, b), is_face_down),
    picks: reordered(picks, pick_order(move, b), is_face_down),
  }

  prove lifts_free(b, moved)
}

proof fn no_bit_is_lost(bits: u32, order: Order, inverts: Bool) {
  claim every from in 0..order.size {
    any to in 0..order.size {
      has_bit32(reordered(bits, order, inverts), to) == (has_bit32(bits, from) != inverts)
    }
  } by {
    prove has_bit32(reordered(bits, order, inverts), order.after(from))
      == (has_bit32(bits, from) != inverts)
  }
}

pub proof fn copy_holds_together(a: Grid, b: Grid) {
  require is_copy(a, b), holds_together(a)

  claim holds_together(b)

  copies.copy_is_mutual(a, b)
  prove every move: Move, set: Threads {
    if moves_to(b, move, a) and lifts_free(b, set) { not holds_together(a) }
  } by {
    loose_threads_move(b, move, a, set)
  }
}

// The threads of `from` that become the ends of its copy, and those that become the picks.
spec fn former_ends(from: Grid, move: Move) -> [u32] {
  if move.turn.swaps_threads { rows(from) } else { columns(from) }
}

spec fn former_picks(from: Grid, move: Move) -> [u32] {
  if move.turn.swaps_threads { columns(from) } else { rows(from) }
}

// The threads are put in one order, and the crossings along each of them in another.
spec fn are_reordered(from: [u32], order: Order, along: Order, inverts: Bool, to: [u32]) -> Bool {
  from.size == order.size and to.size == order.size and every at in 0..order.size {
    to[at] <= low_bits(along.size) and is_reordered(from[order.before(at)], along, inverts, to[at])
  }
}

proof fn threads_move(a: Grid, move: Move, b: Grid) {
  require moves_to(a, move, b)

  spec ends = end_order(move, b)
  spec picks = pick_order(move, b)
  claim are_reordered(former_ends(a, move), ends, picks, move.turn.inverts(), columns(b))
  claim are_reordered(former_picks(a, move), picks, ends, move.turn.inverts(), rows(b))
}

proof fn stretch_was_there(
  from: u32,
  order: Order,
  inverts: Bool,
  to: u32,
  start: Place,
  length: Side,
) {
  require is_reordered(from, order, inverts, to), start < order.size
  require is_unbound(to, order.size, start, length)

  claim thread_has_float(from, order.size, length)

  first = order.before(if order.is_reversed { (start + length - 1) % order.size } else { start })
  prove every step in 0..length {
    has_bit32(from, (first + step) % order.size) == (has_bit32(to, start) != inverts)
  } by {
    along = if order.is_reversed { length - 1 - step } else { step }
    prove order.before((start + along) % order.size) == (first + step) % order.size
  }
}

proof fn floats_were_there(
  from: [u32],
  order: Order,
  along: Order,
  inverts: Bool,
  to: [u32],
  length: Side,
) {
  require are_reordered(from, order, along, inverts, to)

  claim every at in 0..order.size, start in 0..along.size {
    if is_unbound(to[at], along.size, start, length) {
      thread_has_float(from[order.before(at)], along.size, length)
    }
  } by {
    stretch_was_there(from[order.before(at)], along, inverts, to[at], start, length)
  }
}

proof fn move_adds_no_float(a: Grid, move: Move, b: Grid, length: Side) {
  require moves_to(a, move, b), has_float(b, length)

  claim has_float(a, length)

  ends = end_order(move, b)
  picks = pick_order(move, b)
  threads_move(a, move, b)
  floats_were_there(former_ends(a, move), ends, picks, move.turn.inverts(), columns(b), length)
  floats_were_there(former_picks(a, move), picks, ends, move.turn.inverts(), rows(b), length)
}

pub proof fn copy_has_no_longer_float(a: Grid, b: Grid) {
  require is_copy(a, b)

  claim every length in 1..=max_side {
    if has_float(b, length) { has_float(a, length) }
  }

  prove every move: Move, length: Side {
    if moves_to(a, move, b) and has_float(b, length) { has_float(a, length) }
  } by {
    move_adds_no_float(a, move, b, length)
  }
}

proof fn alike_threads_stay_alike(
  from: [u32],
  order: Order,
  along: Order,
  inverts: Bool,
  to: [u32],
) {
  require are_reordered(from, order, along, inverts, to)

  claim Set.of(to).size <= Set.of(from).size

  images = Set.of(from).keys().map(thread => reordered(thread, along, inverts))
  prove every at in 0..to.size { images.has(to[at]) } by {
    same_threads(to[at], reordered(from[order.before(at)], along, inverts), along.size)
  }

  pigeonhole(Set.of(to).keys(), thread => thread, images)
}

pub proof fn move_needs_no_larger_loom(a: Grid, move: Move, b: Grid) {
  require moves_to(a, move, b)

  claim if move.turn.swaps_threads {
    shafts_needed(b) <= treadles_needed(a) and treadles_needed(b) <= shafts_needed(a)
  } else {
    shafts_needed(b) <= shafts_needed(a) and treadles_needed(b) <= treadles_needed(a)
  }

  ends = end_order(move, b)
  picks = pick_order(move, b)
  threads_move(a, move, b)
  alike_threads_stay_alike(former_ends(a, move), ends, picks, move.turn.inverts(), columns(b))

  // The same goes for the treadles.
  alike_threads_stay_alike(former_picks(a, move), picks, ends, move.turn.inverts(), rows(b))
}

pub proof fn quarter_turn_exchanges_needs(a: Grid, b: Grid) {
  require moves_to(a, Move { turn: :quarter_right, across: 0, down: 0 }, b)

  claim shafts_needed(b) == treadles_needed(a) and treadles_needed(b) == shafts_needed(a)

  // Neither the turn nor the turn back adds to the needs, so they are equal.
  move_needs_no_larger_loom(a, Move { turn: :quarter_right, across: 0, down: 0 }, b)
  move_needs_no_larger_loom(b, Move { turn: :quarter_left, across: 0, down: 0 }, a)
}
