// What the weaver asks of a weave.
import ./copies { Move, is_copy, turned }
import ./draft { shafts_needed, treadles_needed }
import ./floats { has_float, longest_float }
import ./grid { Grid, Repeat }
import ./proofs/likeness
import ./soundness { holds_together, loose_threads }

part proofs/limits

pub type Limit = Int where it >= 1

pub data Limits { repeat: Repeat, shafts: Limit, treadles: Limit, float: Limit }

pub type Refusal = other_repeat | falls_apart | long_float(Int) | loom_too_small

spec fn Limits.is_good_cloth(self, grid: Grid) -> Bool {
  grid.repeat == @repeat and holds_together(grid) and not has_float(grid, @float + 1)
}

spec fn Limits.has_room(self, shafts: Int, treadles: Int) -> Bool {
  shafts <= @shafts and treadles <= @treadles
}

// The grid meets every limit as it stands.
pub spec fn Limits.allows(self, grid: Grid) -> Bool {
  @is_good_cloth(grid) and @has_room(shafts_needed(grid), treadles_needed(grid))
}

// It does as it stands or after a quarter turn, which exchanges the shafts and treadles it needs.
pub spec fn Limits.allows_either_way(self, grid: Grid) -> Bool {
  @allows(grid)
    or (@is_good_cloth(grid)
      and @repeat.ends == @repeat.picks
      and @has_room(treadles_needed(grid), shafts_needed(grid)))
}

fn Limits.loom_fits(self, grid: Grid) -> Bool {
  grid.repeat == @repeat and shafts_needed(grid) <= @shafts and treadles_needed(grid) <= @treadles
}

pub spec fn Limits.is_true_of(self, grid: Grid, refusal: Refusal) -> Bool {
  match refusal {
    :other_repeat => grid.repeat != @repeat
    :falls_apart => not holds_together(grid)
    :long_float(length) =>
      length > @float and has_float(grid, length) and not has_float(grid, length + 1)
    :loom_too_small =>
      @is_good_cloth(grid) and not @has_room(shafts_needed(grid), treadles_needed(grid))
  }
}

pub fn Limits.refusal(self, grid: Grid) -> Refusal? {
  claim (result is none) == @allows_either_way(grid)
  claim if result is some(refusal) { @is_true_of(grid, refusal) }

  if grid.repeat != @repeat { return :other_repeat }
  if loose_threads(grid) is not none { return :falls_apart }

  proof floats.sound_weave_binds_every_thread(grid)
  float = longest_float(grid) else panic("a weave that holds together binds every thread")

  // However generous the limit is, only stretches up to the largest repeat need checking.
  proof floats.longest_stretch_to_check(grid, @float + 1)
  if float > @float { return :long_float(float) }

  proof likeness.quarter_turn_exchanges_needs(grid, turned(grid, :quarter_right))
  if @loom_fits(grid) or @loom_fits(turned(grid, :quarter_right)) { none } else { :loom_too_small }
}

// Turns a weave the way round that the loom can make it.
pub fn Limits.on_the_loom(self, grid: Grid) -> Grid {
  proved require @allows_either_way(grid)

  claim @allows(result) and is_copy(grid, result)

  proof copies.is_own_copy(grid)
  if @loom_fits(grid) { return grid }

  sideways = turned(grid, :quarter_right)
  proof copy_is_allowed(self, grid, sideways)
  sideways
}
