import ./samples { grid_of }

fn refusal_of(text: Str, shafts: Limit = 5, treadles: Limit = 5, float: Limit = 5) -> Refusal? {
  Limits { repeat: grid_of(text).repeat, shafts, treadles, float }.refusal(grid_of(text))
}

test "a weave that just meets every limit is allowed" {
  expect refusal_of(samples.twill, shafts: 4, treadles: 4, float: 2) is none
}

test "each limit refuses a weave that is just over it" {
  expect refusal_of(samples.twill, shafts: 3) == :loom_too_small
  expect refusal_of(samples.twill, treadles: 3) == :loom_too_small
  expect refusal_of(samples.twill, float: 1) == :long_float(2)
}

test "no limits are generous enough for a weave that falls apart" {
  most = Int.max_value()
  expect refusal_of(each(samples.double_cloth, "x", "xx/.."), most, most, most) == :falls_apart
}

test "a square weave that only fits the loom sideways is turned" {
  grid = grid_of("xx../..xx/x.x./..xx")
  limits = Limits { repeat: grid.repeat, shafts: 3, treadles: 4, float: 3 }
  expect shafts_needed(grid) == 4 and limits.refusal(grid) is none
  expect shafts_needed(limits.on_the_loom(grid)) == 3
}

test "an oblong weave isn't turned, since that would change its repeat" {
  expect refusal_of("xx../..xx/x.x.", shafts: 4, treadles: 3) is none
  expect refusal_of("xx../..xx/x.x.", shafts: 3, treadles: 4) == :loom_too_small
}
