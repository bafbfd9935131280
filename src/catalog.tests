import ./grid { Repeat }
import ./model
import ./samples { grid_of }

fn catalog_of(ends: Int, picks: Int, shafts: Int, treadles: Int, float: Int) -> Catalog {
  Catalog(Limits { repeat: Repeat { ends, picks }, shafts, treadles, float })
}

fn expect_the_models_weaves(ends: Int, picks: Int, shafts: Int, treadles: Int, float: Int) {
  catalog = catalog_of(ends, picks, shafts, treadles, float)
  expect catalog.count() == model.count(ends, picks, shafts, treadles, float)
  for number in 1..=catalog.count() {
    weave = catalog.weave(number) else panic("the number is in range")
    expect model.is_allowed(model.parsed("{weave}"), shafts, treadles, float)
    expect catalog.number_of(weave) == number
  }
}

test "small repeats match the model under every limit" {
  expect_the_models_weaves(each(1..=3), each(1..=3), each(1..=3), each(1..=3), each(1..=3))
}

test "larger repeats match the model" {
  set_time_limit(120s)
  expect_the_models_weaves(4, 4, shafts: 4, treadles: 4, float: 3)
  expect_the_models_weaves(4, 4, shafts: 3, treadles: 4, float: 3)
  expect_the_models_weaves(4, 4, shafts: 4, treadles: 3, float: 2)
  expect_the_models_weaves(5, 3, shafts: 4, treadles: 3, float: 3)
  expect_the_models_weaves(2, 5, shafts: 2, treadles: 2, float: 4)
}

test "only plain weave has no floats, and it needs an even repeat" {
  catalog = catalog_of(4, 4, shafts: 8, treadles: 8, float: 1)
  expect catalog.count() == 1 and catalog.number_of(grid_of("x.x./.x.x/x.x./.x.x")) == 1
  expect catalog_of(4, 3, shafts: 8, treadles: 8, float: 1).count() == 0
}

test "a number outside the count has no weave" {
  expect catalog_of(2, 2, 2, 2, 1).weave(each(Int.min_value(), 0, 2, Int.max_value())) is none
}
