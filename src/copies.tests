import ./model
import ./samples { AnyGrid, grid_of }

fn are_merged(a: Str, b: Str) -> Bool { lowest_copy(grid_of(a)) == lowest_copy(grid_of(b)) }

expect grid_of("x../.xx").shifted(1, 1) == grid_of("xx./..x")
expect turned(grid_of("x../..."), :half) == grid_of(".../..x")
expect turned(grid_of("x../..."), :quarter_right) == grid_of("x./xx/xx")
expect turned(grid_of("x../..."), :over_sideways) == grid_of("xx./xxx")

test "a twill is merged with its back, and not with its mirror image" {
  expect are_merged("x../.x./..x", "xx./x.x/.xx")
  expect not are_merged("x../.x./..x", "..x/.x./x..")
}

test "a quarter turn takes a balanced twill to the opposite slant" {
  expect are_merged(samples.twill, "..xx/.xx./xx../x..x")
}

test "all of the model's copies have one lowest copy, which is among them" (sample: AnyGrid) {
  lowest = lowest_copy(sample.grid())
  all = model.copies(model.parsed("{sample.grid()}")).map(cloth => grid_of(model.written(cloth)))
  expect all.has(lowest)
  expect all.all(grid => lowest_copy(grid) == lowest)
}

test "a grid's copies are the model's" (sample: AnyGrid) {
  grid = sample.grid()
  expect Set.of(all_copies(grid).map(other => "{other}"))
    == Set.of(model.copies(model.parsed("{grid}")).map(cloth => model.written(cloth)))
}
