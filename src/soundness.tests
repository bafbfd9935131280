import ./model
import ./samples { AnyGrid, grid_of }

test "the classic weaves hold together" {
  expect loose_threads(grid_of(each(samples.plain, samples.twill, samples.hopsack, samples.satin)))
    is none
}

test "double cloth comes apart, though every thread in it is bound" {
  expect loose_threads(grid_of(samples.double_cloth)) == Threads { ends: 0b0101, picks: 0b0101 }
}

test "a thread that is never bound comes away" {
  expect loose_threads(grid_of("x./.x/..")) == Threads { ends: 0, picks: 0b100 }
  expect loose_threads(grid_of("x./.x/xx")) == Threads { ends: 0b11, picks: 0b011 }
  expect loose_threads(grid_of("x.x/.xx")) == Threads { ends: 0b100, picks: 0 }
}

test "every small grid is judged as the model judges it" {
  for cloth in model.all_cloths(each(1..=4), each(1..=3)) {
    expect (loose_threads(grid_of(model.written(cloth))) is none) == model.holds_together(cloth)
  }
}

test "any grid is judged as the model judges it" (sample: AnyGrid) {
  grid = sample.grid()
  expect (loose_threads(grid) is none) == model.holds_together(model.parsed("{grid}"))
}
