import ./model
import ./samples { AnyGrid, grid_of }

test "a twill has a straight draw" {
  draft = Draft(grid_of(samples.twill))
  expect draft.threading == [0, 1, 2, 3] and draft.treadling == [0, 1, 2, 3]
}

test "threads that weave alike share a shaft or a treadle" {
  expect Draft(grid_of("xx../..xx/xx../..xx")) == Draft {
    shafts: 2,
    threading: [0, 0, 1, 1],
    tie_up: [[true, false], [false, true]],
    treadling: [0, 1, 0, 1],
  }
}

test "there is a shaft for each distinct column, and a treadle for each distinct row" (
  sample: AnyGrid,
) {
  cloth = model.parsed("{sample.grid()}")
  draft = Draft(sample.grid())
  expect draft.shafts == model.count_distinct(model.columns(cloth))
  expect draft.treadles() == model.count_distinct(cloth)
}
