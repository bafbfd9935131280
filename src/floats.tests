import ./model
import ./samples { AnyGrid, grid_of }

expect longest_float(grid_of(samples.plain)) == 1
expect longest_float(grid_of(samples.twill)) == 2
expect longest_float(grid_of(samples.satin)) == 4

test "a float is measured across the edges of the repeat" {
  expect longest_float(grid_of("xx.xx/..x..")) == 4
  expect longest_float(grid_of("x./x./.x/x./x.")) == 4
}

test "a thread that is never bound has no longest float" {
  expect longest_float(grid_of(each("x", "x./.x/..", "x.x/.xx", "xxxxx/....."))) is none
}

test "any grid is measured as the model measures it" (sample: AnyGrid) {
  grid = sample.grid()
  expect longest_float(grid) == model.longest_float(model.parsed("{grid}"))
}
