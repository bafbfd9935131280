import ./grid { Repeat }
import ./model { Cloth }
import ./samples { AnyGrid, grid_of, setup_of }

fn loom_of(threading: Str, tie_up: Str, repeat: Repeat, treadles: Int) -> Loom {
  Loom(setup_of(threading, tie_up), Limits { repeat, shafts: 9, treadles, float: 4 })
}

fn expect_the_models_draft(loom: Loom, modeled: model.Setup, cloth: Cloth) {
  grid = grid_of(model.written(cloth))
  treadled = modeled.treadled(cloth, loom.limits.treadles)
  expect loom.can_weave(grid) == (treadled is not none)
  (tie_up, treadling) = treadled else return

  shafts = modeled.threading.max() else panic("a threading has an end")
  draft = loom.draft(grid)
  expect draft.shafts == shafts
  expect draft.threading.map(shaft => shaft + 1) == modeled.threading
  expect draft.tie_up == tie_up.map(tied => List.filled_by(shafts, shaft => tied.has(shaft + 1)))
  expect draft.treadling.map(treadle => treadle + 1) == treadling
}

test "every small grid fits just if the model can weave it, and is treadled the same way" {
  set_time_limit(120s)
  (ends, picks) = each((1, 2), (2, 3), (3, 3), (4, 3), (5, 2))
  (threading, tie_up, treadles) = each(
    ("1", "", 2),
    ("1234", "", 2),
    ("1234", "41/23/12/14/3", 5),
    ("12345", "", 3),
    ("123432", "", 4),
    ("2972", "", 3),
    ("123456", "14/25/36/135/642", 6),
    ("12341234321432", "13/24", 2),
    ("123456789123456789123451", "", 3),
    ("12", "1/1/1/1/1/1/1/1/12/2", 10),
  )
  loom = loom_of(threading, tie_up, Repeat { ends, picks }, treadles)
  modeled = model.setup(threading, tie_up)
  for cloth in model.all_cloths(ends, picks) { expect_the_models_draft(loom, modeled, cloth) }
}

test "a threading that suits the first repeat has to suit the later ones too" {
  twill = grid_of(samples.twill)
  expect loom_of("12345678", "", twill.repeat, treadles: 4).can_weave(twill)
  expect not loom_of(each("12345", "123456", "12341"), "", twill.repeat, 4).can_weave(twill)
}

test "a grid of another size doesn't fit" {
  loom = loom_of("1234", "", Repeat { ends: 4, picks: 4 }, treadles: 4)
  expect not loom.can_weave(grid_of(each(samples.plain, samples.satin)))
}

test "a grid that fits is kept, and another gives way to the fitting copy that sorts first" {
  twill = grid_of(samples.twill)
  expect loom_of("1234", "", twill.repeat, treadles: 4).fitting_copy(twill) == twill
  expect loom_of("1234", "13/24", twill.repeat, treadles: 4).fitting_copy(twill) is none
  expect loom_of("1232", "", twill.repeat, treadles: 4).fitting_copy(twill) is none
  expect loom_of("1234", "12/34", twill.repeat, 4).fitting_copy(grid_of("x..x/x..x/x..x/.xx."))
    == grid_of("..xx/..xx/..xx/xx..")
}

test "a square is turned to fit, but an oblong isn't turned on its side" {
  square = grid_of("xx../..xx/xx../..xx")
  expect loom_of("12", "", square.repeat, treadles: 2).fitting_copy(square)
    == grid_of(".x.x/.x.x/x.x./x.x.")

  oblong = grid_of("xx../..xx")
  expect loom_of("12", "", oblong.repeat, treadles: 2).fitting_copy(oblong) is none
}

test "the fitting copy of any grid is the model's" (sample: AnyGrid) {
  set_time_limit(120s)
  weave = sample.grid()
  for (threading, tie_up) in [("1232", ""), ("12341", ""), ("121", ""), ("12345", "1/23/24/135")] {
    shown = model.setup(threading, tie_up).shown(model.parsed("{weave}"), treadles: 4)
    expect loom_of(threading, tie_up, weave.repeat, treadles: 4).fitting_copy(weave)
      == shown.map(cloth => grid_of(model.written(cloth)))
  }
}
