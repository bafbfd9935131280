import ./grid { Repeat }
import ./limits { Limits }
import ./model { Cloth }
import ./printed
import ./samples { grid_of }

fn numbers_named(kind: Str, names: Str) -> List<Int> {
  names.split_text(", ")
    .filter_map(name => name.strip_prefix("{kind} "))
    .map(word => printed.number_in(word) - 1)
}

// The threads are named by their places in the grid as it was typed.
fn expect_loose_threads(reason: Str, typed: Cloth) {
  names = reason.strip_prefix("it falls apart: ")?.strip_suffix(" can lift free of the rest")
    else panic("it's refused for another reason")
  expect model.lifts_free(typed, numbers_named("column", names), numbers_named("row", names))
}

// `cloth` has the catalog's repeat, and `typed` is the same cloth, perhaps on its side.
fn expect_the_models_answer(catalog: Catalog, cloth: Cloth, typed: Cloth) {
  limits = catalog.limits
  shafts = model.count_distinct(model.columns(cloth))
  treadles = model.count_distinct(cloth)
  fits = (shafts <= limits.shafts and treadles <= limits.treadles)
    or (cloth.size == cloth[0].size and treadles <= limits.shafts and shafts <= limits.treadles)

  found = number(catalog, grid_of(model.written(typed))) catch e {
    if not model.holds_together(cloth) {
      expect_loose_threads(e.reason, typed)
    } else if model.longest_float(cloth) is some(float) and float > limits.float {
      expect e.reason == "it has a float of {float}, and the limit is {limits.float}"
    } else {
      repeat = "{cloth[0].size}x{cloth.size}"
      expect not fits
      expect e.reason == "as a {repeat} repeat, it needs {shafts} shafts and {treadles} treadles"
    }

    return
  }

  expect fits and model.is_allowed(cloth, 5, 5, limits.float)
  expect model.copies(cloth).has(model.parsed("{weave(catalog, found)}"))
}

test "every small grid gets its number or the true reason why not, whichever way it's typed" {
  set_time_limit(120s)
  (ends, picks) = each((1, 1), (1, 3), (2, 2), (3, 3), (4, 3), (3, 4), (5, 2), (2, 5))
  (shafts, treadles, float) = each((5, 5, 4), (3, 4, 3), (2, 3, 2))
  catalog = Catalog(Limits { repeat: Repeat { ends, picks }, shafts, treadles, float })
  for cloth in model.all_cloths(ends, picks) {
    expect_the_models_answer(catalog, cloth, cloth)
    if ends != picks {
      expect_the_models_answer(catalog, cloth, model.quarter_turned(cloth))
    }
  }
}

test "a square grid is refused only if it fits the loom neither way round" {
  cloth = model.parsed(each("xx../..xx/x.x./..xx", "x.x./x.../.x.x/.xxx", samples.twill))
  repeat = Repeat { ends: 4, picks: 4 }
  catalog = Catalog(Limits { repeat, shafts: each(3, 4), treadles: each(3, 4), float: 3 })
  expect_the_models_answer(catalog, cloth, cloth)
}

test "a grid of another size is refused, and is named as it was typed" {
  limits = Limits { repeat: Repeat { ends: 4, picks: 3 }, shafts: 5, treadles: 5, float: 4 }
  (typed, size) = each(("x./.x", "2x2"), ("xx../..xx", "4x2"), ("x./.x/x.", "2x3"))
  expect number(Catalog(limits), grid_of(typed)) fails NoWeave {
    reason: "the grid is {size}, but the repeat is 4x3",
  }
}
