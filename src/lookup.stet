// Looks up what the weaver typed, or tells her why it isn't there.
import ./catalog { Catalog }
import ./copies { turned }
import ./draft { shafts_needed, treadles_needed }
import ./grid { Grid, max_side }
import ./soundness { Threads, loose_threads }

pub data NoWeave { reason: Text }

pub fn weave(catalog: Catalog, wanted: Int) -> Grid {
  catalog.weave(wanted) else {
    count = catalog.count()
    known = if count == 0 {
      "none is within these limits"
    } else {
      "the numbers run from 1 to {count}"
    }

    fail NoWeave { reason: "there's no weave {wanted}: {known}" }
  }
}

pub fn number(catalog: Catalog, typed: Grid) -> Int {
  // An oblong grid may have been typed on its side.
  repeat = catalog.limits.repeat
  grid = if typed.repeat == repeat { typed } else { turned(typed, :quarter_right) }
  if catalog.number_of(grid) is some(found) { return found }

  refusal = catalog.limits.refusal(grid) else panic("only a refused grid has no number")
  reason: Text = match refusal {
    :other_repeat => "the grid is {typed.repeat}, but the repeat is {repeat}"
    :falls_apart => {
      loose = loose_threads(typed) else panic("a weave falls apart whichever way it's turned")
      "it falls apart: {named(loose)} can lift free of the rest"
    }
    :long_float(length) => "it has a float of {length}, and the limit is {catalog.limits.float}"
    :loom_too_small => "as a {repeat} repeat, it needs {shafts_needed(grid)} shafts and {treadles_needed(grid)} treadles"
  }

  fail NoWeave { reason }
}

fn named(threads: Threads) -> Text {
  var names = List<Text>()
  for (kind, bits) in [("column", threads.ends), ("row", threads.picks)] {
    for place in 0..max_side {
      if (bits >> place) & 1 == 1 { names.push("{kind} {place + 1}") }
    }
  }

  names.join(", ")
}
