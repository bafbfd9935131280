// Looks up what the weaver typed, or tells her why it isn't there.
import ./catalog { Catalog, nothing_is_counted_twice }
import ./copies { is_copy, turned }
import ./draft { shafts_needed, treadles_needed }
import ./grid { Grid, max_side }
import ./limits { Limits, copy_is_allowed }
import ./loom { Loom, has_fitting_copy }
import ./offer { Offer }
import ./proofs/likeness
import ./setup { Setup }
import ./soundness { Threads, holds_together, loose_threads }

part proofs/lookup

pub data NoWeave { reason: Text }

pub fn weave(catalog: Catalog, wanted: Int) -> Grid {
  claim succeeds == (1 <= wanted <= catalog.count())
  claim if succeeds {
    catalog.weave(wanted) == result and catalog.limits.allows(result)
  }

  catalog.weave(wanted) else {
    count = catalog.count()
    known = if count == 0 {
      "none is within these limits"
    } else {
      "the numbers run from 1 to {count}"
    }

    fail NoWeave { reason: "there's no weave {wanted}: {known}" }
  }
}

// The copy of a numbered weave that's shown, if the weave fits the set-up.
pub fn offered(offer: Offer, wanted: Int) -> Grid {
  claim succeeds == (offer.weave(wanted) is not none)
  claim if succeeds {
    offer.weave(wanted) == result and offer.catalog.limits.allows(result)
  }

  if offer.weave(wanted) is some(grid) { return grid }

  usual = weave(offer.catalog, wanted)
  loom = offer.loom else panic("with no set-up, every numbered weave is offered")
  fail NoWeave { reason: "weave {wanted} can't be woven without {work_needed(loom, usual)}" }
}

fn work_needed(loom: Loom, unfit: Grid) -> Str {
  proved require unfit.repeat == loom.limits.repeat

  spec untied = Setup { threading: loom.setup.threading, tie_up: none }
  claim result
    == if has_fitting_copy(unfit, untied, loom.limits) { "retying" } else { "rethreading" }

  any_tie_up = Loom(Setup { threading: loom.setup.threading, tie_up: none }, loom.limits)
  if any_tie_up.fitting_copy(unfit) is none { "rethreading" } else { "retying" }
}

// The cloth can be shifted and turned so that it meets every limit.
pub spec fn can_be_woven(limits: Limits, cloth: Grid) -> Bool {
  any grid: Grid { is_copy(cloth, grid) and limits.allows(grid) }
}

pub fn number(catalog: Catalog, typed: Grid) -> Int {
  claim never panics
  claim terminates
  claim succeeds == can_be_woven(catalog.limits, typed)
  claim if succeeds {
    catalog.weave(result) is some(drawn) and is_copy(typed, drawn)
  }

  // An oblong grid may have been typed on its side.
  repeat = catalog.limits.repeat
  grid = if typed.repeat == repeat { typed } else { turned(typed, :quarter_right) }
  proof copies.is_own_copy(typed)
  proof one_way_round_decides(catalog.limits, typed, grid)
  if catalog.number_of(grid) is some(found) { return found }

  refusal = catalog.limits.refusal(grid) else panic("only a refused grid has no number")
  reason: Text = match refusal {
    :other_repeat => "the grid is {typed.repeat}, but the repeat is {repeat}"
    :falls_apart => {
      proof if holds_together(typed) { likeness.copy_holds_together(typed, grid) }
      loose = loose_threads(typed) else panic("a weave falls apart whichever way it's turned")
      "it falls apart: {named(loose)} can lift free of the rest"
    }
    :long_float(length) => "it has a float of {length}, and the limit is {catalog.limits.float}"
    :loom_too_small => "as a {repeat} repeat, it needs {shafts_needed(grid)} shafts and {treadles_needed(grid)} treadles"
  }

  fail NoWeave { reason }
}

fn named(threads: Threads) -> Text {
  var names = List<Text>()
  for (kind, bits) in [("column", threads.ends), ("row", threads.picks)] {
    for place in 0..max_side {
      if (bits >> place) & 1 == 1 { names.push("{kind} {place + 1}") }
    }
  }

  names.join(", ")
}
