// Finds the two treadles of a plain-weave hem in a draft, and adds those that it lacks, or says why
// the hem can't be woven.
import ./draft { Draft, Hem }
import ./grid { Grid }
import ./plan { shafts_lifted }
import ./setup { shafts_text }

part proofs/hem

// A hem pick lifts every other end. The weaver counts ends from 1, so the odd ones begin at
// place 0.
table Parity | first_end: Size {
  odd        | 0
  even       | 1
}

pub type Refusal =
  | shared_shaft(Size)          // This shaft carries both an odd and an even end.
  | too_few_treadles(Size)      // The weave and its hem need this many, however they're tied.
  | not_tied(List<List<Bool>>)  // The tie-up lacks the treadles with these lifts.

// A refusal in the weaver's words.
pub data NoHem { reason: Text }

// The plan is the draft with a hem. Nothing else differs, but for any treadles after the draft's.
pub spec fn adds_hem(plan: Draft, draft: Draft, treadles: Int, keeps_tie_up: Bool) -> Bool {
  plan.hem is not none
    and plan.has_plain_hem()
    and plan.shafts == draft.shafts
    and plan.threading == draft.threading
    and plan.treadling == draft.treadling
    and draft.treadles() <= plan.treadles() <= treadles
    and (every treadle, lifts in draft.tie_up { plan.tie_up[treadle] == lifts })
    and if keeps_tie_up { plan.treadles() == draft.treadles() }
}

// Somewhere across the warp, the shaft carries both an odd and an even end.
spec fn is_shared(draft: Draft, shaft: Int) -> Bool {
  carries(draft, shaft, :odd) and carries(draft, shaft, :even)
}

spec fn carries(draft: Draft, shaft: Int, parity: Parity) -> Bool {
  draft.is_complete() and any end: Size {
    end % 2 == parity.first_end and draft.threading[end % draft.threading.size] == shaft
  }
}

// The plan weaves the draft's picks and a hem on the same threading, with any tie-up at all.
spec fn reties_for_hem(plan: Draft, draft: Draft) -> Bool {
  plan.hem is not none
    and plan.has_plain_hem()
    and draft.is_complete()
    and plan.shafts == draft.shafts
    and plan.threading == draft.threading
    and plan.treadling.size == draft.treadling.size
    and every pick, treadle in draft.treadling {
      plan.tie_up[plan.treadling[pick]] == draft.tie_up[treadle]
    }
}

// This many treadles can be tied so that they weave both the draft's picks and a hem.
spec fn has_room_for_hem(draft: Draft, treadles: Int) -> Bool {
  any plan: Draft { reties_for_hem(plan, draft) and plan.treadles() <= treadles }
}

// These are just the treadles that the draft lacks for plain weave, with the odd ends' first.
spec fn lacks_for_hem(draft: Draft, missing: [List<Bool>]) -> Bool {
  1 <= missing.size <= 2
    and (every lifts: List<Bool> {
      missing.has(lifts)
        == ((draft.alternates(lifts, 0) or draft.alternates(lifts, 1))
          and not draft.tie_up.has(lifts))
    })
    and if missing.size == 2 {
      draft.alternates(missing[0], 0) and draft.alternates(missing[1], 1)
    }
}

// The same draft with a hem, on a loom that has `treadles` treadles. If that can't be woven, it
// fails with the first refusal that applies.
pub fn hemmed(draft: Draft, treadles: Int, keeps_tie_up: Bool) -> Draft {
  proved require draft.is_complete(), draft.treadles() <= treadles

  claim if succeeds {
    adds_hem(result, draft, treadles, keeps_tie_up)
  } else {
    every plan: Draft { not adds_hem(plan, draft, treadles, keeps_tie_up) }
  }

  // Only the hem's own treadles are added.
  claim if succeeds {
    result.treadles() <= draft.treadles() + 2
      and result.hem is some(hem)
      and every added in draft.treadles()..result.treadles() {
        added == hem.odd or added == hem.even
      }
  }

  // The shaft that's blamed is the lowest that rules a hem out.
  claim if fails Refusal.shared_shaft(shaft) {
    is_shared(draft, shaft) and every lower in 0..shaft { not is_shared(draft, lower) }
  }

  // She's told to retie only if that would work, and to tie just what she lacks.
  claim if fails Refusal.not_tied(missing) {
    has_room_for_hem(draft, treadles) and lacks_for_hem(draft, missing)
  }

  // The treadles that she's told she needs are the fewest that would do.
  claim if fails Refusal.too_few_treadles(needed) {
    needed > treadles
      and has_room_for_hem(draft, needed)
      and not has_room_for_hem(draft, needed - 1)
  }

  odd_shafts = shafts_of(draft, :odd)
  even_shafts = shafts_of(draft, :even)
  for shaft in 0..draft.shafts {
    if odd_shafts[shaft] and even_shafts[shaft] { fail Refusal.shared_shaft(shaft) }
  }

  // Only the different picks count, since retying frees a treadle that's unused or tied like
  // another.
  picks = different_picks(draft, odd_shafts, even_shafts)
  proof hem_pick_is_tied_one_way(draft, :odd, odd_shafts)
  proof hem_pick_is_tied_one_way(draft, :even, even_shafts)
  proof each_pick_takes_one_treadle(picks, draft, odd_shafts, even_shafts)
  if picks.size > treadles { fail Refusal.too_few_treadles(picks.size) }

  // Nothing may be added to a tie-up that she gave. One that the program made has a treadle for
  // each different pick and no other, so the count above has already found room for what it lacks.
  room = if keeps_tie_up { 0 } else { treadles - draft.treadles() }
  missing = [odd_shafts, even_shafts].filter(lifts => not draft.tie_up.has(lifts))
  if missing.size > room { fail Refusal.not_tied(missing) }

  tie_up = draft.tie_up + missing
  hem = Hem { odd: first_treadle(tie_up, odd_shafts), even: first_treadle(tie_up, even_shafts) }
  Draft { ..draft, tie_up, hem }
}

// These are the lifts of the draft's picks and of the hem's two, once each.
spec fn lists_each_pick(picks: [List<Bool>], draft: Draft, odd: [Bool], even: [Bool]) -> Bool {
  draft.is_complete()
    and picks.all_distinct(lifts => lifts)
    and picks.has(odd)
    and picks.has(even)
    and (every treadle in draft.treadling { picks.has(draft.tie_up[treadle]) })
    and every lifts in picks {
      lifts == odd
        or lifts == even
        or any treadle in draft.treadling { lifts == draft.tie_up[treadle] }
    }
}

fn different_picks(draft: Draft, odd: List<Bool>, even: List<Bool>) -> List<List<Bool>> {
  proved require draft.is_complete()

  claim lists_each_pick(result, draft, odd, even)

  Set.of(draft.treadling.map(treadle => draft.tie_up[treadle]) + [odd, even]).keys()
}

// For each shaft, whether it carries an end of this parity. That takes the threading twice
// through, since one of odd length starts again on an even end.
fn shafts_of(draft: Draft, parity: Parity) -> List<Bool> {
  proved require draft.is_complete()

  claim result.size == draft.shafts
  claim every end: Size {
    if end % 2 == parity.first_end { result[draft.threading[end % draft.threading.size]] }
  }

  claim every shaft, is_lifted in result {
    if is_lifted { carries(draft, shaft, parity) }
  }

  threading = draft.threading
  ends =
    List.filled_by(threading.size, at => threading[(parity.first_end + 2 * at) % threading.size])
  prove every end: Size {
    if end % 2 == parity.first_end {
      ends[end / 2 % threading.size] == threading[end % threading.size]
    }
  } by {
    alternate_ends_repeat(end, threading.size)
  }

  List.filled_by(draft.shafts, shaft => ends.has(shaft))
}

fn first_treadle(tie_up: [List<Bool>], lifts: List<Bool>) -> Size {
  tie_up.find(lifts) else panic("the hem's missing treadles have been added")
}

// Another threading or another copy may allow a hem, so a reason names the one that it's about.
pub fn why_no_hem(refusal: Refusal, grid: Grid, draft: Draft, treadles: Int) -> Text {
  match refusal {
    :shared_shaft(shaft) => {
      threading = shafts_text(draft.threading)
      "the hem can't be woven on threading {threading}: shaft {shaft + 1} carries both an odd and an even end, but another --threading may keep them apart"
    }
    :too_few_treadles(needed) => "the hem can't be woven with {grid} as it's drawn: together they need {needed} treadles, and the limit is {treadles}"
    :not_tied(missing) => {
      shafts = missing.map(lifts => shafts_lifted(lifts)).join(", and one that lifts ")
      "the hem can't be woven without retying: it needs a treadle that lifts {shafts}"
    }
  }
}
