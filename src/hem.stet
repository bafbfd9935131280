// Finds the two treadles of a plain-weave hem in a draft, and adds those that it lacks.
import ./draft { Draft, Hem }

// A hem pick lifts every other end. The weaver counts ends from 1, so the odd ones begin at
// place 0.
pub table Pick | first_end: Size {
  odd          | 0
  even         | 1
}

pub type Refusal =
  | shared_shaft(Size)      // This shaft carries both an odd and an even end.
  | not_tied(Pick)          // The tie-up has to be kept, and has no treadle for this pick.
  | too_few_treadles(Size)  // The weave and its hem need this many.

// The same draft with a hem, on a loom that has `treadles` treadles.
pub fn hemmed(draft: Draft, treadles: Int, keeps_tie_up: Bool) -> Draft {
  odd_shafts = shafts_of(draft, :odd)
  even_shafts = shafts_of(draft, :even)
  for shaft in 0..draft.shafts {
    if odd_shafts[shaft] and even_shafts[shaft] { fail Refusal.shared_shaft(shaft) }
  }

  if keeps_tie_up {
    if not draft.tie_up.has(odd_shafts) { fail Refusal.not_tied(:odd) }
    if not draft.tie_up.has(even_shafts) { fail Refusal.not_tied(:even) }
  }

  var tie_up = draft.tie_up
  odd = find_or_add(edit tie_up, odd_shafts)
  even = find_or_add(edit tie_up, even_shafts)
  if tie_up.size > treadles { fail Refusal.too_few_treadles(tie_up.size) }

  Draft { ..draft, tie_up, hem: Hem { odd, even } }
}

// For each shaft, whether it carries one of the pick's ends. That takes the threading twice
// through, since one of odd length starts again on an even end.
fn shafts_of(draft: Draft, pick: Pick) -> List<Bool> {
  threading = draft.threading
  ends = List.filled_by(threading.size, at => threading[(pick.first_end + 2 * at) % threading.size])
  List.filled_by(draft.shafts, shaft => ends.has(shaft))
}

// The first treadle that lifts just these shafts. If there's none, it's added after the others.
fn find_or_add(edit tie_up: List<List<Bool>>, lifts: List<Bool>) -> Size {
  if tie_up.find(lifts) is some(treadle) { return treadle }
  tie_up.push(lifts)
  tie_up.size - 1
}
