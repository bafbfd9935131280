import ./model

// The threading and the tie-up are written as on the command line.
fn draft_of(threading: Str, tie_up: Str) -> Draft {
  setup = model.setup(threading, tie_up)
  shafts = setup.threading.max() else panic("a threading has an end")
  Draft {
    shafts,
    threading: setup.threading.map(shaft => Size(shaft - 1)),
    tie_up: setup.tie_up.map(tied => List.filled_by(shafts, shaft => tied.has(shaft + 1))),
    treadling: [1, 0],
  }
}

test "a hem uses the first treadle that lifts just its shafts, and adds any other at the end" {
  for (threading, before, after, odd, even) in [
    ("1234", "12/34", "12/34/13/24", 2, 3),
    ("1234", "123/24", "123/24/13", 2, 1),
    ("1234", "13/2", "13/2/24", 0, 2),
    ("1234", "24/12/31/13/42", "24/12/13/13/24", 2, 0),
    ("2165", "56/12", "56/12/26/15", 2, 3),
    ("123432", "12/34", "12/34/13/24", 2, 3),
  ] {
    expect hemmed(draft_of(threading, before), treadles: 10, keeps_tie_up: false)
      == Draft { ..draft_of(threading, after), hem: Hem { odd, even } }
  }
}

test "a shaft with both an odd and an even end rules a hem out, even in a later repeat" {
  (threading, shaft) = each(("123", 0), ("23432", 1), ("1233", 2), ("12341243", 2))
  expect hemmed(
    draft_of(threading, "2/3"),
    treadles: 2,
    keeps_tie_up: each(false, true),
  ) fails Refusal.shared_shaft(shaft)
}

test "a hem takes no more treadles than the loom has" {
  (tie_up, needed) = each(("12/34", 4), ("13/34", 3))
  draft = draft_of("1234", tie_up)
  expect hemmed(draft, needed, keeps_tie_up: false).treadles() == needed
  expect hemmed(draft, needed - 1, keeps_tie_up: false) fails Refusal.too_few_treadles(needed)
}

test "a treadle that's unused, or tied like another, isn't one that a hem needs" {
  draft = draft_of("1234", each("12/34/123", "12/34/21"))
  expect hemmed(draft, treadles: 3, keeps_tie_up: true) fails Refusal.too_few_treadles(4)
  expect hemmed(draft, treadles: 4, keeps_tie_up: true) fails :not_tied(_)
}

test "a hem adds nothing to a tie-up that has to be kept, even with treadles to spare" {
  (tie_up, missing) = each(("12/34", "13/24"), ("12/24", "13"), ("13/34", "24"))
  draft = draft_of("1234", tie_up)
  lifts = draft_of("1234", missing).tie_up
  expect hemmed(draft, treadles: 10, keeps_tie_up: true) fails Refusal.not_tied(lifts)
}

test "the hem on every threading of up to six ends and four shafts is the model's" {
  set_time_limit(120s)
  ends = each(1..=6)
  (tie_up, treadles, is_given) =
    each(("1/2", 3, false), ("12/2/2", 5, false), ("1/2/13", 5, true), ("1/2/13", 3, true))
  for digits in 0..1 << (2 * ends) {
    threading = List.filled_by(ends, end => "{1 + ((digits >> (2 * end)) & 3)}").join("")
    if not tie_up.bytes.all(shaft => shaft == '/' or threading.has(shaft)) { continue }

    draft = draft_of(threading, tie_up)
    setup = model.setup(threading, tie_up)
    cloth =
      draft.treadling.map(treadle => setup.threading.map(shaft => setup.tie_up[treadle].has(shaft)))
    expected = setup.hemmed(cloth, treadles, is_given) catch reason {
      match reason {
        :shared_shaft(shaft) =>
          expect hemmed(draft, treadles, is_given) fails Refusal.shared_shaft(shaft - 1)
        :not_tied(missing) => {
          lifts = draft_of(threading, model.written_tie_up(missing)).tie_up
          expect hemmed(draft, treadles, is_given) fails Refusal.not_tied(lifts)
        }
        :too_few_treadles(needed) =>
          expect hemmed(draft, treadles, is_given) fails Refusal.too_few_treadles(needed)
      }

      continue
    }

    written = model.written_tie_up(expected.tie_up)
    hem = Hem { odd: expected.hem[0] - 1, even: expected.hem[1] - 1 }
    expect hemmed(draft, treadles, is_given) == Draft { ..draft_of(threading, written), hem }
  }
}
