// Which treadles a hem needs, and how many.
part of hem

// Every end of the warp is threaded like one in the first two repeats, and is odd just if that is.
proof fn alternate_ends_repeat(end: Size, threaded: Int) {
  require threaded > 0

  claim (end % 2 + 2 * (end / 2 % threaded)) % threaded == end % threaded
}

// There's only one way to tie a treadle for a hem pick.
proof fn hem_pick_is_tied_one_way(draft: Draft, parity: Parity, lifts: [Bool]) {
  require draft.alternates(lifts, parity.first_end)

  claim every other: List<Bool> {
    if draft.alternates(other, parity.first_end) { other == lifts }
  }
}

// The fewest treadles that can weave a draft and its hem is one for each different pick.
proof fn each_pick_takes_one_treadle(
  picks: List<List<Bool>>,
  draft: Draft,
  odd: [Bool],
  even: [Bool],
) {
  require draft.alternates(odd, 0), draft.alternates(even, 1)
  require lists_each_pick(picks, draft, odd, even), picks.size <= Size.max_items()

  claim any plan: Draft {
    reties_for_hem(plan, draft) and plan.treadles() == picks.size
  }

  claim every plan: Draft {
    if reties_for_hem(plan, draft) { picks.size <= plan.treadles() }
  }

  // This plan has just those treadles.
  hem = Hem { odd: picks.find(odd) else 0, even: picks.find(even) else 0 }
  treadling = draft.treadling.map(treadle => picks.find(draft.tie_up[treadle]) else 0)
  retied = Draft { ..draft, tie_up: picks, treadling, hem }
  prove retied.is_complete()

  prove every plan: Draft {
    if reties_for_hem(plan, draft) { picks.size <= plan.treadles() }
  } by {
    each_pick_needs_a_treadle(plan, picks, draft, odd, even)
  }
}

proof fn each_pick_needs_a_treadle(
  plan: Draft,
  picks: [List<Bool>],
  draft: Draft,
  odd: [Bool],
  even: [Bool],
) {
  require draft.alternates(odd, 0), draft.alternates(even, 1)
  require lists_each_pick(picks, draft, odd, even), reties_for_hem(plan, draft)

  claim picks.size <= plan.treadles()

  hem_pick_is_tied_one_way(draft, :odd, odd)
  hem_pick_is_tied_one_way(draft, :even, even)

  // Each pick is on one of the plan's treadles, and no two can share one.
  prove every lifts in picks { plan.tie_up.has(lifts) }
  pigeonhole_in_range(picks, lifts => plan.tie_up.find(lifts) else 0, 0, plan.treadles())
}
