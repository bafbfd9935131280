// Puts a draft into words that a weaver can follow at the loom.
import ./draft { Draft, max_shafts, max_treadles }
import ./grid { Grid }

part proofs/plan

// A weaver who threads `ends` ends as these lines say, and repeats that across a warp of any width,
// makes the grid with no more than these shafts and treadles.
pub spec fn is_plan_for(lines: [Text], grid: Grid, ends: Int, shafts: Int, treadles: Int) -> Bool {
  picks = grid.repeat.picks
  ends > 0
    and treadles > 0
    and lines.size == treadles + 2
    and has_digits(lines[0], "Threading, left to right: ", ends)
    and lines[treadles + 1].starts_with("Treadling, bottom to top: ")
    and treadles_in(lines[treadles + 1]).size == picks
    and every end: Size {
      every pick in 0..picks {
        shaft = digit_in(lines[0], ends, end % ends)
        treadle = number_in(treadles_in(lines[treadles + 1])[picks - 1 - pick])
        1 <= shaft <= shafts
          and 1 <= treadle <= treadles
          and lines[treadle].starts_with(tie_label(treadle))
          and lifts_only_up_to(lines[treadle], treadle, shafts)
          and lifts_shaft(lines[treadle], treadle, shaft)
            == grid.is_warp_up(end % grid.repeat.ends, pick)
      }
    }
}

// On the threading in the plan's lines, the two treadles in the hem's line make plain weave across
// a warp of any width. The first lifts just the odd ends, and the second just the even ends.
pub spec fn is_hem_for(line: [u8], plan: [Text], ends: Int, treadles: Int) -> Bool {
  words = words_after("Hem treadling: ", line)
  ends > 0
    and plan.size == treadles + 2
    and line.starts_with("Hem treadling: ")
    and words.size == 2
    and every end: Size {
      shaft = digit_in(plan[0], ends, end % ends)
      odd = number_in(words[0])
      even = number_in(words[1])
      is_odd = (end + 1) % 2 == 1
      1 <= odd <= treadles
        and 1 <= even <= treadles
        and plan[odd].starts_with(tie_label(odd))
        and plan[even].starts_with(tie_label(even))
        and lifts_shaft(plan[odd], odd, shaft) == is_odd
        and lifts_shaft(plan[even], even, shaft) == not is_odd
    }
}

// The line is the label and then `count` digits, with spaces between them.
spec fn has_digits(line: [u8], label: [u8], count: Int) -> Bool {
  line.starts_with(label)
    and line.size == label.size + max(2 * count - 1, 0)
    and every at in 1..count { line[label.size + 2 * at - 1] == ' ' }
}

// One of the `count` digits that end a line.
spec fn digit_in(line: [u8], count: Int, at: Int) -> Int {
  Int(line.get(line.size + 1 - 2 * (count - at)) else 0) - '0'
}

// The words of a line, after its label.
spec fn words_after(label: [u8], line: [u8]) -> [[u8]] {
  if line.size >= label.size { line[label.size..].parts(' ') } else { [] }
}

spec fn treadles_in(line: [u8]) -> [[u8]] { words_after("Treadling, bottom to top: ", line) }

// The number from 1 to 10 that a word spells, or else 0.
spec fn number_in(word: [u8]) -> Int {
  match word {
    [digit] if '1' <= digit <= '9' => Int(digit) - '0'
    ['1', '0'] => 10
    else => 0
  }
}

spec fn tie_label(treadle: Int) -> [u8] { "Treadle {treadle} lifts: " }

// The shaft's number is a word of its own, after the label.
spec fn lifts_shaft(line: [u8], treadle: Int, shaft: Int) -> Bool {
  any at in tie_label(treadle).size..line.size {
    line[at] == '0' + shaft and line[at - 1] == ' ' and (at + 1 == line.size or line[at + 1] == ' ')
  }
}

// After the label there are only the numbers of shafts, with spaces between them.
spec fn lifts_only_up_to(line: [u8], treadle: Int, shafts: Int) -> Bool {
  first = tie_label(treadle).size
  every at in first..line.size {
    if (at - first) % 2 == 0 { '1' <= line[at] <= '0' + shafts } else { line[at] == ' ' }
  }
}

spec fn lists(line: [u8], label: [u8], places: [Size]) -> Bool {
  has_digits(line, label, places.size)
    and every at, place in places { line[label.size + 2 * at] == '1' + place }
}

spec fn lists_treadles(line: [u8], label: [u8], treadles: [Size]) -> Bool {
  line.starts_with(label)
    and words_after(label, line).size == treadles.size
    and every at, treadle in treadles { number_in(words_after(label, line)[at]) == treadle + 1 }
}

// The page has room for one digit in each of the draft's numbers, apart from treadle 10.
pub spec fn is_printable(draft: Draft) -> Bool {
  draft.shafts <= max_shafts and draft.treadles() <= max_treadles
}

pub fn plan_lines(draft: Draft) -> List<Text> {
  proved require draft.is_complete(), is_printable(draft), draft.treadling.size > 0

  claim result.size == draft.treadles() + 2
  claim lists(result[0], "Threading, left to right: ", draft.threading)
  claim lists_treadles(
    result[result.size - 1],
    "Treadling, bottom to top: ",
    draft.treadling.reversed(),
  )
  claim every treadle, lifts in draft.tie_up { is_tie(result[treadle + 1], treadle, lifts) }

  var lines: List<Text> = ["Threading, left to right: {counted_from_one(draft.threading)}"]
  for treadle, lifts in draft.tie_up { lines.push(tie_line(treadle, lifts)) }

  // Cloth grows away from the weaver, so starting at the top would weave a mirror image.
  lines.push(treadling_line("Treadling, bottom to top: ", draft.treadling.reversed()))
  lines
}

// The line that follows the plan, if the draft has a hem.
pub fn hem_lines(draft: Draft) -> List<Text> {
  proved require draft.has_plain_hem(), is_printable(draft)

  claim if draft.hem is some(hem) {
    result.size == 1 and lists_treadles(result[0], "Hem treadling: ", [hem.odd, hem.even])
  } else {
    result.is_empty()
  }

  hem = draft.hem else return []
  [treadling_line("Hem treadling: ", [hem.odd, hem.even])]
}

fn treadling_line(label: Str, treadles: [Size]) -> Text {
  proved require treadles.size > 0, every treadle in treadles { treadle < max_treadles }

  claim lists_treadles(result, label, treadles)

  words = counted_from_one(treadles)
  proof words_read_back(treadles.map(treadle => "{treadle + 1}"))
  prove words_after(label, "{label}{words}") == words.bytes.parts(' ')
  "{label}{words}"
}

spec fn is_tie(line: [u8], treadle: Int, lifts: [Bool]) -> Bool {
  line.starts_with(tie_label(treadle + 1))
    and lifts_only_up_to(line, treadle + 1, lifts.size)
    and every shaft, is_lifted in lifts { lifts_shaft(line, treadle + 1, shaft + 1) == is_lifted }
}

fn tie_line(treadle: Size, lifts: [Bool]) -> Text {
  proved require treadle < max_treadles, lifts.size <= max_shafts

  claim is_tie(result, treadle, lifts)

  "Treadle {treadle + 1} lifts: {shafts_lifted(lifts)}"
}

// A treadle's shafts, in rising order: "1 3".
pub fn shafts_lifted(lifts: [Bool]) -> Text {
  counted_from_one(List.filled_by(lifts.size, shaft => Size(shaft)).filter(shaft => lifts[shaft]))
}

fn counted_from_one(places: [Size]) -> Text {
  claim if every place in places { place < max_shafts } { lists(result, "", places) }

  places.map(place => "{place + 1}").join(" ")
}
