// Puts a draft into words that a weaver can follow at the loom.
import ./draft { Draft, shafts_needed, treadles_needed }
import ./grid { Grid, max_side }

// A weaver who follows these lines makes the grid, with no more shafts or treadles than it needs.
pub spec fn is_plan_for(lines: [Text], grid: Grid) -> Bool {
  ends = grid.repeat.ends
  picks = grid.repeat.picks
  lines.size == treadles_needed(grid) + 2
    and has_digits(lines[0], "Threading, left to right: ", ends)
    and has_digits(lines[lines.size - 1], "Treadling, bottom to top: ", picks)
    and every end in 0..ends, pick in 0..picks {
      shaft = digit_in(lines[0], ends, end)
      treadle = digit_in(lines[lines.size - 1], picks, picks - 1 - pick)
      1 <= shaft <= shafts_needed(grid)
        and 1 <= treadle <= treadles_needed(grid)
        and lines[treadle].starts_with("Treadle {treadle} lifts: ")
        and lifts_only_up_to(lines[treadle], shafts_needed(grid))
        and lifts_shaft(lines[treadle], shaft) == grid.is_warp_up(end, pick)
    }
}

// The line is the label and then `count` digits, with spaces between them.
spec fn has_digits(line: [u8], label: [u8], count: Int) -> Bool {
  line.starts_with(label)
    and line.size == label.size + max(2 * count - 1, 0)
    and every at in 1..count { line[label.size + 2 * at - 1] == ' ' }
}

// One of the `count` digits that end a line.
spec fn digit_in(line: [u8], count: Int, at: Int) -> Int {
  Int(line.get(line.size + 1 - 2 * (count - at)) else 0) - '0'
}

// The shaft's number is a word of its own, after the label.
spec fn lifts_shaft(line: [u8], shaft: Int) -> Bool {
  any at in "Treadle 1 lifts: ".size..line.size {
    line[at] == '0' + shaft and line[at - 1] == ' ' and (at + 1 == line.size or line[at + 1] == ' ')
  }
}

// After the label there are only the numbers of shafts, with spaces between them.
spec fn lifts_only_up_to(line: [u8], shafts: Int) -> Bool {
  first = "Treadle 1 lifts: ".size
  every at in first..line.size {
    if (at - first) % 2 == 0 { '1' <= line[at] <= '0' + shafts } else { line[at] == ' ' }
  }
}

spec fn lists(line: [u8], label: [u8], places: [Size]) -> Bool {
  has_digits(line, label, places.size)
    and every at, place in places { line[label.size + 2 * at] == '1' + place }
}

// Each of the draft's numbers is one digit, as it is for any grid.
spec fn is_small(draft: Draft) -> Bool {
  draft.shafts <= max_side
    and draft.treadles() <= max_side
    and (every shaft in draft.threading { shaft < max_side })
    and (every treadle in draft.treadling { treadle < max_side })
    and every lifts in draft.tie_up { lifts.size == draft.shafts }
}

pub fn plan_lines(draft: Draft) -> List<Text> {
  proved require is_small(draft)

  claim result.size == draft.treadles() + 2
  claim lists(result[0], "Threading, left to right: ", draft.threading)
  claim lists(result[result.size - 1], "Treadling, bottom to top: ", draft.treadling.reversed())
  claim every treadle, lifts in draft.tie_up { is_tie(result[treadle + 1], treadle, lifts) }

  var lines: List<Text> = ["Threading, left to right: {counted_from_one(draft.threading)}"]
  for treadle, lifts in draft.tie_up { lines.push(tie_line(treadle, lifts)) }

  // Cloth grows away from the weaver, so starting at the top would weave a mirror image.
  lines.push("Treadling, bottom to top: {counted_from_one(draft.treadling.reversed())}")
  lines
}

spec fn is_tie(line: [u8], treadle: Int, lifts: [Bool]) -> Bool {
  line.starts_with("Treadle {treadle + 1} lifts: ")
    and lifts_only_up_to(line, lifts.size)
    and every shaft, is_lifted in lifts { lifts_shaft(line, shaft + 1) == is_lifted }
}

fn tie_line(treadle: Size, lifts: [Bool]) -> Text {
  proved require treadle < max_side, lifts.size <= max_side

  claim is_tie(result, treadle, lifts)

  shafts = List.filled_by(lifts.size, shaft => Size(shaft)).filter(shaft => lifts[shaft])
  "Treadle {treadle + 1} lifts: {counted_from_one(shafts)}"
}

fn counted_from_one(places: [Size]) -> Text {
  claim if every place in places { place < max_side } { lists(result, "", places) }

  places.map(place => "{place + 1}").join(" ")
}
