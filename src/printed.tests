// Reads what the program prints, as a weaver would. It shares no code with the program.
import ./model { Cloth }

pub fn number_in(word: Str) -> Int { word.to_int() else panic("it isn't a number") }

// The crossings of one drawn pick. Each is two characters wide.
fn drawn_pick(cells: Str) -> List<Bool> {
  written = cells.replace("██", "x").replace("░░", ".")
  expect written.bytes.all(cell => cell is 'x' | '.')
  written.bytes.map(cell => cell == 'x')
}

pub data Swatch { number: Int, cloth: Cloth }

// The swatches of a gallery, in reading order.
pub fn swatches(gallery: Str) -> List<Swatch> {
  var found = List<Swatch>()
  for band in gallery.split_text("\n\n") {
    lines = band.lines()
    for at, label in lines[0].split_text("Weave ").list()[1..] {
      expect lines[0][24 * at..].starts_with("Weave {label}")
      cloth = lines[1..].map(line => drawn_pick(line.split_text("    ").list()[at]))
      found.push(Swatch { number: number_in(label.trim()), cloth })
    }
  }

  found
}

// What a page tells the weaver to do. Shafts and treadles are counted from 1.
pub data Plan {
  threading: List<Int>,     // the shaft of each end, from the left
  tie_up: List<List<Int>>,  // the shafts that each treadle lifts
  treadling: List<Int>,     // the treadle of each pick, from the top
}

pub fn Plan.woven(self) -> Cloth {
  @treadling.map(treadle => @threading.map(shaft => @tie_up[treadle - 1].has(shaft)))
}

fn numbers_after(label: Str, line: Str) -> List<Int> {
  numbers = line.strip_prefix(label) else panic("the line has the wrong label")
  numbers.words().map(word => number_in(word))
}

fn plan_in_words(lines: [Str]) -> Plan {
  last = lines.size - 1
  Plan {
    threading: numbers_after("Threading, left to right: ", lines[0]),
    tie_up: List.filled_by(
      last - 1,
      at => numbers_after("Treadle {at + 1} lifts: ", lines[at + 1]),
    ),
    treadling: numbers_after("Treadling, bottom to top: ", lines[last]).reversed(),
  }
}

pub data Chart { shafts: Int, plan: Plan, cloth: Cloth }

// The one place in a run of marks that isn't a dot, counted from 1. It has to show that number.
fn marked_place(marks: [Str]) -> Int {
  [mark] = marks.filter(each => each != ".") else panic("a thread needs exactly one mark")
  expect marks[number_in(mark) - 1] == mark
  number_in(mark)
}

// Reads each end's shaft from above it and each pick's treadle from beside it, so the parts of the
// chart have to line up.
fn chart(shaft_lines: [Str], pick_lines: [Str]) -> Chart {
  cloth = pick_lines.map(line => drawn_pick(line.cut(' ').0))
  width = 2 * cloth[0].size
  treadle_marks = pick_lines.map(line => line.split_text("  ").list()[1].split(' ').list())
  treadles = treadle_marks[0].size
  for line in shaft_lines + pick_lines {
    overhang = if line.ends_with(" 10") { 1 } else { 0 }
    expect line.char_count() == width + 1 + 2 * treadles + overhang
  }

  shafts = shaft_lines.reversed()
  numbers = List.filled_by(shafts.size, at => at + 1)
  plan = Plan {
    threading: List.filled_by(
      cloth[0].size,
      end => marked_place(shafts.map(line => line[2 * end..2 * end + 1])),
    ),
    tie_up: List.filled_by(
      treadles,
      at => numbers.filter(shaft => shafts[shaft - 1][width + 2 + 2 * at] == 'o'),
    ),
    treadling: treadle_marks.map(marks => marked_place(marks)),
  }

  Chart { shafts: shafts.size, plan, cloth }
}

// What `draw` prints. The grid is the heading's, the plan is the one in words, and the hem is the
// treadles on the last line, if that's a hem's.
pub data Page { heading: List<Text>, grid: Cloth, chart: Chart, plan: Plan, hem: List<Int>? }

pub fn page(text: Str) -> Page {
  sections = text.split_text("\n\n").map(section => section.lines())
  [heading, shaft_lines, pick_lines, _legend, words] =
    sections else panic("a page has five sections")
  (_, some(grid)) = heading[0].cut(':') else panic("the heading has no grid")
  last = words.size - 1
  has_hem = words[last].starts_with("Hem treadling: ")
  Page {
    heading: heading.map(line => "{line}"),
    grid: model.parsed(grid.trim()),
    chart: chart(shaft_lines, pick_lines),
    plan: plan_in_words(if has_hem { words[..last] } else { words[..] }),
    hem: if has_hem { numbers_after("Hem treadling: ", words[last]) } else { none },
  }
}

// The chart repeats the plan in words, and weaves the heading's grid. It shows whole repeats, to at
// least 12 threads each way, or the whole threading if that's longer.
pub fn Page.expect_chart_to_match(self) {
  width = max(12.round_up(@grid[0].size), @plan.threading.size)
  height = 12.round_up(@grid.size)
  expect @chart.shafts == @plan.threading.max()
  expect @chart.cloth == model.tiled(@grid, width, height)
  expect @chart.plan.woven() == @chart.cloth
  expect @chart.plan == Plan {
    threading: @plan.threading.repeat(width)[..width],
    tie_up: @plan.tie_up,
    treadling: @plan.treadling.repeat(height)[..height],
  }
}
