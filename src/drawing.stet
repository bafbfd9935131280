// Draws weaves for a terminal. A cell is two characters wide, which makes it about square.
import ./draft { Draft }
import ./floats { longest_float }
import ./grid { Grid, Place, Side }
import ./offer { Numbered }
import ./plan { hem_lines, is_hem_for, is_plan_for, is_printable, plan_lines }

const warp_cell = "██"
const weft_cell = "░░"

// A weave's heading, its chart, and the same plan in words.
pub fn page(number: Int, count: Int, grid: Grid, draft: Draft) -> Text {
  proved require draft.weaves(grid), draft.has_plain_hem(), is_printable(draft)

  spec needs = "{draft.shafts} shafts, {draft.treadles()} treadles"
  claim longest_float(grid) is some(float)
    and result.starts_with("Weave {number} of {count}: {grid}\n{needs}, longest float {float}\n")

  spec words = plan_lines(draft)
  spec hem = hem_lines(draft)
  claim result.ends_with("\n{(words + hem).join("\n")}")
  claim is_plan_for(words, grid, draft.threading.size, draft.shafts, draft.treadles())
  claim if draft.hem is none {
    hem.is_empty()
  } else {
    hem.size == 1 and is_hem_for(hem[0], words, draft.threading.size, draft.treadles())
  }

  claim result.contains(cloth_lines(grid, draft).join("\n"))

  // The legend says what the drawn cells mean.
  claim result.contains("{cell_for(true)} warp on top   {cell_for(false)} weft on top")

  float = longest_float(grid) else panic("a numbered weave binds every thread")
  heading: List<Text> = [
    "Weave {number} of {count}: {grid}",
    "{draft.shafts} shafts, {draft.treadles()} treadles, longest float {float}",
  ]
  legend: List<Text> = ["{warp_cell} warp on top   {weft_cell} weft on top   o shaft lifted"]
  sections = [
    heading,
    shaft_lines(grid, draft),
    cloth_lines(grid, draft),
    legend,
    plan_lines(draft) + hem_lines(draft),
  ]
  sections.map(lines => lines.join("\n")).join("\n\n")
}

// Enough whole repeats to show how the pattern runs on.
fn repeats_shown(side: Side) -> Int { 12.ceil_div(side) }

// A long threading is shown whole, even if the cloth then ends partway through a repeat.
fn ends_shown(grid: Grid, draft: Draft) -> Size {
  max(grid.repeat.ends * repeats_shown(grid.repeat.ends), draft.threading.size)
}

// The threading, with the tie-up on its right. The first shaft is the nearest to the cloth.
fn shaft_lines(grid: Grid, draft: Draft) -> List<Text> {
  warp = List.filled_by(ends_shown(grid, draft), end => draft.threading[end % draft.threading.size])
  var lines = List<Text>()
  for shaft in reverse 0..draft.shafts {
    ends = warp.map(each => if each == shaft { "{shaft + 1} " } else { ". " }).join("")
    ties = draft.tie_up.map(lifts => if lifts[shaft] { "o" } else { "." }).join(" ")
    lines.push("{ends}  {ties}")
  }

  lines
}

// The cloth, with the treadling on its right.
fn cloth_lines(grid: Grid, draft: Draft) -> List<Text> {
  claim result.size >= 2 * grid.repeat.picks
  claim every pick, line in result {
    shows_pick(line, grid, pick, max(2 * grid.repeat.ends, draft.threading.size))
  }

  ends = ends_shown(grid, draft)
  List.filled_by(grid.repeat.picks * repeats_shown(grid.repeat.picks), line => {
    pick = line % grid.repeat.picks
    treadles = List.filled_by(draft.treadles(), each => if each == draft.treadling[pick] {
      "{each + 1}"
    } else {
      "."
    })

    "{pick_cells(grid, pick, ends)}  {treadles.join(" ")}"
  })
}

// This is spelled out apart from the code's constants, so that a slip in them can't change it too.
spec fn cell_for(is_warp_up: Bool) -> Str {
  if is_warp_up { "██" } else { "░░" }
}

// The line starts with the first `ends` crossings of a pick, in a cloth that repeats the grid.
spec fn shows_pick(line: [u8], grid: Grid, pick: Int, ends: Int) -> Bool {
  pick >= 0 and every end in 0..ends {
    is_up = grid.is_warp_up(end % grid.repeat.ends, pick % grid.repeat.picks)
    appears_at(line, cell_for(is_up), end * cell_for(is_up).size)
  }
}

fn pick_cells(grid: Grid, pick: Place, ends: Size) -> Text {
  proved require pick < grid.repeat.picks

  claim shows_pick(result, grid, pick, ends) and result.size == ends * warp_cell.size

  var cells = ""
  for end in 0..ends {
    cells.add(if grid.is_warp_up(end % grid.repeat.ends, pick) { warp_cell } else { weft_cell })
  }

  cells
}

const swatch_threads = 10  // two of the largest repeat
const swatches_across = 3  // These fit in 80 columns.

// A swatch of each weave, under its number.
pub fn gallery(weaves: [Numbered]) -> Text {
  claim before swatch(number, grid) { weaves.has(Numbered { number, grid }) }

  var bands = List<Text>()
  for first in 0..weaves.size by swatches_across {
    band = weaves[first..].first_items(swatches_across)
    bands.push(side_by_side(band.map(weave => swatch(weave.number, weave.grid))))
  }

  bands.join("\n\n")
}

fn swatch(number: Int, grid: Grid) -> List<Text> {
  claim result.size == 1 + swatch_threads and result[0] == "Weave {number}"
  claim every pick in 0..swatch_threads { shows_pick(result[1 + pick], grid, pick, swatch_threads) }

  var lines: List<Text> = ["Weave {number}"]
  for line in 0..swatch_threads {
    lines.push(pick_cells(grid, line % grid.repeat.picks, swatch_threads))
  }

  lines
}

fn side_by_side(swatches: [List<Text>]) -> Text {
  var lines = List<Text>()
  for at in 0..=swatch_threads {
    line = swatches.map(each => each[at].pad_end(2 * swatch_threads)).join("    ")
    lines.push(line.trim_end())
  }

  lines.join("\n")
}
