// Draws weaves for a terminal. A cell is two characters wide, which makes it about square.
import ./draft { Draft }
import ./floats { longest_float }
import ./grid { Grid, Place, Side }

const warp_cell = "██"
const weft_cell = "░░"

// A weave's heading, its chart, and the same plan in words.
pub fn page(number: Int, count: Int, grid: Grid) -> Text {
  draft = Draft(grid)
  float = longest_float(grid) else panic("a numbered weave binds every thread")
  heading: List<Text> = [
    "Weave {number} of {count}: {grid}",
    "{draft.shafts} shafts, {draft.treadles()} treadles, longest float {float}",
  ]
  legend: List<Text> = ["{warp_cell} warp on top   {weft_cell} weft on top   o shaft lifted"]
  sections = [heading, shaft_lines(draft), cloth_lines(grid, draft), legend, plan_lines(draft)]
  sections.map(lines => lines.join("\n")).join("\n\n")
}

// Enough whole repeats to show how the pattern runs on.
fn repeats_shown(side: Side) -> Int { 12.ceil_div(side) }

// The threading, with the tie-up on its right. The first shaft is the nearest to the cloth.
fn shaft_lines(draft: Draft) -> List<Text> {
  var lines = List<Text>()
  for shaft in reverse 0..draft.shafts {
    ends = draft.threading.map(each => if each == shaft { "{shaft + 1} " } else { ". " }).join("")
    ties = draft.tie_up.map(lifts => if lifts[shaft] { "o" } else { "." }).join(" ")
    lines.push("{ends.repeat(repeats_shown(draft.threading.size))}  {ties}")
  }

  lines
}

// The cloth, with the treadling on its right.
fn cloth_lines(grid: Grid, draft: Draft) -> List<Text> {
  List.filled_by(grid.repeat.picks * repeats_shown(grid.repeat.picks), line => {
    pick = line % grid.repeat.picks
    treadles = List.filled_by(draft.treadles(), each => if each == draft.treadling[pick] {
      "{each + 1}"
    } else {
      "."
    })

    "{pick_cells(grid, pick).repeat(repeats_shown(grid.repeat.ends))}  {treadles.join(" ")}"
  })
}

fn pick_cells(grid: Grid, pick: Place) -> Text {
  List
    .filled_by(grid.repeat.ends, end => if grid.is_warp_up(end, pick) {
      warp_cell
    } else {
      weft_cell
    })
    .join("")
}

fn plan_lines(draft: Draft) -> List<Text> {
  var lines: List<Text> = ["Threading, left to right: {counted_from_one(draft.threading)}"]
  for treadle, lifts in draft.tie_up {
    shafts = List.filled_by(draft.shafts, shaft => Size(shaft)).filter(shaft => lifts[shaft])
    lines.push("Treadle {treadle + 1} lifts: {counted_from_one(shafts)}")
  }

  // Cloth grows away from the weaver, so starting at the top would weave a mirror image.
  lines.push("Treadling, bottom to top: {counted_from_one(draft.treadling.reversed())}")
  lines
}

fn counted_from_one(places: [Size]) -> Text { places.map(place => "{place + 1}").join(" ") }
