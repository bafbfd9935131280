import ./catalog { Catalog }
import ./grid { Repeat }
import ./hem { hemmed }
import ./limits { Limits }
import ./model
import ./printed
import ./samples { AnyGrid, grid_of }

// Checks a page's heading, chart and plan against the model, and against each other.
fn expect_true_page(number: Int, count: Int, grid: Grid) {
  cloth = model.parsed("{grid}")
  shafts = model.count_distinct(model.columns(cloth))
  treadles = model.count_distinct(cloth)
  float = model.longest_float(cloth) else panic("only a bound weave is drawn")

  drawn = printed.page(page(number, count, grid, Draft(grid)))
  expect drawn.heading == [
    "Weave {number} of {count}: {model.written(cloth)}",
    "{shafts} shafts, {treadles} treadles, longest float {float}",
  ]

  expect drawn.plan.woven() == cloth and drawn.hem is none
  expect drawn.plan.threading.max() == shafts and drawn.plan.tie_up.size == treadles
  drawn.expect_chart_to_match()
}

test "the printed chart and plan both weave the printed grid" {
  set_time_limit(120s)
  (ends, picks) = each((2, 2), (3, 3), (4, 4), (5, 3), (3, 5), (2, 5))
  all = Catalog(Limits {
    repeat: Repeat { ends, picks },
    shafts: each(3, 5),
    treadles: 5,
    float: 4,
  })

  for number in 1..=all.count() {
    expect_true_page(number, all.count(), all.weave(number) else panic("the number is in range"))
  }
}

test "the page of a weave of the largest repeat is true" {
  expect_true_page(12, 89434, grid_of(each(samples.satin, "xx.../xx.../..xx./..x.x/...xx")))
}

test "the page of any weave that binds every thread is true" (sample: AnyGrid) {
  if longest_float(sample.grid()) is not none { expect_true_page(1, 2, sample.grid()) }
}

test "the heading gives the shafts, the treadles and the longest float, in that order" {
  grid = grid_of("xx.../..xx./x.x.x")
  text = page(2, 9, grid, Draft(grid))
  expect text.lines()[..2]
    == ["Weave 2 of 9: xx.../..xx./x.x.x", "5 shafts, 3 treadles, longest float 3"]
}

// Plain weave, on a threading that alternates between shaft 1 and shaft 9.
fn plain_weave_draft(ends: Size, treadles: Size) -> Draft {
  lifting = List.filled_by(9, shaft => List.filled_by(9, other => other == shaft))
  Draft {
    shafts: 9,
    threading: List.filled_by(ends, end => Size(end % 2 * 8)),
    tie_up: List.filled(treadles - 1, lifting[0]) + [lifting[8]],
    treadling: [0, treadles - 1],
  }
}

fn plain_weave_page(draft: Draft) -> List<Text> {
  page(1, 1, grid_of(samples.plain), draft).lines().map(line => "{line}")
}

test "the chart is as wide as usual, or as the threading if that's longer" {
  (ends, width) = each((2, 12), (10, 12), (12, 12), (14, 14), (24, 24))
  lines = plain_weave_page(plain_weave_draft(ends, treadles: 2))
  expect lines[3] == "{". 9 ".repeat(width / 2)}  . o"
  expect lines[4] == "{". ".repeat(width)}  . ."
  expect lines[11] == "{"1 . ".repeat(width / 2)}  o ."
  expect lines[13] == "{"██░░".repeat(width / 2)}  1 ."
  expect lines[28] == "Threading, left to right:{" 1 9".repeat(ends / 2)}"
}

test "treadle 10 is written in full, starting in its own column" {
  lines = plain_weave_page(plain_weave_draft(ends: 2, treadles: 10))
  expect lines[1] == "9 shafts, 10 treadles, longest float 1"
  expect lines[3] == ". 9 . 9 . 9 . 9 . 9 . 9   . . . . . . . . . o"
  expect lines[14] == "░░██░░██░░██░░██░░██░░██  . . . . . . . . . 10"
  expect lines.last_items(2) == ["Treadle 10 lifts: 9", "Treadling, bottom to top: 10 1"]
}

test "a hem's treadles are the page's last line, and treadle 10 is written in full there too" {
  draft = plain_weave_draft(ends: 2, treadles: 10)
  expect plain_weave_page(hemmed(draft, treadles: 10, keeps_tie_up: true))
    == plain_weave_page(draft) + ["Hem treadling: 1 10"]
}

test "each swatch stands under its own number" (drawn: List<AnyGrid>) {
  weaves = List.filled_by(drawn.size, at => Numbered { number: 7 * at + 2, grid: drawn[at].grid() })
  text = gallery(weaves)
  bands = text.split_text("\n\n").list()
  for at, weave in weaves {
    grid = weave.grid
    lines = bands[at / 3].lines()
    left = at % 3 * 24
    expect lines[0][left..].first_bytes(20).trim_end() == "Weave {weave.number}"
    for y in 0..10 {
      marks = lines[y + 1].char_list()
      for x in 0..10 {
        expect (marks[left + 2 * x] == '█')
          == grid.is_warp_up(x % grid.repeat.ends, y % grid.repeat.picks)
      }
    }
  }
}
