// The commands with --threading and --tie-up: what's offered, what's refused, and then the model's
// answers.
import server/scenarios { run_command }
import ../main { expect_refusal, output_of, tweed_loom, with_tool }
import ../model
import ../printed { Page, Plan, Swatch }
import ./pages

// Both the words and the chart give the set-up unchanged, and weave the cloth that's drawn.
fn expect_plan_for_setup(page: Page, setup: model.Setup, cloth: model.Cloth, treadles: Int) {
  (tie_up, treadling) =
    setup.treadled(cloth, treadles) else panic("only a cloth that fits is drawn")
  shafts = setup.threading.max() else panic("a threading has an end")
  expect page.grid == cloth and page.hem is none
  expect page.heading[1].starts_with("{shafts} shafts, {tie_up.size} treadles, ")
  expect page.plan == Plan { threading: setup.threading, tie_up, treadling }
  page.expect_chart_to_match()
}

test "count prints how many weaves fit a set-up" with scenarios {
  with_tool(() => {
    for (options, count) in [
      ("-t 6 -f 3 --threading 1234", 248),
      ("-t 6 -f 3 --threading 1234 --tie-up 12/23/34/41/13/24", 30),
      ("-t 3 -f 3 --threading 1232", 24),
      ("-t 6 -f 3 --threading 123", 0),
    ] {
      expect output_of("count -r 4x4 -s 4 {options}") == "{count}\n"
    }
  })
}

test "list shows just the weaves that fit, or says that there are none" with scenarios {
  with_tool(() => {
    expect output_of("list -r 4x4 -s 4 -t 6 -f 3 --threading 123432") == "{pages.point_gallery}\n"
    expect output_of("list {tweed_loom} --threading 123") == "No weave is within these limits.\n"
  })
}

test "draw shows a tie-up as it was given, even its unused treadles" with scenarios {
  with_tool(() => {
    expect output_of("draw 3 -r 4x4 -s 4 -t 6 -f 2 --threading 1234 --tie-up 12/23/34/41/123")
      == "{pages.unused_treadle}\n"
  })
}

test "draw shows the whole of a long threading" with scenarios {
  with_tool(() => {
    expect output_of("draw 1 -r 2x2 -s 4 -t 4 -f 1 --threading 12341234321432")
      == "{pages.long_threading}\n"
  })
}

test "draw and find make their usual refusals first" with scenarios {
  command =
    each("draw 0", "draw 8", "find x./.x", "find x.../.x../..x./...x", "find x.../xxx./..x./x.xx")
  with_tool(() => {
    usual = run_command("{command} {tweed_loom}")
    expect usual.exit_code == 1
    expect run_command("{command} {tweed_loom} --threading 123 --tie-up 1/2") == usual
  })
}

test "draw and find say whether a weave needs retying or rethreading" with scenarios {
  with_tool(() => {
    loom = "-r 4x4 -s 4 -t 6 -f 2"
    for command in ["draw 7", "find x.x./.x.x/x.x./.x.x"] {
      expect_refusal(
        "{command} {loom} --threading 1234 --tie-up 12/23/34/41",
        1,
        "weave 7 can't be woven without retying",
      )
    }

    for command in ["draw 4", "find xx../.xx./..xx/x..x"] {
      for setup in ["--threading 1232", "--threading 1232 --tie-up 13/2"] {
        expect_refusal("{command} {loom} {setup}", 1, "weave 4 can't be woven without rethreading")
      }
    }
  })
}

test "with a set-up, every command offers just the model's weaves, under their usual numbers"
    with scenarios {
  set_time_limit(120s)
  (repeat, treadles, threading, tie_up) = each(
    ("4x4", 2, "1232", ""),
    ("4x3", 4, "2792", ""),
    ("4x3", 10, "1234", "123/4/3/2/1/21/12/32/34/41"),
    ("3x4", 6, "123456123456456123", "41/1346/25/52/63"),
    ("5x2", 2, "12345678951234567895", ""),
  )
  loom = "-r {repeat} -s 9 -t {treadles} -f 3"
  options =
    "{loom} --threading {threading}{if tie_up.is_empty() { "" } else { " --tie-up {tie_up}" }}"
  setup = model.setup(threading, tie_up)
  with_tool(() => {
    var swatches = List<Swatch>()
    total = printed.number_in(output_of("count {loom}").trim())
    for number in 1..=total {
      usual = printed.page(output_of("draw {number} {loom}")).grid
      find = "find {model.written(usual)} {options}"
      if setup.shown(usual, treadles) is some(cloth) {
        page = printed.page(output_of("draw {number} {options}"))
        expect page.heading[0].starts_with("Weave {number} of {total}: ")
        expect_plan_for_setup(page, setup, cloth, treadles)
        expect output_of(find) == "{number}\n"
        swatches.push(Swatch { number, cloth: model.tiled(cloth, 10, 10) })
      } else {
        fits_untied = model.setup(threading, "").shown(usual, treadles) is not none
        work = if fits_untied { "retying" } else { "rethreading" }
        for command in ["draw {number} {options}", find] {
          expect_refusal(command, 1, "weave {number} can't be woven without {work}")
        }
      }
    }

    expect output_of("count {options}") == "{swatches.size}\n"
    expect printed.swatches(output_of("list {options}")) == swatches
  })
}
