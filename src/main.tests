// These tests run the real main on a simulated machine.
import server/scenarios { CommandResult, run_command }
import ./commands/pages
import ./model
import ./printed { Chart, Plan, Swatch }
import ./samples

const tweed_loom = "-r 4x4 -s 4 -t 4 -f 2"

fn with_tool(scene: fn()) { scenarios.run(main, autostart: false, scene) }

test "count prints the number of weaves, even if there are none" with scenarios {
  with_tool(() => {
    expect run_command("count -r 2x2 -s 2 -t 2 -f 1") == CommandResult { stdout: "1\n" }
    expect run_command("count -r 3x3 -s 2 -t 2 -f 1") == CommandResult { stdout: "0\n" }
  })
}

fn expect_refusal(arguments: Str, exit_code: Int, message: Str) {
  expect run_command(arguments) == CommandResult { exit_code, stderr: "weaves: {message}\n" }
}

test "a limit that is missing or out of range is refused" with scenarios {
  with_tool(() => {
    expect_refusal("count -r 4x4 -s 4 -t 4", 2, "--float is needed (see --help)")
    expect_refusal("count -r 4x4 -s 0 -t 4 -f 2", 2, "--shafts must be at least 1 (see --help)")
    expect_refusal("count -r 4x4 -s 4 -t 0 -f 2", 2, "--treadles must be at least 1 (see --help)")
    expect_refusal("count -r 4x4 -s 4 -t 4 -f 0", 2, "--float must be at least 1 (see --help)")
    expect_refusal(
      "count -r 6x4 -s 4 -t 4 -f 2",
      2,
      "--repeat must be ENDSxPICKS, each from 1 to 5, such as 4x4 (see --help)",
    )
  })
}

test "each limit is read from its own option, short or long" with scenarios {
  with_tool(() => {
    expected = CommandResult { stdout: "{model.count(4, 3, shafts: 4, treadles: 3, float: 2)}\n" }
    expect run_command("count -r 4x3 -s 4 -t 3 -f 2") == expected
    expect run_command("count --float 2 --treadles 3 --shafts 4 --repeat 4x3") == expected
  })
}

test "the help says which option is which limit" with scenarios {
  with_tool(() => {
    run = run_command("--help")
    expect run.exit_code == 0
    for (option, meaning) in [
      ("-r, --repeat", "ends by picks"),
      ("-s, --shafts", "distinct columns"),
      ("-t, --treadles", "distinct rows"),
      ("-f, --float", "unbound"),
      ("--threading", "each end's shaft"),
      ("--tie-up", "each treadle lifts"),
      ("--hem", "plain-weave hem"),
    ] {
      expect run.stdout.lines().any(line => line.contains(option) and line.contains(meaning))
    }
  })
}

test "a loom may be larger than the repeat needs" with scenarios {
  with_tool(() => {
    expect run_command("count -r 4x4 -s 24 -t {Int.max_value()} -f 2")
      == run_command("count {tweed_loom}")
  })
}

test "draw prints a weave with its plan" with scenarios {
  with_tool(() => {
    expect run_command("draw 4 {tweed_loom}") == CommandResult { stdout: "{pages.twill}\n" }
  })
}

test "draw refuses a number that no weave has" with scenarios {
  with_tool(() => {
    for number in [-1, 0, 8] {
      expect_refusal(
        "draw {number} {tweed_loom}",
        1,
        "there's no weave {number}: the numbers run from 1 to 7",
      )
    }

    expect_refusal(
      "draw 1 -r 1x1 -s 4 -t 4 -f 2",
      1,
      "there's no weave 1: none is within these limits",
    )
  })
}

test "find gives shifted and turned copies of a twill its number" with scenarios {
  with_tool(() => {
    for grid in ["x..x/..xx/.xx./xx..", "..xx/.xx./xx../x..x", "xx../.xx./..xx/x..x"] {
      expect run_command("find {grid} {tweed_loom}") == CommandResult { stdout: "4\n" }
    }
  })
}

test "find takes an oblong grid either way round" with scenarios {
  with_tool(() => {
    upright = run_command("find xx../..xx/x.x. -r 4x3 -s 4 -t 3 -f 3")
    expect upright.exit_code == 0
    expect run_command("find .x./xx./..x/x.x -r 4x3 -s 4 -t 3 -f 3") == upright
    expect_refusal(
      "find x./.x/.. -r 3x2 -s 4 -t 4 -f 3",
      1,
      "it falls apart: row 3 can lift free of the rest",
    )
  })
}

test "find says why a grid has no number" with scenarios {
  with_tool(() => {
    expect_refusal("find x./.x {tweed_loom}", 1, "the grid is 2x2, but the repeat is 4x4")
    expect_refusal(
      "find x.../xxx./..x./x.xx {tweed_loom}",
      1,
      "it falls apart: column 1, column 3, row 1, row 3 can lift free of the rest",
    )
    expect_refusal(
      "find x.../.x../..x./...x {tweed_loom}",
      1,
      "it has a float of 3, and the limit is 2",
    )
    expect_refusal(
      "find xx./.xx/x.x -r 3x3 -s 2 -t 6 -f 2",
      1,
      "as a 3x3 repeat, it needs 3 shafts and 3 treadles",
    )
  })
}

test "find gives the shafts and treadles for the repeat, whichever way a grid is typed"
    with scenarios {
  with_tool(() => {
    expect_refusal(
      "find {each("xx../..xx/x.x.", ".x./xx./..x/x.x")} -r 4x3 -s 3 -t 4 -f 3",
      1,
      "as a 4x3 repeat, it needs 4 shafts and 3 treadles",
    )
  })
}

test "find refuses what isn't a grid" with scenarios {
  with_tool(() => {
    expect_refusal(
      "find xo/ox {tweed_loom}",
      2,
      "GRID must be up to 5 rows of equal length, each up to 5 of x and ., such as xx./.xx/x.x (see --help)",
    )
  })
}

test "list shows every weave, or says that there are none" with scenarios {
  with_tool(() => {
    expect run_command("list {tweed_loom}").stdout.count("Weave ") == 7
    expect run_command("list -r 3x3 -s 4 -t 4 -f 1")
      == CommandResult { stdout: "No weave is within these limits.\n" }
  })
}

fn output_of(arguments: Str) -> Text {
  run = run_command(arguments)
  expect run == CommandResult { stdout: run.stdout }
  run.stdout
}

test "count, list, draw and find agree on every number" with scenarios {
  set_time_limit(120s)

  // The second loom has to turn some weaves, and the last two tell shafts from treadles.
  (ends, picks, shafts, treadles, float) =
    each((4, 4, 4, 4, 2), (4, 4, 3, 4, 3), (4, 3, 4, 3, 3), (3, 4, 3, 4, 3), (4, 3, 3, 4, 3))
  loom = "-r {ends}x{picks} -s {shafts} -t {treadles} -f {float}"
  with_tool(() => {
    swatches = printed.swatches(output_of("list {loom}"))
    expect swatches.size == model.count(ends, picks, shafts, treadles, float)
    expect output_of("count {loom}") == "{swatches.size}\n"
    for number in 1..=swatches.size {
      page = output_of("draw {number} {loom}")
      cloth = printed.grid_on(page)
      expect page.starts_with("Weave {number} of {swatches.size}: ")
      expect (cloth[0].size, cloth.size) == (ends, picks)
      expect model.is_allowed(cloth, shafts, treadles, float)
      expect swatches[number - 1] == Swatch { number, cloth: model.tiled(cloth, 10, 10) }
      expect output_of("find {model.written(cloth)} {loom}") == "{number}\n"
    }
  })
}

test "count prints how many weaves fit a set-up" with scenarios {
  with_tool(() => {
    for (options, count) in [
      ("-t 6 -f 3 --threading 1234", 248),
      ("-t 6 -f 3 --threading 1234 --tie-up 12/23/34/41/13/24", 30),
      ("-t 3 -f 3 --threading 1232", 24),
      ("-t 6 -f 3 --threading 123", 0),
    ] {
      expect output_of("count -r 4x4 -s 4 {options}") == "{count}\n"
    }
  })
}

test "list shows just the weaves that fit, or says that there are none" with scenarios {
  with_tool(() => {
    expect output_of("list -r 4x4 -s 4 -t 6 -f 3 --threading 123432") == "{pages.point_gallery}\n"
    expect output_of("list {tweed_loom} --threading 123") == "No weave is within these limits.\n"
  })
}

test "draw shows a tie-up as it was given, even its unused treadles" with scenarios {
  with_tool(() => {
    expect output_of("draw 3 -r 4x4 -s 4 -t 6 -f 2 --threading 1234 --tie-up 12/23/34/41/123")
      == "{pages.unused_treadle}\n"
  })
}

test "draw shows the whole of a long threading" with scenarios {
  with_tool(() => {
    expect output_of("draw 1 -r 2x2 -s 4 -t 4 -f 1 --threading 12341234321432")
      == "{pages.long_threading}\n"
  })
}

test "draw and find say whether a weave needs retying or rethreading" with scenarios {
  with_tool(() => {
    loom = "-r 4x4 -s 4 -t 6 -f 2"
    for command in ["draw 7", "find x.x./.x.x/x.x./.x.x"] {
      expect_refusal(
        "{command} {loom} --threading 1234 --tie-up 12/23/34/41",
        1,
        "weave 7 can't be woven without retying",
      )
    }

    for command in ["draw 4", "find xx../.xx./..xx/x..x"] {
      for setup in ["--threading 1232", "--threading 1232 --tie-up 13/2"] {
        expect_refusal("{command} {loom} {setup}", 1, "weave 4 can't be woven without rethreading")
      }
    }
  })
}

test "draw and find make their usual refusals first" with scenarios {
  command =
    each("draw 0", "draw 8", "find x./.x", "find x.../.x../..x./...x", "find x.../xxx./..x./x.xx")
  with_tool(() => {
    usual = run_command("{command} {tweed_loom}")
    expect usual.exit_code == 1
    expect run_command("{command} {tweed_loom} --threading 123 --tie-up 1/2") == usual
  })
}

test "every command refuses a set-up that's badly written or that the loom can't have"
    with scenarios {
  command = each("count", "list", "draw 99", "find x./.x")
  bad_threading = "--threading must be 1 to 24 digits, each from 1 to 9, such as 123432"
  bad_tie_up =
    "--tie-up must be 1 to 10 treadles, each of different digits from 1 to 9, such as 12/23/34/41"
  with_tool(() => {
    for (setup, message) in [
      ("--threading 1204", bad_threading),
      ("--threading=", bad_threading),
      ("--threading 1234 --tie-up 12/33", bad_tie_up),
      ("--threading 1234 --tie-up=", bad_tie_up),
      ("--threading 12345", "--threading has a shaft above --shafts"),
      ("--threading 1234 --tie-up 12/35", "--tie-up has a shaft above --shafts"),
      ("--threading 1234 --tie-up 1/2/3/4/12/13/14", "--tie-up has more treadles than --treadles"),
      ("--tie-up 12/34", "--tie-up needs --threading"),
      ("--threading 124 --tie-up 12/34", "--tie-up lifts a shaft that --threading leaves empty"),
      ("--threading 123 --tie-up 12/34", "--tie-up lifts a shaft that --threading leaves empty"),
    ] {
      expect_refusal("{command} -r 4x4 -s 4 -t 6 -f 2 {setup}", 2, "{message} (see --help)")
    }
  })
}

// Both the words and the chart give the set-up unchanged, and weave the cloth that's drawn.
fn expect_plan_for_setup(page: Str, setup: model.Setup, cloth: model.Cloth, treadles: Int) {
  (tie_up, treadling) =
    setup.treadled(cloth, treadles) else panic("only a cloth that fits is drawn")
  shafts = setup.threading.max() else panic("a threading has an end")
  sections = page.split_text("\n\n").map(section => section.lines())
  [heading, shaft_lines, pick_lines, _, plan_lines] =
    sections else panic("a page has five sections")
  expect printed.grid_on(page) == cloth
  expect heading[1].starts_with("{shafts} shafts, {tie_up.size} treadles, ")
  expect printed.plan_in_words(plan_lines) == Plan { threading: setup.threading, tie_up, treadling }

  chart = printed.chart(shaft_lines, pick_lines)
  width = max(12.round_up(cloth[0].size), setup.threading.size)
  height = 12.round_up(cloth.size)
  expect chart.shafts == shafts and chart.cloth == model.tiled(cloth, width, height)
  expect chart.plan.woven() == chart.cloth
  expect chart.plan == Plan {
    threading: setup.threading.repeat(width)[..width],
    tie_up,
    treadling: treadling.repeat(height)[..height],
  }
}

test "with a set-up, every command offers just the model's weaves, under their usual numbers"
    with scenarios {
  set_time_limit(120s)
  (repeat, treadles, threading, tie_up) = each(
    ("4x4", 2, "1232", ""),
    ("4x3", 4, "2792", ""),
    ("4x3", 10, "1234", "123/4/3/2/1/21/12/32/34/41"),
    ("3x4", 6, "123456123456456123", "41/1346/25/52/63"),
    ("5x2", 2, "12345678951234567895", ""),
  )
  loom = "-r {repeat} -s 9 -t {treadles} -f 3"
  options =
    "{loom} --threading {threading}{if tie_up.is_empty() { "" } else { " --tie-up {tie_up}" }}"
  setup = model.setup(threading, tie_up)
  with_tool(() => {
    var swatches = List<Swatch>()
    total = printed.number_in(output_of("count {loom}").trim())
    for number in 1..=total {
      usual = printed.grid_on(output_of("draw {number} {loom}"))
      find = "find {model.written(usual)} {options}"
      if setup.shown(usual, treadles) is some(cloth) {
        page = output_of("draw {number} {options}")
        expect page.starts_with("Weave {number} of {total}: ")
        expect_plan_for_setup(page, setup, cloth, treadles)
        expect output_of(find) == "{number}\n"
        swatches.push(Swatch { number, cloth: model.tiled(cloth, 10, 10) })
      } else {
        fits_untied = model.setup(threading, "").shown(usual, treadles) is not none
        work = if fits_untied { "retying" } else { "rethreading" }
        for command in ["draw {number} {options}", find] {
          expect_refusal(command, 1, "weave {number} can't be woven without {work}")
        }
      }
    }

    expect output_of("count {options}") == "{swatches.size}\n"
    expect printed.swatches(output_of("list {options}")) == swatches
  })
}

test "a hem adds both of its treadles after the others, the odd ends' first" with scenarios {
  with_tool(() => {
    expect output_of("draw 245 -r 4x4 -s 4 -t 6 -f 3 --hem") == "{pages.hem_both_added}\n"
  })
}

test "a hem uses treadles that the weave already has" with scenarios {
  with_tool(() => {
    expect output_of("draw 244 -r 4x4 -s 4 -t 6 -f 3 --hem") == "{pages.hem_both_found}\n"
  })
}

test "a hem adds just the treadle that's missing" with scenarios {
  with_tool(() => {
    expect output_of("draw 64 -r 4x4 -s 4 -t 6 -f 4 --hem") == "{pages.hem_one_added}\n"
  })
}

test "a hem's treadles lift no empty shaft" with scenarios {
  with_tool(() => {
    expect output_of("draw 247 -r 4x4 -s 8 -t 8 -f 3 --threading 1256 --hem")
      == "{pages.hem_empty_shafts}\n"
  })
}

test "a hem uses the first of two treadles tied alike" with scenarios {
  with_tool(() => {
    expect output_of(
      "draw 245 -r 4x4 -s 4 -t 8 -f 3 --threading 1234 --tie-up 24/12/23/34/41/31/13 --hem"
    ) == "{pages.hem_tied_alike}\n"
  })
}

test "draw says why a hem can't be woven" with scenarios {
  twill = "draw 245 -r 4x4 -s 4 -t 6 -f 3"
  with_tool(() => {
    for (command, why) in [
      (
        "draw 2 -r 3x3 -s 4 -t 6 -f 3",
        " on threading 123: shaft 1 carries both an odd and an even end, but another --threading may keep them apart",
      ),
      (
        "draw 4 {tweed_loom}",
        " with x..x/..xx/.xx./xx.. as it's drawn: together they need 6 treadles, and the limit is 4",
      ),
      (
        "{twill} --threading 1234 --tie-up 12/23/34/41",
        " without retying: it needs a treadle that lifts 1 3, and one that lifts 2 4",
      ),
      (
        "{twill} --threading 1234 --tie-up 12/23/34/41/13",
        " without retying: it needs a treadle that lifts 2 4",
      ),
    ] {
      expect_refusal("{command} --hem", 1, "the hem can't be woven{why}")
    }
  })
}

test "a hem that needs too many treadles says how many, and for which copy, even on a tie-up"
    with scenarios {
  twill = "x..x/..xx/.xx./xx.."
  with_tool(() => {
    for (number, treadles, tie_up, copy_drawn, needed) in [
      (245, 4, "--tie-up 12/23/34/41", twill, 6),
      (245, 5, "--tie-up 12/23/34/41/123", twill, 6),
      (41, 4, "", ".xxx/x.x./.x../x...", 5),
    ] {
      expect_refusal(
        "draw {number} -r 4x4 -s 4 -t {treadles} -f 3 --threading 1234 {tie_up} --hem",
        1,
        "the hem can't be woven with {copy_drawn} as it's drawn: together they need {needed} treadles, and the limit is {treadles}",
      )
    }
  })
}

test "a hem that needs retying says what to tie, in rising order and with no empty shaft"
    with scenarios {
  with_tool(() => {
    for (command, lifts) in [
      (
        "draw 3 -s 4 -t 6 -f 2 --threading 1234 --tie-up 12/23/34/41",
        "1 3, and one that lifts 2 4",
      ),
      ("draw 245 -s 4 -t 6 -f 3 --threading 1234 --tie-up 12/23/34/41/24", "1 3"),
      ("draw 247 -s 8 -t 4 -f 3 --threading 6512 --tie-up 56/12/61/125", "2 5"),
    ] {
      expect_refusal(
        "{command} -r 4x4 --hem",
        1,
        "the hem can't be woven without retying: it needs a treadle that lifts {lifts}",
      )
    }
  })
}

test "a hem that a threading rules out names that threading, whether or not it was given"
    with scenarios {
  with_tool(() => {
    for (command, threading, shaft) in [
      ("draw 247 -r 4x4 -s 4 -t 6 -f 3", "1122", 1),
      ("draw 2 -r 3x3 -s 4 -t 3 -f 2 --threading 432 --tie-up 2/3/4", "432", 2),
    ] {
      expect_refusal(
        "{command} --hem",
        1,
        "the hem can't be woven on threading {threading}: shaft {shaft} carries both an odd and an even end, but another --threading may keep them apart",
      )
    }
  })
}

test "draw makes its usual refusals before it looks for a hem" with scenarios {
  loom = "-r 4x4 -s 4 -t 6 -f 3 --hem"
  with_tool(() => {
    for (command, message) in [
      ("draw 249 --threading 123", "there's no weave 249: the numbers run from 1 to 248"),
      ("draw 245 --threading 1232", "weave 245 can't be woven without rethreading"),
      ("draw 245 --threading 123", "weave 245 can't be woven without rethreading"),
      ("draw 245 --threading 1234 --tie-up 12/34", "weave 245 can't be woven without retying"),
    ] {
      expect_refusal("{command} {loom}", 1, message)
    }
  })
}

test "only draw takes --hem, which has no value and may come anywhere" with scenarios {
  loom = "-r 4x4 -s 4 -t 6 -f 3"
  with_tool(() => {
    for command in ["count", "list", "find {samples.twill}", "find x./.x"] {
      for arguments in ["{command} {loom} --hem", "--hem {command} {loom}"] {
        expect_refusal(arguments, 2, "--hem is only for draw (see --help)")
      }
    }

    expect_refusal("draw 245 {loom} --hem=yes", 2, "--hem doesn't take a value (see --help)")
    for command in ["--hem draw 245", "draw --hem 245", "draw 245 --hem --hem"] {
      expect output_of("{command} {loom}") == "{pages.hem_both_added}\n"
    }
  })
}

fn plan_on(page: Str) -> Plan {
  printed.plan_in_words(page.split_text("\n\n").list()[4].lines())
}

// The page with a hem is the usual one, apart from the hem's treadles, and they make plain weave.
fn expect_hemmed_page(page: Str, usual: Str, expected: model.Hemmed) {
  (without_hem, some(_)) = page.cut_text("Hem treadling: ") else panic("the page has no hem")
  before = plan_on(usual)
  plan = plan_on(without_hem)
  expect plan == Plan { ..before, tie_up: expected.tie_up } and printed.hem_on(page) == expected.hem
  expect page.lines()[..2] == [
    usual.lines()[0],
    usual.lines()[1].replace(" {before.tie_up.size} treadles", " {plan.tie_up.size} treadles"),
  ]

  hem = Plan { ..plan, threading: plan.threading.repeat(3), treadling: printed.hem_on(page) }
  expect hem.woven() == model.tiled(model.parsed(samples.plain), hem.threading.size, 2)

  chart = chart_on(usual)
  expect chart_on(page) == Chart { ..chart, plan: Plan { ..chart.plan, tie_up: expected.tie_up } }
}

fn chart_on(page: Str) -> Chart {
  sections = page.split_text("\n\n").map(section => section.lines())
  printed.chart(sections[1], sections[2])
}

// `command` is a draw without --hem.
fn expect_the_models_hem(command: Str, treadles: Int) {
  usual = run_command(command)
  run = run_command("{command} --hem")
  if usual.exit_code != 0 {
    expect run == usual
    return
  }

  plan = plan_on(usual.stdout)
  cloth = printed.grid_on(usual.stdout)
  modeled = model.Setup { threading: plan.threading, tie_up: plan.tie_up }
  expected = modeled.hemmed(cloth, treadles, is_given: command.contains("--tie-up")) catch reason {
    // Each reason says what it holds for: this threading, this copy or this tie-up.
    why: Text = match reason {
      :shared_shaft(shaft) => "on threading {model.written_shafts(plan.threading)}: shaft {shaft} carries both an odd and an even end, but another --threading may keep them apart"
      :too_few_treadles(needed) => "with {model.written(cloth)} as it's drawn: together they need {needed} treadles, and the limit is {treadles}"
      :not_tied(missing) => {
        lifts = missing.map(tied => "that lifts {tied.map(shaft => "{shaft}").join(" ")}")
        "without retying: it needs a treadle {lifts.join(", and one ")}"
      }
    }

    expect run == CommandResult { exit_code: 1, stderr: "weaves: the hem can't be woven {why}\n" }
    return
  }

  expect run == CommandResult { stdout: run.stdout }
  expect_hemmed_page(run.stdout, usual.stdout, expected)
}

test "every weave gets the model's hem, or is refused for the model's reason" with scenarios {
  set_time_limit(120s)
  (limits, treadles, setup) = each(
    ("-r 4x4 -f 2", 4, ""),
    ("-r 4x3 -f 3", 3, ""),
    ("-r 4x3 -f 3", 4, ""),
    ("-r 4x3 -f 3", 5, ""),
    ("-r 3x4 -f 3", 6, ""),
    ("-r 2x5 -f 4", 2, ""),
    ("-r 4x3 -f 3", 4, "--threading 2792"),
    ("-r 3x4 -f 3", 6, "--threading 123456"),
    ("-r 3x4 -f 3", 6, "--threading 123456123"),
    ("-r 4x3 -f 3", 10, "--threading 1234 --tie-up 12/23/34/41/13/2/4"),
    ("-r 4x3 -f 3", 10, "--threading 1234 --tie-up 123/4/31/2/1/13/12/32/34/42"),
  )
  loom = "{limits} -s 9 -t {treadles}"
  with_tool(() => {
    for number in 1..=printed.number_in(output_of("count {loom}").trim()) {
      expect_the_models_hem("draw {number} {loom} {setup}", treadles)
    }
  })
}

// Each tie-up has the weave's own treadles, and may have one more: a hem's, an unused one, or one
// that's tied like another. The loom has from none to two to spare.
test "on a tie-up made for it, every weave gets the model's hem or the model's reason"
    with scenarios {
  set_time_limit(120s)
  (repeat, threading, others) = each(
    ("4x3", "1234", ["", "/31", "/24", "/1234", "/12"]),
    ("4x2", "65127512", ["", "/761", "/52", "/16", "/5"]),
    ("3x3", "123456", ["", "/135", "/246", "/1", "/14"]),
  )
  spare = each(0..=2)
  limits = "-r {repeat} -s 9 -f 3"
  with_tool(() => {
    for swatch in printed.swatches(output_of("list {limits} -t 3 --threading {threading}")) {
      page = output_of("draw {swatch.number} {limits} -t 3 --threading {threading}")
      own = model.written_tie_up(plan_on(page).tie_up)
      for other in others {
        treadles = 1 + "{own}{other}".count("/") + spare
        loom = "{limits} -t {treadles} --threading {threading} --tie-up {own}{other}"
        number = output_of("find {model.written(printed.grid_on(page))} {loom}")
        expect_the_models_hem("draw {number.trim()} {loom}", treadles)
      }
    }
  })
}
