// The commands with --hem: its treadles, each reason for refusing it, and then the model's hems.
import server/scenarios { CommandResult, run_command }
import ../main { expect_refusal, output_of, with_tool }
import ../model
import ../printed { Chart, Page, Plan }
import ../samples
import ./pages

// The page with a hem is the usual one, apart from the hem's treadles, and they make plain weave.
fn expect_hemmed_page(page: Page, usual: Page, expected: model.Hemmed) {
  tie_up = expected.tie_up
  expect usual.hem is none and page.hem == expected.hem
  expect page.plan == Plan { ..usual.plan, tie_up }
  expect page.chart == Chart { ..usual.chart, plan: Plan { ..usual.chart.plan, tie_up } }
  expect page.heading == [
    usual.heading[0],
    usual.heading[1].replace(" {usual.plan.tie_up.size} treadles", " {tie_up.size} treadles"),
  ]

  hem = Plan { ..page.plan, threading: page.plan.threading.repeat(3), treadling: expected.hem }
  expect hem.woven() == model.tiled(model.parsed(samples.plain), hem.threading.size, 2)
}

// `command` is a draw without --hem.
fn expect_the_models_hem(command: Str, treadles: Int) {
  usual = run_command(command)
  run = run_command("{command} --hem")
  if usual.exit_code != 0 {
    expect run == usual
    return
  }

  unhemmed = printed.page(usual.stdout)
  plan = unhemmed.plan
  cloth = unhemmed.grid
  modeled = model.Setup { threading: plan.threading, tie_up: plan.tie_up }
  expected = modeled.hemmed(cloth, treadles, is_given: command.contains("--tie-up")) catch reason {
    // Each reason says what it holds for: this threading, this copy or this tie-up.
    why: Text = match reason {
      :shared_shaft(shaft) => "on threading {model.written_shafts(plan.threading)}: shaft {shaft} carries both an odd and an even end, but another --threading may keep them apart"
      :too_few_treadles(needed) => "with {model.written(cloth)} as it's drawn: together they need {needed} treadles, and the limit is {treadles}"
      :not_tied(missing) => {
        lifts = missing.map(tied => "that lifts {tied.map(shaft => "{shaft}").join(" ")}")
        "without retying: it needs a treadle {lifts.join(", and one ")}"
      }
    }

    expect run == CommandResult { exit_code: 1, stderr: "weaves: the hem can't be woven {why}\n" }
    return
  }

  expect run == CommandResult { stdout: run.stdout }
  expect_hemmed_page(printed.page(run.stdout), unhemmed, expected)
}

test "a hem adds both of its treadles after the others, the odd ends' first" with scenarios {
  with_tool(() => {
    expect output_of("draw 245 -r 4x4 -s 4 -t 6 -f 3 --hem") == "{pages.hem_both_added}\n"
  })
}

test "a hem uses treadles that the weave already has" with scenarios {
  with_tool(() => {
    expect output_of("draw 244 -r 4x4 -s 4 -t 6 -f 3 --hem") == "{pages.hem_both_found}\n"
  })
}

test "a hem adds just the treadle that's missing" with scenarios {
  with_tool(() => {
    expect output_of("draw 64 -r 4x4 -s 4 -t 6 -f 4 --hem") == "{pages.hem_one_added}\n"
  })
}

test "a hem's treadles lift no empty shaft" with scenarios {
  with_tool(() => {
    expect output_of("draw 247 -r 4x4 -s 8 -t 8 -f 3 --threading 1256 --hem")
      == "{pages.hem_empty_shafts}\n"
  })
}

test "a hem uses the first of two treadles tied alike" with scenarios {
  with_tool(() => {
    expect output_of(
      "draw 245 -r 4x4 -s 4 -t 8 -f 3 --threading 1234 --tie-up 24/12/23/34/41/31/13 --hem"
    ) == "{pages.hem_tied_alike}\n"
  })
}

test "a hem uses a full tie-up's own treadles, whichever comes first" with scenarios {
  setup = "--threading 1234 --tie-up 1/2/3/4/24/13/12/23/34/41"
  with_tool(() => {
    expect output_of("draw 4 -r 4x4 -s 4 -t 10 -f 2 {setup} --hem") == "{pages.hem_ten_treadles}\n"
  })
}

test "draw makes its usual refusals before it looks for a hem" with scenarios {
  loom = "-r 4x4 -s 4 -t 6 -f 3 --hem"
  with_tool(() => {
    for (command, message) in [
      ("draw 249 --threading 123", "there's no weave 249: the numbers run from 1 to 248"),
      ("draw 245 --threading 1232", "weave 245 can't be woven without rethreading"),
      ("draw 245 --threading 123", "weave 245 can't be woven without rethreading"),
      ("draw 245 --threading 1234 --tie-up 12/34", "weave 245 can't be woven without retying"),
    ] {
      expect_refusal("{command} {loom}", 1, message)
    }
  })
}

test "a hem that a threading rules out names that threading, whether or not it was given"
    with scenarios {
  with_tool(() => {
    for (command, threading, shaft) in [
      ("draw 2 -r 3x3 -s 4 -t 6 -f 3", "123", 1),
      ("draw 247 -r 4x4 -s 4 -t 6 -f 3", "1122", 1),
      ("draw 2 -r 3x3 -s 4 -t 3 -f 2 --threading 432 --tie-up 2/3/4", "432", 2),
    ] {
      expect_refusal(
        "{command} --hem",
        1,
        "the hem can't be woven on threading {threading}: shaft {shaft} carries both an odd and an even end, but another --threading may keep them apart",
      )
    }
  })
}

test "a hem that needs too many treadles says how many, and for which copy, even on a tie-up"
    with scenarios {
  twill = "x..x/..xx/.xx./xx.."
  with_tool(() => {
    for (command, treadles, copy_drawn, needed) in [
      ("draw 4 -f 2", 4, twill, 6),
      ("draw 41 -f 3 --threading 1234", 4, ".xxx/x.x./.x../x...", 5),
      ("draw 245 -f 3 --threading 1234 --tie-up 12/23/34/41", 4, twill, 6),
      ("draw 245 -f 3 --threading 1234 --tie-up 12/23/34/41/123", 5, twill, 6),
    ] {
      expect_refusal(
        "{command} -r 4x4 -s 4 -t {treadles} --hem",
        1,
        "the hem can't be woven with {copy_drawn} as it's drawn: together they need {needed} treadles, and the limit is {treadles}",
      )
    }
  })
}

test "a hem that needs retying says what to tie, in rising order and with no empty shaft"
    with scenarios {
  both = "1 3, and one that lifts 2 4"
  with_tool(() => {
    for (command, lifts) in [
      ("draw 3 -s 4 -t 6 -f 2 --threading 1234 --tie-up 12/23/34/41", both),
      ("draw 245 -s 4 -t 6 -f 3 --threading 1234 --tie-up 12/23/34/41", both),
      ("draw 245 -s 4 -t 6 -f 3 --threading 1234 --tie-up 12/23/34/41/13", "2 4"),
      ("draw 245 -s 4 -t 6 -f 3 --threading 1234 --tie-up 12/23/34/41/24", "1 3"),
      ("draw 247 -s 8 -t 4 -f 3 --threading 6512 --tie-up 56/12/61/125", "2 5"),
    ] {
      expect_refusal(
        "{command} -r 4x4 --hem",
        1,
        "the hem can't be woven without retying: it needs a treadle that lifts {lifts}",
      )
    }
  })
}

test "every weave gets the model's hem, or is refused for the model's reason" with scenarios {
  set_time_limit(120s)
  (limits, treadles, setup) = each(
    ("-r 4x4 -f 2", 4, ""),
    ("-r 4x3 -f 3", 3, ""),
    ("-r 4x3 -f 3", 4, ""),
    ("-r 4x3 -f 3", 5, ""),
    ("-r 3x4 -f 3", 6, ""),
    ("-r 2x5 -f 4", 2, ""),
    ("-r 4x3 -f 3", 4, "--threading 2792"),
    ("-r 3x4 -f 3", 6, "--threading 123456"),
    ("-r 3x4 -f 3", 6, "--threading 123456123"),
    ("-r 4x3 -f 3", 10, "--threading 1234 --tie-up 12/23/34/41/13/2/4"),
    ("-r 4x3 -f 3", 10, "--threading 1234 --tie-up 123/4/31/2/1/13/12/32/34/42"),
  )
  loom = "{limits} -s 9 -t {treadles}"
  with_tool(() => {
    for number in 1..=printed.number_in(output_of("count {loom}").trim()) {
      expect_the_models_hem("draw {number} {loom} {setup}", treadles)
    }
  })
}

// Each tie-up has the weave's own treadles, and may have one more: a hem's, an unused one, or one
// that's tied like another. The loom has from none to two to spare.
test "on a tie-up made for it, every weave gets the model's hem or the model's reason"
    with scenarios {
  set_time_limit(120s)
  (repeat, threading, others) = each(
    ("4x3", "1234", ["", "/31", "/24", "/1234", "/12"]),
    ("4x2", "65127512", ["", "/761", "/52", "/16", "/5"]),
    ("3x3", "123456", ["", "/135", "/246", "/1", "/14"]),
  )
  spare = each(0..=2)
  limits = "-r {repeat} -s 9 -f 3"
  with_tool(() => {
    for swatch in printed.swatches(output_of("list {limits} -t 3 --threading {threading}")) {
      page = printed.page(output_of("draw {swatch.number} {limits} -t 3 --threading {threading}"))
      own = model.written_tie_up(page.plan.tie_up)
      for other in others {
        treadles = 1 + "{own}{other}".count("/") + spare
        loom = "{limits} -t {treadles} --threading {threading} --tie-up {own}{other}"
        number = output_of("find {model.written(page.grid)} {loom}")
        expect_the_models_hem("draw {number.trim()} {loom}", treadles)
      }
    }
  })
}
