// These tests run the real main on a simulated machine.
import server/scenarios { CommandResult, run_command }
import ./commands/pages
import ./model
import ./printed { Swatch }
import ./samples

pub const tweed_loom = "-r 4x4 -s 4 -t 4 -f 2"

pub fn with_tool(scene: fn()) { scenarios.run(main, autostart: false, scene) }

test "count prints the number of weaves, even if there are none" with scenarios {
  with_tool(() => {
    expect run_command("count -r 2x2 -s 2 -t 2 -f 1") == CommandResult { stdout: "1\n" }
    expect run_command("count -r 3x3 -s 2 -t 2 -f 1") == CommandResult { stdout: "0\n" }
  })
}

pub fn expect_refusal(arguments: Str, exit_code: Int, message: Str) {
  expect run_command(arguments) == CommandResult { exit_code, stderr: "weaves: {message}\n" }
}

test "a limit that is missing or out of range is refused" with scenarios {
  with_tool(() => {
    expect_refusal("count -r 4x4 -s 4 -t 4", 2, "--float is needed (see --help)")
    expect_refusal("count -r 4x4 -s 0 -t 4 -f 2", 2, "--shafts must be at least 1 (see --help)")
    expect_refusal("count -r 4x4 -s 4 -t 0 -f 2", 2, "--treadles must be at least 1 (see --help)")
    expect_refusal("count -r 4x4 -s 4 -t 4 -f 0", 2, "--float must be at least 1 (see --help)")
    expect_refusal(
      "count -r 6x4 -s 4 -t 4 -f 2",
      2,
      "--repeat must be ENDSxPICKS, each from 1 to 5, such as 4x4 (see --help)",
    )
  })
}

test "each limit is read from its own option, short or long" with scenarios {
  with_tool(() => {
    expected = CommandResult { stdout: "{model.count(4, 3, shafts: 4, treadles: 3, float: 2)}\n" }
    expect run_command("count -r 4x3 -s 4 -t 3 -f 2") == expected
    expect run_command("count --float 2 --treadles 3 --shafts 4 --repeat 4x3") == expected
  })
}

test "the help says which option is which limit" with scenarios {
  with_tool(() => {
    run = run_command("--help")
    expect run.exit_code == 0
    for (option, meaning) in [
      ("-r, --repeat", "ends by picks"),
      ("-s, --shafts", "distinct columns"),
      ("-t, --treadles", "distinct rows"),
      ("-f, --float", "unbound"),
      ("--threading", "each end's shaft"),
      ("--tie-up", "each treadle lifts"),
      ("--hem", "plain-weave hem"),
    ] {
      expect run.stdout.lines().any(line => line.contains(option) and line.contains(meaning))
    }
  })
}

test "a loom may be larger than the repeat needs" with scenarios {
  with_tool(() => {
    expect run_command("count -r 4x4 -s 24 -t {Int.max_value()} -f 2")
      == run_command("count {tweed_loom}")
  })
}

test "draw prints a weave with its plan" with scenarios {
  with_tool(() => {
    expect run_command("draw 4 {tweed_loom}") == CommandResult { stdout: "{pages.twill}\n" }
  })
}

test "draw refuses a number that no weave has" with scenarios {
  with_tool(() => {
    for number in [-1, 0, 8] {
      expect_refusal(
        "draw {number} {tweed_loom}",
        1,
        "there's no weave {number}: the numbers run from 1 to 7",
      )
    }

    expect_refusal(
      "draw 1 -r 1x1 -s 4 -t 4 -f 2",
      1,
      "there's no weave 1: none is within these limits",
    )
  })
}

test "find gives shifted and turned copies of a twill its number" with scenarios {
  with_tool(() => {
    for grid in ["x..x/..xx/.xx./xx..", "..xx/.xx./xx../x..x", "xx../.xx./..xx/x..x"] {
      expect run_command("find {grid} {tweed_loom}") == CommandResult { stdout: "4\n" }
    }
  })
}

test "find takes an oblong grid either way round" with scenarios {
  with_tool(() => {
    upright = run_command("find xx../..xx/x.x. -r 4x3 -s 4 -t 3 -f 3")
    expect upright.exit_code == 0
    expect run_command("find .x./xx./..x/x.x -r 4x3 -s 4 -t 3 -f 3") == upright
    expect_refusal(
      "find x./.x/.. -r 3x2 -s 4 -t 4 -f 3",
      1,
      "it falls apart: row 3 can lift free of the rest",
    )
  })
}

test "find says why a grid has no number" with scenarios {
  with_tool(() => {
    expect_refusal("find x./.x {tweed_loom}", 1, "the grid is 2x2, but the repeat is 4x4")
    expect_refusal(
      "find x.../xxx./..x./x.xx {tweed_loom}",
      1,
      "it falls apart: column 1, column 3, row 1, row 3 can lift free of the rest",
    )
    expect_refusal(
      "find x.../.x../..x./...x {tweed_loom}",
      1,
      "it has a float of 3, and the limit is 2",
    )
    expect_refusal(
      "find xx./.xx/x.x -r 3x3 -s 2 -t 6 -f 2",
      1,
      "as a 3x3 repeat, it needs 3 shafts and 3 treadles",
    )
  })
}

test "find gives the shafts and treadles for the repeat, whichever way a grid is typed"
    with scenarios {
  with_tool(() => {
    expect_refusal(
      "find {each("xx../..xx/x.x.", ".x./xx./..x/x.x")} -r 4x3 -s 3 -t 4 -f 3",
      1,
      "as a 4x3 repeat, it needs 4 shafts and 3 treadles",
    )
  })
}

test "find refuses what isn't a grid" with scenarios {
  with_tool(() => {
    expect_refusal(
      "find xo/ox {tweed_loom}",
      2,
      "GRID must be up to 5 rows of equal length, each up to 5 of x and ., such as xx./.xx/x.x (see --help)",
    )
  })
}

test "list shows every weave, or says that there are none" with scenarios {
  with_tool(() => {
    expect run_command("list {tweed_loom}").stdout.count("Weave ") == 7
    expect run_command("list -r 3x3 -s 4 -t 4 -f 1")
      == CommandResult { stdout: "No weave is within these limits.\n" }
  })
}

pub fn output_of(arguments: Str) -> Text {
  run = run_command(arguments)
  expect run == CommandResult { stdout: run.stdout }
  run.stdout
}

test "count, list, draw and find agree on every number" with scenarios {
  set_time_limit(120s)

  // The second loom has to turn some weaves, and the last two tell shafts from treadles.
  (ends, picks, shafts, treadles, float) =
    each((4, 4, 4, 4, 2), (4, 4, 3, 4, 3), (4, 3, 4, 3, 3), (3, 4, 3, 4, 3), (4, 3, 3, 4, 3))
  loom = "-r {ends}x{picks} -s {shafts} -t {treadles} -f {float}"
  with_tool(() => {
    swatches = printed.swatches(output_of("list {loom}"))
    expect swatches.size == model.count(ends, picks, shafts, treadles, float)
    expect output_of("count {loom}") == "{swatches.size}\n"
    for number in 1..=swatches.size {
      page = output_of("draw {number} {loom}")
      cloth = printed.grid_on(page)
      expect page.starts_with("Weave {number} of {swatches.size}: ")
      expect (cloth[0].size, cloth.size) == (ends, picks)
      expect model.is_allowed(cloth, shafts, treadles, float)
      expect swatches[number - 1] == Swatch { number, cloth: model.tiled(cloth, 10, 10) }
      expect output_of("find {model.written(cloth)} {loom}") == "{number}\n"
    }
  })
}

test "every command refuses a set-up that's badly written or that the loom can't have"
    with scenarios {
  command = each("count", "list", "draw 99", "find x./.x")
  bad_threading = "--threading must be 1 to 24 digits, each from 1 to 9, such as 123432"
  bad_tie_up =
    "--tie-up must be 1 to 10 treadles, each of different digits from 1 to 9, such as 12/23/34/41"
  with_tool(() => {
    for (setup, message) in [
      ("--threading 1204", bad_threading),
      ("--threading=", bad_threading),
      ("--threading 1234 --tie-up 12/33", bad_tie_up),
      ("--threading 1234 --tie-up=", bad_tie_up),
      ("--threading 12345", "--threading has a shaft above --shafts"),
      ("--threading 1234 --tie-up 12/35", "--tie-up has a shaft above --shafts"),
      ("--threading 1234 --tie-up 1/2/3/4/12/13/14", "--tie-up has more treadles than --treadles"),
      ("--tie-up 12/34", "--tie-up needs --threading"),
      ("--threading 124 --tie-up 12/34", "--tie-up lifts a shaft that --threading leaves empty"),
      ("--threading 123 --tie-up 12/34", "--tie-up lifts a shaft that --threading leaves empty"),
    ] {
      expect_refusal("{command} -r 4x4 -s 4 -t 6 -f 2 {setup}", 2, "{message} (see --help)")
    }
  })
}

test "only draw takes --hem, which has no value and may come anywhere" with scenarios {
  loom = "-r 4x4 -s 4 -t 6 -f 3"
  with_tool(() => {
    for command in ["count", "list", "find {samples.twill}", "find x./.x"] {
      for arguments in ["{command} {loom} --hem", "--hem {command} {loom}"] {
        expect_refusal(arguments, 2, "--hem is only for draw (see --help)")
      }
    }

    expect_refusal("draw 245 {loom} --hem=yes", 2, "--hem doesn't take a value (see --help)")
    for command in ["--hem draw 245", "draw --hem 245", "draw 245 --hem --hem"] {
      expect output_of("{command} {loom}") == "{pages.hem_both_added}\n"
    }
  })
}
