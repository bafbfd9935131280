// Runs the real main on a simulated machine, and tests how it reads the command line. The tests of
// what it answers are in commands/, and share these helpers.
import server/scenarios { CommandResult, run_command }
import ./commands/pages
import ./model
import ./samples

pub const tweed_loom = "-r 4x4 -s 4 -t 4 -f 2"

pub fn with_tool(scene: fn()) { scenarios.run(main, autostart: false, scene) }

pub fn output_of(arguments: Str) -> Text {
  run = run_command(arguments)
  expect run == CommandResult { stdout: run.stdout }
  run.stdout
}

pub fn expect_refusal(arguments: Str, exit_code: Int, message: Str) {
  expect run_command(arguments) == CommandResult { exit_code, stderr: "weaves: {message}\n" }
}

test "the help says which option is which limit" with scenarios {
  with_tool(() => {
    run = run_command("--help")
    expect run.exit_code == 0
    for (option, meaning) in [
      ("-r, --repeat", "ends by picks"),
      ("-s, --shafts", "distinct columns"),
      ("-t, --treadles", "distinct rows"),
      ("-f, --float", "unbound"),
      ("--threading", "each end's shaft"),
      ("--tie-up", "each treadle lifts"),
      ("--hem", "plain-weave hem"),
    ] {
      expect run.stdout.lines().any(line => line.contains(option) and line.contains(meaning))
    }
  })
}

test "each limit is read from its own option, short or long" with scenarios {
  with_tool(() => {
    expected = CommandResult { stdout: "{model.count(4, 3, shafts: 4, treadles: 3, float: 2)}\n" }
    expect run_command("count -r 4x3 -s 4 -t 3 -f 2") == expected
    expect run_command("count --float 2 --treadles 3 --shafts 4 --repeat 4x3") == expected
  })
}

test "a limit that is missing or out of range is refused" with scenarios {
  with_tool(() => {
    expect_refusal("count -r 4x4 -s 4 -t 4", 2, "--float is needed (see --help)")
    expect_refusal("count -r 4x4 -s 0 -t 4 -f 2", 2, "--shafts must be at least 1 (see --help)")
    expect_refusal("count -r 4x4 -s 4 -t 0 -f 2", 2, "--treadles must be at least 1 (see --help)")
    expect_refusal("count -r 4x4 -s 4 -t 4 -f 0", 2, "--float must be at least 1 (see --help)")
    expect_refusal(
      "count -r 6x4 -s 4 -t 4 -f 2",
      2,
      "--repeat must be ENDSxPICKS, each from 1 to 5, such as 4x4 (see --help)",
    )
  })
}

test "find refuses what isn't a grid" with scenarios {
  with_tool(() => {
    expect_refusal(
      "find xo/ox {tweed_loom}",
      2,
      "GRID must be up to 5 rows of equal length, each up to 5 of x and ., such as xx./.xx/x.x (see --help)",
    )
  })
}

test "every command refuses a set-up that's badly written or that the loom can't have"
    with scenarios {
  command = each("count", "list", "draw 99", "find x./.x")
  bad_threading = "--threading must be 1 to 24 digits, each from 1 to 9, such as 123432"
  bad_tie_up =
    "--tie-up must be 1 to 10 treadles, each of different digits from 1 to 9, such as 12/23/34/41"
  with_tool(() => {
    for (setup, message) in [
      ("--threading 1204", bad_threading),
      ("--threading=", bad_threading),
      ("--threading 1234 --tie-up 12/33", bad_tie_up),
      ("--threading 1234 --tie-up=", bad_tie_up),
      ("--threading 12345", "--threading has a shaft above --shafts"),
      ("--threading 1234 --tie-up 12/35", "--tie-up has a shaft above --shafts"),
      ("--threading 1234 --tie-up 1/2/3/4/12/13/14", "--tie-up has more treadles than --treadles"),
      ("--tie-up 12/34", "--tie-up needs --threading"),
      ("--threading 124 --tie-up 12/34", "--tie-up lifts a shaft that --threading leaves empty"),
      ("--threading 123 --tie-up 12/34", "--tie-up lifts a shaft that --threading leaves empty"),
    ] {
      expect_refusal("{command} -r 4x4 -s 4 -t 6 -f 2 {setup}", 2, "{message} (see --help)")
    }
  })
}

test "only draw takes --hem, which has no value and may come anywhere" with scenarios {
  loom = "-r 4x4 -s 4 -t 6 -f 3"
  with_tool(() => {
    for command in ["count", "list", "find {samples.twill}", "find x./.x"] {
      for arguments in ["{command} {loom} --hem", "--hem {command} {loom}"] {
        expect_refusal(arguments, 2, "--hem is only for draw (see --help)")
      }
    }

    expect_refusal("draw 245 {loom} --hem=yes", 2, "--hem doesn't take a value (see --help)")
    for command in ["--hem draw 245", "draw --hem 245", "draw 245 --hem --hem"] {
      expect output_of("{command} {loom}") == "{pages.hem_both_added}\n"
    }
  })
}
