// These tests run the real main on a simulated machine.
import server/scenarios { CommandResult, run_command }

const tweed_loom = "-r 4x4 -s 4 -t 4 -f 2"

fn with_tool(scene: fn()) { scenarios.run(main, autostart: false, scene) }

test "count prints the number of weaves, even if there are none" with scenarios {
  with_tool(() => {
    expect run_command("count -r 2x2 -s 2 -t 2 -f 1") == CommandResult { stdout: "1\n" }
    expect run_command("count -r 3x3 -s 2 -t 2 -f 1") == CommandResult { stdout: "0\n" }
  })
}

fn expect_refusal(arguments: Str, exit_code: Int, message: Str) {
  expect run_command(arguments) == CommandResult { exit_code, stderr: "weaves: {message}\n" }
}

test "a limit that is missing or out of range is refused" with scenarios {
  with_tool(() => {
    expect_refusal("count -r 4x4 -s 4 -t 4", 2, "--float is needed (see --help)")
    expect_refusal("count -r 4x4 -s 0 -t 4 -f 2", 2, "--shafts must be at least 1 (see --help)")
    expect_refusal(
      "count -r 6x4 -s 4 -t 4 -f 2",
      2,
      "--repeat must be ENDSxPICKS, each from 1 to 5, such as 4x4 (see --help)",
    )
  })
}

test "a loom may be larger than the repeat needs" with scenarios {
  with_tool(() => {
    expect run_command("count -r 4x4 -s 24 -t {Int.max_value()} -f 2")
      == run_command("count {tweed_loom}")
  })
}

const twill_page = """
  Weave 4 of 7: x..x/..xx/.xx./xx..
  4 shafts, 4 treadles, longest float 2

  . . . 4 . . . 4 . . . 4   o o . .
  . . 3 . . . 3 . . . 3 .   . o o .
  . 2 . . . 2 . . . 2 . .   . . o o
  1 . . . 1 . . . 1 . . .   o . . o

  ██░░░░████░░░░████░░░░██  1 . . .
  ░░░░████░░░░████░░░░████  . 2 . .
  ░░████░░░░████░░░░████░░  . . 3 .
  ████░░░░████░░░░████░░░░  . . . 4
  ██░░░░████░░░░████░░░░██  1 . . .
  ░░░░████░░░░████░░░░████  . 2 . .
  ░░████░░░░████░░░░████░░  . . 3 .
  ████░░░░████░░░░████░░░░  . . . 4
  ██░░░░████░░░░████░░░░██  1 . . .
  ░░░░████░░░░████░░░░████  . 2 . .
  ░░████░░░░████░░░░████░░  . . 3 .
  ████░░░░████░░░░████░░░░  . . . 4

  ██ warp on top   ░░ weft on top   o shaft lifted

  Threading, left to right: 1 2 3 4
  Treadle 1 lifts: 1 4
  Treadle 2 lifts: 3 4
  Treadle 3 lifts: 2 3
  Treadle 4 lifts: 1 2
  Treadling, bottom to top: 4 3 2 1
  """

test "draw prints a weave with its plan" with scenarios {
  with_tool(() => {
    expect run_command("draw 4 {tweed_loom}") == CommandResult { stdout: "{twill_page}\n" }
  })
}

test "draw refuses a number that no weave has" with scenarios {
  with_tool(() => {
    for number in [-1, 0, 8] {
      expect_refusal(
        "draw {number} {tweed_loom}",
        1,
        "there's no weave {number}: the numbers run from 1 to 7",
      )
    }

    expect_refusal(
      "draw 1 -r 1x1 -s 4 -t 4 -f 2",
      1,
      "there's no weave 1: none is within these limits",
    )
  })
}
