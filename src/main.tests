// These tests run the real main on a simulated machine.
import server/scenarios { CommandResult, run_command }

const tweed_loom = "-r 4x4 -s 4 -t 4 -f 2"

fn with_tool(scene: fn()) { scenarios.run(main, autostart: false, scene) }

test "count prints the number of weaves, even if there are none" with scenarios {
  with_tool(() => {
    expect run_command("count -r 2x2 -s 2 -t 2 -f 1") == CommandResult { stdout: "1\n" }
    expect run_command("count -r 3x3 -s 2 -t 2 -f 1") == CommandResult { stdout: "0\n" }
  })
}

fn expect_refusal(arguments: Str, exit_code: Int, message: Str) {
  expect run_command(arguments) == CommandResult { exit_code, stderr: "weaves: {message}\n" }
}

test "a limit that is missing or out of range is refused" with scenarios {
  with_tool(() => {
    expect_refusal("count -r 4x4 -s 4 -t 4", 2, "--float is needed (see --help)")
    expect_refusal("count -r 4x4 -s 0 -t 4 -f 2", 2, "--shafts must be at least 1 (see --help)")
    expect_refusal(
      "count -r 6x4 -s 4 -t 4 -f 2",
      2,
      "--repeat must be ENDSxPICKS, each from 1 to 5, such as 4x4 (see --help)",
    )
  })
}

test "a loom may be larger than the repeat needs" with scenarios {
  with_tool(() => {
    expect run_command("count -r 4x4 -s 24 -t {Int.max_value()} -f 2")
      == run_command("count {tweed_loom}")
  })
}
