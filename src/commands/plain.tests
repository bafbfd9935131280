// The commands with no set-up and no hem: count, list, draw and find, and then all four together.
import server/scenarios { CommandResult, run_command }
import ../main { expect_refusal, output_of, tweed_loom, with_tool }
import ../model
import ../printed { Swatch }
import ./pages

test "count prints the number of weaves, even if there are none" with scenarios {
  with_tool(() => {
    expect run_command("count -r 2x2 -s 2 -t 2 -f 1") == CommandResult { stdout: "1\n" }
    expect run_command("count -r 3x3 -s 2 -t 2 -f 1") == CommandResult { stdout: "0\n" }
    expect run_command("count -r 5x4 -s 4 -t 3 -f 3") == CommandResult { stdout: "120\n" }
  })
}

test "a loom may be larger than the repeat needs" with scenarios {
  with_tool(() => {
    expect run_command("count -r 4x4 -s 24 -t {Int.max_value()} -f 2")
      == run_command("count {tweed_loom}")
  })
}

test "list shows every weave, or says that there are none" with scenarios {
  with_tool(() => {
    expect output_of("list {tweed_loom}") == "{pages.tweed_gallery}\n"
    expect run_command("list -r 3x3 -s 4 -t 4 -f 1")
      == CommandResult { stdout: "No weave is within these limits.\n" }
  })
}

test "draw prints a weave with its plan" with scenarios {
  with_tool(() => {
    expect run_command("draw 4 {tweed_loom}") == CommandResult { stdout: "{pages.twill}\n" }
  })
}

test "draw turns a square weave that only fits the loom sideways" with scenarios {
  with_tool(() => {
    expect output_of("draw 11 -r 4x4 -s 3 -t 4 -f 3") == "{pages.turned_to_fit}\n"
  })
}

test "draw refuses a number that no weave has" with scenarios {
  with_tool(() => {
    for number in [-1, 0, 8] {
      expect_refusal(
        "draw {number} {tweed_loom}",
        1,
        "there's no weave {number}: the numbers run from 1 to 7",
      )
    }

    expect_refusal(
      "draw 1 -r 1x1 -s 4 -t 4 -f 2",
      1,
      "there's no weave 1: none is within these limits",
    )
  })
}

test "find gives shifted and turned copies of a twill its number" with scenarios {
  with_tool(() => {
    for grid in ["x..x/..xx/.xx./xx..", "..xx/.xx./xx../x..x", "xx../.xx./..xx/x..x"] {
      expect run_command("find {grid} {tweed_loom}") == CommandResult { stdout: "4\n" }
    }
  })
}

test "find takes an oblong grid either way round" with scenarios {
  with_tool(() => {
    upright = run_command("find xx../..xx/x.x. -r 4x3 -s 4 -t 3 -f 3")
    expect upright == CommandResult { stdout: "24\n" }
    expect run_command("find .x./xx./..x/x.x -r 4x3 -s 4 -t 3 -f 3") == upright
    expect_refusal(
      "find x./.x/.. -r 3x2 -s 4 -t 4 -f 3",
      1,
      "it falls apart: row 3 can lift free of the rest",
    )
  })
}

test "find says why a grid has no number" with scenarios {
  with_tool(() => {
    expect_refusal("find x./.x {tweed_loom}", 1, "the grid is 2x2, but the repeat is 4x4")
    for float in [2, 3] {
      expect_refusal(
        "find x.../xxx./..x./x.xx -r 4x4 -s 4 -t 4 -f {float}",
        1,
        "it falls apart: column 1, column 3, row 1, row 3 can lift free of the rest",
      )
    }

    for grid in ["x.../.x../..x./...x", "xx.x/.xx./..xx/x..x"] {
      expect_refusal("find {grid} {tweed_loom}", 1, "it has a float of 3, and the limit is 2")
    }

    expect_refusal(
      "find xx./.xx/x.x -r 3x3 -s 2 -t 6 -f 2",
      1,
      "as a 3x3 repeat, it needs 3 shafts and 3 treadles",
    )
  })
}

test "find gives the shafts and treadles for the repeat, whichever way a grid is typed"
    with scenarios {
  with_tool(() => {
    expect_refusal(
      "find {each("xx../..xx/x.x.", ".x./xx./..x/x.x")} -r 4x3 -s 3 -t 4 -f 3",
      1,
      "as a 4x3 repeat, it needs 4 shafts and 3 treadles",
    )
  })
}

test "count, list, draw and find agree on every number" with scenarios {
  set_time_limit(120s)

  // The second loom has to turn some weaves, and the last two tell shafts from treadles.
  (ends, picks, shafts, treadles, float) =
    each((4, 4, 4, 4, 2), (4, 4, 3, 4, 3), (4, 3, 4, 3, 3), (3, 4, 3, 4, 3), (4, 3, 3, 4, 3))
  loom = "-r {ends}x{picks} -s {shafts} -t {treadles} -f {float}"
  with_tool(() => {
    swatches = printed.swatches(output_of("list {loom}"))
    expect swatches.size == model.count(ends, picks, shafts, treadles, float)
    expect output_of("count {loom}") == "{swatches.size}\n"
    for number in 1..=swatches.size {
      page = printed.page(output_of("draw {number} {loom}"))
      cloth = page.grid
      expect page.heading[0].starts_with("Weave {number} of {swatches.size}: ")
      expect (cloth[0].size, cloth.size) == (ends, picks)
      expect model.is_allowed(cloth, shafts, treadles, float)
      expect swatches[number - 1] == Swatch { number, cloth: model.tiled(cloth, 10, 10) }
      expect output_of("find {model.written(cloth)} {loom}") == "{number}\n"
    }
  })
}
