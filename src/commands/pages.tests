// What some commands print, in full but for the last newline.

pub const tweed_gallery = """
  Weave 1                 Weave 2                 Weave 3
  ░░░░████░░░░████░░░░    ░░░░████░░░░████░░░░    ░░██░░██░░██░░██░░██
  ░░░░████░░░░████░░░░    ░░██░░██░░██░░██░░██    ░░░░████░░░░████░░░░
  ████░░░░████░░░░████    ██░░██░░██░░██░░██░░    ██░░██░░██░░██░░██░░
  ████░░░░████░░░░████    ████░░░░████░░░░████    ████░░░░████░░░░████
  ░░░░████░░░░████░░░░    ░░░░████░░░░████░░░░    ░░██░░██░░██░░██░░██
  ░░░░████░░░░████░░░░    ░░██░░██░░██░░██░░██    ░░░░████░░░░████░░░░
  ████░░░░████░░░░████    ██░░██░░██░░██░░██░░    ██░░██░░██░░██░░██░░
  ████░░░░████░░░░████    ████░░░░████░░░░████    ████░░░░████░░░░████
  ░░░░████░░░░████░░░░    ░░░░████░░░░████░░░░    ░░██░░██░░██░░██░░██
  ░░░░████░░░░████░░░░    ░░██░░██░░██░░██░░██    ░░░░████░░░░████░░░░

  Weave 4                 Weave 5                 Weave 6
  ██░░░░████░░░░████░░    ░░░░████░░░░████░░░░    ░░░░████░░░░████░░░░
  ░░░░████░░░░████░░░░    ██░░██░░██░░██░░██░░    ████░░░░████░░░░████
  ░░████░░░░████░░░░██    ░░██░░██░░██░░██░░██    ░░░░████░░░░████░░░░
  ████░░░░████░░░░████    ████░░░░████░░░░████    ████░░░░████░░░░████
  ██░░░░████░░░░████░░    ░░░░████░░░░████░░░░    ░░░░████░░░░████░░░░
  ░░░░████░░░░████░░░░    ██░░██░░██░░██░░██░░    ████░░░░████░░░░████
  ░░████░░░░████░░░░██    ░░██░░██░░██░░██░░██    ░░░░████░░░░████░░░░
  ████░░░░████░░░░████    ████░░░░████░░░░████    ████░░░░████░░░░████
  ██░░░░████░░░░████░░    ░░░░████░░░░████░░░░    ░░░░████░░░░████░░░░
  ░░░░████░░░░████░░░░    ██░░██░░██░░██░░██░░    ████░░░░████░░░░████

  Weave 7
  ░░██░░██░░██░░██░░██
  ██░░██░░██░░██░░██░░
  ░░██░░██░░██░░██░░██
  ██░░██░░██░░██░░██░░
  ░░██░░██░░██░░██░░██
  ██░░██░░██░░██░░██░░
  ░░██░░██░░██░░██░░██
  ██░░██░░██░░██░░██░░
  ░░██░░██░░██░░██░░██
  ██░░██░░██░░██░░██░░
  """

pub const twill = """
  Weave 4 of 7: x..x/..xx/.xx./xx..
  4 shafts, 4 treadles, longest float 2

  . . . 4 . . . 4 . . . 4   o o . .
  . . 3 . . . 3 . . . 3 .   . o o .
  . 2 . . . 2 . . . 2 . .   . . o o
  1 . . . 1 . . . 1 . . .   o . . o

  ██░░░░████░░░░████░░░░██  1 . . .
  ░░░░████░░░░████░░░░████  . 2 . .
  ░░████░░░░████░░░░████░░  . . 3 .
  ████░░░░████░░░░████░░░░  . . . 4
  ██░░░░████░░░░████░░░░██  1 . . .
  ░░░░████░░░░████░░░░████  . 2 . .
  ░░████░░░░████░░░░████░░  . . 3 .
  ████░░░░████░░░░████░░░░  . . . 4
  ██░░░░████░░░░████░░░░██  1 . . .
  ░░░░████░░░░████░░░░████  . 2 . .
  ░░████░░░░████░░░░████░░  . . 3 .
  ████░░░░████░░░░████░░░░  . . . 4

  ██ warp on top   ░░ weft on top   o shaft lifted

  Threading, left to right: 1 2 3 4
  Treadle 1 lifts: 1 4
  Treadle 2 lifts: 3 4
  Treadle 3 lifts: 2 3
  Treadle 4 lifts: 1 2
  Treadling, bottom to top: 4 3 2 1
  """

pub const turned_to_fit = """
  Weave 11 of 87: ..xx/xx../xx.x/xxx.
  3 shafts, 4 treadles, longest float 3

  . . . 3 . . . 3 . . . 3   o . o .
  . . 2 . . . 2 . . . 2 .   o . . o
  1 1 . . 1 1 . . 1 1 . .   . o o o

  ░░░░████░░░░████░░░░████  1 . . .
  ████░░░░████░░░░████░░░░  . 2 . .
  ████░░██████░░██████░░██  . . 3 .
  ██████░░██████░░██████░░  . . . 4
  ░░░░████░░░░████░░░░████  1 . . .
  ████░░░░████░░░░████░░░░  . 2 . .
  ████░░██████░░██████░░██  . . 3 .
  ██████░░██████░░██████░░  . . . 4
  ░░░░████░░░░████░░░░████  1 . . .
  ████░░░░████░░░░████░░░░  . 2 . .
  ████░░██████░░██████░░██  . . 3 .
  ██████░░██████░░██████░░  . . . 4

  ██ warp on top   ░░ weft on top   o shaft lifted

  Threading, left to right: 1 1 2 3
  Treadle 1 lifts: 2 3
  Treadle 2 lifts: 1
  Treadle 3 lifts: 1 3
  Treadle 4 lifts: 1 2
  Treadling, bottom to top: 4 3 2 1
  """

pub const point_gallery = """
  Weave 241               Weave 247               Weave 248
  ░░██░░██░░██░░██░░██    ░░██░░██░░██░░██░░██    ░░██░░██░░██░░██░░██
  ░░██░░██░░██░░██░░██    ░░██░░██░░██░░██░░██    ██░░██░░██░░██░░██░░
  ░░██░░██░░██░░██░░██    ██░░██░░██░░██░░██░░    ░░██░░██░░██░░██░░██
  ██░░██░░██░░██░░██░░    ██░░██░░██░░██░░██░░    ██░░██░░██░░██░░██░░
  ░░██░░██░░██░░██░░██    ░░██░░██░░██░░██░░██    ░░██░░██░░██░░██░░██
  ░░██░░██░░██░░██░░██    ░░██░░██░░██░░██░░██    ██░░██░░██░░██░░██░░
  ░░██░░██░░██░░██░░██    ██░░██░░██░░██░░██░░    ░░██░░██░░██░░██░░██
  ██░░██░░██░░██░░██░░    ██░░██░░██░░██░░██░░    ██░░██░░██░░██░░██░░
  ░░██░░██░░██░░██░░██    ░░██░░██░░██░░██░░██    ░░██░░██░░██░░██░░██
  ░░██░░██░░██░░██░░██    ░░██░░██░░██░░██░░██    ██░░██░░██░░██░░██░░
  """

pub const unused_treadle = """
  Weave 3 of 7: ..xx/.xx./x..x/xx..
  4 shafts, 5 treadles, longest float 2

  . . . 4 . . . 4 . . . 4   . . o o .
  . . 3 . . . 3 . . . 3 .   . o o . o
  . 2 . . . 2 . . . 2 . .   o o . . o
  1 . . . 1 . . . 1 . . .   o . . o o

  ░░░░████░░░░████░░░░████  . . 3 . .
  ░░████░░░░████░░░░████░░  . 2 . . .
  ██░░░░████░░░░████░░░░██  . . . 4 .
  ████░░░░████░░░░████░░░░  1 . . . .
  ░░░░████░░░░████░░░░████  . . 3 . .
  ░░████░░░░████░░░░████░░  . 2 . . .
  ██░░░░████░░░░████░░░░██  . . . 4 .
  ████░░░░████░░░░████░░░░  1 . . . .
  ░░░░████░░░░████░░░░████  . . 3 . .
  ░░████░░░░████░░░░████░░  . 2 . . .
  ██░░░░████░░░░████░░░░██  . . . 4 .
  ████░░░░████░░░░████░░░░  1 . . . .

  ██ warp on top   ░░ weft on top   o shaft lifted

  Threading, left to right: 1 2 3 4
  Treadle 1 lifts: 1 2
  Treadle 2 lifts: 2 3
  Treadle 3 lifts: 3 4
  Treadle 4 lifts: 1 4
  Treadle 5 lifts: 1 2 3
  Treadling, bottom to top: 1 4 2 3
  """

pub const long_threading = """
  Weave 1 of 1: .x/x.
  4 shafts, 2 treadles, longest float 1

  . . . 4 . . . 4 . . . 4 . .   o .
  . . 3 . . . 3 . 3 . . . 3 .   . o
  . 2 . . . 2 . . . 2 . . . 2   o .
  1 . . . 1 . . . . . 1 . . .   . o

  ░░██░░██░░██░░██░░██░░██░░██  1 .
  ██░░██░░██░░██░░██░░██░░██░░  . 2
  ░░██░░██░░██░░██░░██░░██░░██  1 .
  ██░░██░░██░░██░░██░░██░░██░░  . 2
  ░░██░░██░░██░░██░░██░░██░░██  1 .
  ██░░██░░██░░██░░██░░██░░██░░  . 2
  ░░██░░██░░██░░██░░██░░██░░██  1 .
  ██░░██░░██░░██░░██░░██░░██░░  . 2
  ░░██░░██░░██░░██░░██░░██░░██  1 .
  ██░░██░░██░░██░░██░░██░░██░░  . 2
  ░░██░░██░░██░░██░░██░░██░░██  1 .
  ██░░██░░██░░██░░██░░██░░██░░  . 2

  ██ warp on top   ░░ weft on top   o shaft lifted

  Threading, left to right: 1 2 3 4 1 2 3 4 3 2 1 4 3 2
  Treadle 1 lifts: 2 4
  Treadle 2 lifts: 1 3
  Treadling, bottom to top: 2 1
  """

pub const hem_both_added = """
  Weave 245 of 248: x..x/..xx/.xx./xx..
  4 shafts, 6 treadles, longest float 2

  . . . 4 . . . 4 . . . 4   o o . . . o
  . . 3 . . . 3 . . . 3 .   . o o . o .
  . 2 . . . 2 . . . 2 . .   . . o o . o
  1 . . . 1 . . . 1 . . .   o . . o o .

  ██░░░░████░░░░████░░░░██  1 . . . . .
  ░░░░████░░░░████░░░░████  . 2 . . . .
  ░░████░░░░████░░░░████░░  . . 3 . . .
  ████░░░░████░░░░████░░░░  . . . 4 . .
  ██░░░░████░░░░████░░░░██  1 . . . . .
  ░░░░████░░░░████░░░░████  . 2 . . . .
  ░░████░░░░████░░░░████░░  . . 3 . . .
  ████░░░░████░░░░████░░░░  . . . 4 . .
  ██░░░░████░░░░████░░░░██  1 . . . . .
  ░░░░████░░░░████░░░░████  . 2 . . . .
  ░░████░░░░████░░░░████░░  . . 3 . . .
  ████░░░░████░░░░████░░░░  . . . 4 . .

  ██ warp on top   ░░ weft on top   o shaft lifted

  Threading, left to right: 1 2 3 4
  Treadle 1 lifts: 1 4
  Treadle 2 lifts: 3 4
  Treadle 3 lifts: 2 3
  Treadle 4 lifts: 1 2
  Treadle 5 lifts: 1 3
  Treadle 6 lifts: 2 4
  Treadling, bottom to top: 4 3 2 1
  Hem treadling: 5 6
  """

pub const hem_both_found = """
  Weave 244 of 248: .x.x/..xx/x.x./xx..
  4 shafts, 4 treadles, longest float 2

  . . . 4 . . . 4 . . . 4   o o . .
  . . 3 . . . 3 . . . 3 .   . o o .
  . 2 . . . 2 . . . 2 . .   o . . o
  1 . . . 1 . . . 1 . . .   . . o o

  ░░██░░██░░██░░██░░██░░██  1 . . .
  ░░░░████░░░░████░░░░████  . 2 . .
  ██░░██░░██░░██░░██░░██░░  . . 3 .
  ████░░░░████░░░░████░░░░  . . . 4
  ░░██░░██░░██░░██░░██░░██  1 . . .
  ░░░░████░░░░████░░░░████  . 2 . .
  ██░░██░░██░░██░░██░░██░░  . . 3 .
  ████░░░░████░░░░████░░░░  . . . 4
  ░░██░░██░░██░░██░░██░░██  1 . . .
  ░░░░████░░░░████░░░░████  . 2 . .
  ██░░██░░██░░██░░██░░██░░  . . 3 .
  ████░░░░████░░░░████░░░░  . . . 4

  ██ warp on top   ░░ weft on top   o shaft lifted

  Threading, left to right: 1 2 3 4
  Treadle 1 lifts: 2 4
  Treadle 2 lifts: 3 4
  Treadle 3 lifts: 1 3
  Treadle 4 lifts: 1 2
  Treadling, bottom to top: 4 3 2 1
  Hem treadling: 3 1
  """

pub const hem_one_added = """
  Weave 64 of 248: xxx./.x.x/.x../x...
  4 shafts, 5 treadles, longest float 3

  . . . 4 . . . 4 . . . 4   . o . . .
  . . 3 . . . 3 . . . 3 .   o . . . o
  . 2 . . . 2 . . . 2 . .   o o o . .
  1 . . . 1 . . . 1 . . .   o . . o o

  ██████░░██████░░██████░░  1 . . . .
  ░░██░░██░░██░░██░░██░░██  . 2 . . .
  ░░██░░░░░░██░░░░░░██░░░░  . . 3 . .
  ██░░░░░░██░░░░░░██░░░░░░  . . . 4 .
  ██████░░██████░░██████░░  1 . . . .
  ░░██░░██░░██░░██░░██░░██  . 2 . . .
  ░░██░░░░░░██░░░░░░██░░░░  . . 3 . .
  ██░░░░░░██░░░░░░██░░░░░░  . . . 4 .
  ██████░░██████░░██████░░  1 . . . .
  ░░██░░██░░██░░██░░██░░██  . 2 . . .
  ░░██░░░░░░██░░░░░░██░░░░  . . 3 . .
  ██░░░░░░██░░░░░░██░░░░░░  . . . 4 .

  ██ warp on top   ░░ weft on top   o shaft lifted

  Threading, left to right: 1 2 3 4
  Treadle 1 lifts: 1 2 3
  Treadle 2 lifts: 2 4
  Treadle 3 lifts: 2
  Treadle 4 lifts: 1
  Treadle 5 lifts: 1 3
  Treadling, bottom to top: 4 3 2 1
  Hem treadling: 5 2
  """

pub const hem_empty_shafts = """
  Weave 247 of 248: ..xx/xx../..xx/xx..
  6 shafts, 4 treadles, longest float 2

  . . . 6 . . . 6 . . . 6   o . . o
  . . 5 . . . 5 . . . 5 .   o . o .
  . . . . . . . . . . . .   . . . .
  . . . . . . . . . . . .   . . . .
  . 2 . . . 2 . . . 2 . .   . o . o
  1 . . . 1 . . . 1 . . .   . o o .

  ░░░░████░░░░████░░░░████  1 . . .
  ████░░░░████░░░░████░░░░  . 2 . .
  ░░░░████░░░░████░░░░████  1 . . .
  ████░░░░████░░░░████░░░░  . 2 . .
  ░░░░████░░░░████░░░░████  1 . . .
  ████░░░░████░░░░████░░░░  . 2 . .
  ░░░░████░░░░████░░░░████  1 . . .
  ████░░░░████░░░░████░░░░  . 2 . .
  ░░░░████░░░░████░░░░████  1 . . .
  ████░░░░████░░░░████░░░░  . 2 . .
  ░░░░████░░░░████░░░░████  1 . . .
  ████░░░░████░░░░████░░░░  . 2 . .

  ██ warp on top   ░░ weft on top   o shaft lifted

  Threading, left to right: 1 2 5 6
  Treadle 1 lifts: 5 6
  Treadle 2 lifts: 1 2
  Treadle 3 lifts: 1 5
  Treadle 4 lifts: 2 6
  Treadling, bottom to top: 2 1 2 1
  Hem treadling: 3 4
  """

pub const hem_tied_alike = """
  Weave 245 of 248: x..x/..xx/.xx./xx..
  4 shafts, 7 treadles, longest float 2

  . . . 4 . . . 4 . . . 4   o . . o o . .
  . . 3 . . . 3 . . . 3 .   . . o o . o o
  . 2 . . . 2 . . . 2 . .   o o o . . . .
  1 . . . 1 . . . 1 . . .   . o . . o o o

  ██░░░░████░░░░████░░░░██  . . . . 5 . .
  ░░░░████░░░░████░░░░████  . . . 4 . . .
  ░░████░░░░████░░░░████░░  . . 3 . . . .
  ████░░░░████░░░░████░░░░  . 2 . . . . .
  ██░░░░████░░░░████░░░░██  . . . . 5 . .
  ░░░░████░░░░████░░░░████  . . . 4 . . .
  ░░████░░░░████░░░░████░░  . . 3 . . . .
  ████░░░░████░░░░████░░░░  . 2 . . . . .
  ██░░░░████░░░░████░░░░██  . . . . 5 . .
  ░░░░████░░░░████░░░░████  . . . 4 . . .
  ░░████░░░░████░░░░████░░  . . 3 . . . .
  ████░░░░████░░░░████░░░░  . 2 . . . . .

  ██ warp on top   ░░ weft on top   o shaft lifted

  Threading, left to right: 1 2 3 4
  Treadle 1 lifts: 2 4
  Treadle 2 lifts: 1 2
  Treadle 3 lifts: 2 3
  Treadle 4 lifts: 3 4
  Treadle 5 lifts: 1 4
  Treadle 6 lifts: 1 3
  Treadle 7 lifts: 1 3
  Treadling, bottom to top: 2 3 4 5
  Hem treadling: 6 1
  """

pub const hem_ten_treadles = """
  Weave 4 of 7: x..x/..xx/.xx./xx..
  4 shafts, 10 treadles, longest float 2

  . . . 4 . . . 4 . . . 4   . . . o o . . . o o
  . . 3 . . . 3 . . . 3 .   . . o . . o . o o .
  . 2 . . . 2 . . . 2 . .   . o . . o . o o . .
  1 . . . 1 . . . 1 . . .   o . . . . o o . . o

  ██░░░░████░░░░████░░░░██  . . . . . . . . . 10
  ░░░░████░░░░████░░░░████  . . . . . . . . 9 .
  ░░████░░░░████░░░░████░░  . . . . . . . 8 . .
  ████░░░░████░░░░████░░░░  . . . . . . 7 . . .
  ██░░░░████░░░░████░░░░██  . . . . . . . . . 10
  ░░░░████░░░░████░░░░████  . . . . . . . . 9 .
  ░░████░░░░████░░░░████░░  . . . . . . . 8 . .
  ████░░░░████░░░░████░░░░  . . . . . . 7 . . .
  ██░░░░████░░░░████░░░░██  . . . . . . . . . 10
  ░░░░████░░░░████░░░░████  . . . . . . . . 9 .
  ░░████░░░░████░░░░████░░  . . . . . . . 8 . .
  ████░░░░████░░░░████░░░░  . . . . . . 7 . . .

  ██ warp on top   ░░ weft on top   o shaft lifted

  Threading, left to right: 1 2 3 4
  Treadle 1 lifts: 1
  Treadle 2 lifts: 2
  Treadle 3 lifts: 3
  Treadle 4 lifts: 4
  Treadle 5 lifts: 2 4
  Treadle 6 lifts: 1 3
  Treadle 7 lifts: 1 2
  Treadle 8 lifts: 2 3
  Treadle 9 lifts: 3 4
  Treadle 10 lifts: 1 4
  Treadling, bottom to top: 7 8 9 10
  Hem treadling: 6 5
  """
