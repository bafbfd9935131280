# Weaves a loom can make

Counts the distinct weaves of a small repeat that hold together as cloth and fit your loom, and
draws any of them with its threading plan. Shifted copies count as one weave, and so does the same
cloth turned round or over.

## Running it

Build it with `stet build -o tmp/weaves`. Every command takes the same four limits:

| Option | Meaning |
|-|-|
| `-r`, `--repeat` | ends (columns) by picks (rows), up to `5x5` |
| `-s`, `--shafts` | the most distinct columns |
| `-t`, `--treadles` | the most distinct rows |
| `-f`, `--float` | the most threads that a thread may pass unbound, on either face |

    tmp/weaves count -r 4x4 -s 4 -t 4 -f 2                       # prints 7
    tmp/weaves list -r 4x4 -s 4 -t 4 -f 2                        # a numbered swatch of each
    tmp/weaves find xx../.xx./..xx/x..x -r 4x4 -s 4 -t 4 -f 2    # 2/2 twill is number 4
    tmp/weaves draw 3 -r 4x4 -s 4 -t 4 -f 2                      # prints this:

```
Weave 3 of 7: .x.x/..xx/x.x./xx..
4 shafts, 4 treadles, longest float 2

. . . 4 . . . 4 . . . 4   o o . .
. . 3 . . . 3 . . . 3 .   . o o .
. 2 . . . 2 . . . 2 . .   o . . o
1 . . . 1 . . . 1 . . .   . . o o

░░██░░██░░██░░██░░██░░██  1 . . .
░░░░████░░░░████░░░░████  . 2 . .
██░░██░░██░░██░░██░░██░░  . . 3 .
████░░░░████░░░░████░░░░  . . . 4
░░██░░██░░██░░██░░██░░██  1 . . .
░░░░████░░░░████░░░░████  . 2 . .
██░░██░░██░░██░░██░░██░░  . . 3 .
████░░░░████░░░░████░░░░  . . . 4
░░██░░██░░██░░██░░██░░██  1 . . .
░░░░████░░░░████░░░░████  . 2 . .
██░░██░░██░░██░░██░░██░░  . . 3 .
████░░░░████░░░░████░░░░  . . . 4

██ warp on top   ░░ weft on top   o shaft lifted

Threading, left to right: 1 2 3 4
Treadle 1 lifts: 2 4
Treadle 2 lifts: 3 4
Treadle 3 lifts: 1 3
Treadle 4 lifts: 1 2
Treadling, bottom to top: 4 3 2 1
```

The threading is above the cloth, the treadling is beside it, and the tie-up is where they meet.

A grid is written from its top row down, with `x` where the warp is on top and `.` where the weft
is. A number belongs to the limits that it was given under, so to keep a weave, note its grid.
`find` gives its number under any limits, or says why it has none.

The exit code is 1 if there's no such weave, and 2 for a mistake in the command line.

## What's proved

For every repeat up to 5x5, and all limits:

- In a numbered weave, no set of the repeat's threads can lift free of the rest.
- None of its threads passes unbound for longer than the limit, even across the edges of the repeat.
- Its plan needs no more shafts or treadles than the loom has, and weaves exactly its grid.
- Shifted copies get the same number, and so do turned copies with the same repeat.
- No two numbers are copies of one weave, and every sound grid within the limits has a number, whose
  weave is a copy of it.

The proofs cover the answers that are given. They don't say that a run never crashes.

## What's only tested

- Reading the command line, and turning a weave and its plan into text. The tests weave from the
  printed page, and compare the result with the grid.
- That the eight turns are the ways to turn real cloth. They're compared with a slow model, as are
  the counts for smaller repeats. Some 5x5 counts were checked against a separate program.
- `find` on an oblong grid that's typed on its side, and the reasons that it gives for a refusal.
