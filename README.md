# Weaves a loom can make

Counts the distinct weaves of a small repeat that hold together as cloth and fit your loom, and
draws any of them with its threading plan. Shifted copies count as one weave, and so does the same
cloth turned round or over.

## Running it

Build it with `stet build -o tmp/weaves`. Every command takes the same four limits:

| Option | Meaning |
|-|-|
| `-r`, `--repeat` | ends (columns) by picks (rows), up to `5x5` |
| `-s`, `--shafts` | the most distinct columns |
| `-t`, `--treadles` | the most distinct rows |
| `-f`, `--float` | the most threads that a thread may pass unbound, on either face |

    tmp/weaves count -r 4x4 -s 4 -t 4 -f 2                       # prints 7
    tmp/weaves list -r 4x4 -s 4 -t 4 -f 2                        # a numbered swatch of each
    tmp/weaves find xx../.xx./..xx/x..x -r 4x4 -s 4 -t 4 -f 2    # 2/2 twill is number 4
    tmp/weaves draw 3 -r 4x4 -s 4 -t 4 -f 2                      # prints this:

```
Weave 3 of 7: .x.x/..xx/x.x./xx..
4 shafts, 4 treadles, longest float 2

. . . 4 . . . 4 . . . 4   o o . .
. . 3 . . . 3 . . . 3 .   . o o .
. 2 . . . 2 . . . 2 . .   o . . o
1 . . . 1 . . . 1 . . .   . . o o

░░██░░██░░██░░██░░██░░██  1 . . .
░░░░████░░░░████░░░░████  . 2 . .
██░░██░░██░░██░░██░░██░░  . . 3 .
████░░░░████░░░░████░░░░  . . . 4
░░██░░██░░██░░██░░██░░██  1 . . .
░░░░████░░░░████░░░░████  . 2 . .
██░░██░░██░░██░░██░░██░░  . . 3 .
████░░░░████░░░░████░░░░  . . . 4
░░██░░██░░██░░██░░██░░██  1 . . .
░░░░████░░░░████░░░░████  . 2 . .
██░░██░░██░░██░░██░░██░░  . . 3 .
████░░░░████░░░░████░░░░  . . . 4

██ warp on top   ░░ weft on top   o shaft lifted

Threading, left to right: 1 2 3 4
Treadle 1 lifts: 2 4
Treadle 2 lifts: 3 4
Treadle 3 lifts: 1 3
Treadle 4 lifts: 1 2
Treadling, bottom to top: 4 3 2 1
```

The threading is above the cloth, the treadling is beside it, and the tie-up is where they meet.

A grid is written from its top row down, with `x` where the warp is on top and `.` where the weft
is. A number belongs to the limits that it was given under, so to keep a weave, note its grid.
`find` gives its number under other limits, or says why it has none. The grid has to fill the
repeat, so with `-r 4x4`, plain weave is typed as `x.x./.x.x/x.x./.x.x`, and `x./.x` is refused.

The exit code is 1 if there's no such weave, it doesn't fit your set-up or its hem can't be woven,
and 2 for a mistake in the command line. It's 101 if the output can't be written, and 141 if its
pipe is closed early.

## Weaving on the loom as it's set up

To see only what you can weave without rethreading, give any command your threading. To avoid
retying too, add your tie-up.

| Option | Meaning |
|-|-|
| `--threading 123432` | each end's shaft, left to right: 1 to 24 digits, each from 1 to 9 |
| `--tie-up 12/23/34/41` | the shafts that each treadle lifts, treadle 1 first: 1 to 10 treadles |

The threading repeats across the whole warp, whether or not its length matches the repeat, and it
may leave a shaft empty. **Only cloth with the given repeat is counted, however long the threading
is.** So `123432` can make patterns six ends wide, but with `-r 4x4` none of those is offered.

Weaves keep the numbers that the four limits give them, so a list can have gaps. A weave may be
shown shifted or turned, if that's how it fits.

    loom="-r 4x4 -s 4 -t 6 -f 2 --threading 1234 --tie-up 12/23/34/41/123"
    tmp/weaves count $loom     # prints 4
    tmp/weaves list $loom      # swatches of weaves 1, 3, 4 and 6
    tmp/weaves draw 7 $loom    # weave 7 can't be woven without retying
    tmp/weaves draw 3 $loom    # prints this:

```
Weave 3 of 7: ..xx/.xx./x..x/xx..
4 shafts, 5 treadles, longest float 2

. . . 4 . . . 4 . . . 4   . . o o .
. . 3 . . . 3 . . . 3 .   . o o . o
. 2 . . . 2 . . . 2 . .   o o . . o
1 . . . 1 . . . 1 . . .   o . . o o

░░░░████░░░░████░░░░████  . . 3 . .
░░████░░░░████░░░░████░░  . 2 . . .
██░░░░████░░░░████░░░░██  . . . 4 .
████░░░░████░░░░████░░░░  1 . . . .
░░░░████░░░░████░░░░████  . . 3 . .
░░████░░░░████░░░░████░░  . 2 . . .
██░░░░████░░░░████░░░░██  . . . 4 .
████░░░░████░░░░████░░░░  1 . . . .
░░░░████░░░░████░░░░████  . . 3 . .
░░████░░░░████░░░░████░░  . 2 . . .
██░░░░████░░░░████░░░░██  . . . 4 .
████░░░░████░░░░████░░░░  1 . . . .

██ warp on top   ░░ weft on top   o shaft lifted

Threading, left to right: 1 2 3 4
Treadle 1 lifts: 1 2
Treadle 2 lifts: 2 3
Treadle 3 lifts: 3 4
Treadle 4 lifts: 1 4
Treadle 5 lifts: 1 2 3
Treadling, bottom to top: 1 4 2 3
```

`draw` and `find` say "without retying" if your threading could weave it with another tie-up, and
otherwise "without rethreading".

## A plain-weave hem

Add `--hem` to `draw` for the two treadles of a plain-weave hem. Counting ends from 1 at the left
edge, the first lifts just the odd ends, and the second just the even ends. A treadle that the plan
already has is used, and any other is added after the rest, in the chart and in the words.

    tmp/weaves draw 245 -r 4x4 -s 4 -t 6 -f 3 --hem    # 2/2 twill, whose page ends like this:

```
Threading, left to right: 1 2 3 4
Treadle 1 lifts: 1 4
Treadle 2 lifts: 3 4
Treadle 3 lifts: 2 3
Treadle 4 lifts: 1 2
Treadle 5 lifts: 1 3
Treadle 6 lifts: 2 4
Treadling, bottom to top: 4 3 2 1
Hem treadling: 5 6
```

The hem is no part of the weave. It isn't drawn in the cloth, and its join with the weave doesn't
count as a float. If it can't be woven, `draw` prints no plan, and gives the first of these reasons
that applies:

- A shaft carries both an odd and an even end somewhere across the warp, as on a 1 2 3 threading.
  The message names the plan's threading, whether or not you gave it. Another `--threading` may keep
  them apart, as `123456` does.
- The weave as it's drawn and its hem have more different picks between them than your `--treadles`.
  A treadle of yours that neither uses doesn't count. The message names the copy, since another copy
  may need fewer. If you raise `--treadles`, `find` gives the weave's number under the new limits.
- You gave a `--tie-up` that lacks a hem treadle. Your tie-up is never changed, even with treadles
  to spare, so the message says what to tie:

      weaves: the hem can't be woven without retying: it needs a treadle that lifts 1 3, and one that lifts 2 4

  Keep the plan that `draw` prints without `--hem`, and tie these on treadles that neither the weave
  nor the hem already uses. If two are named, the odd ends' comes first.

**Another `--tie-up` may draw another copy of the weave,** with another treadling, even if you only
add the hem's treadles to it. With `-r 4x4 -s 4 -t 6 -f 2 --threading 1234`, weave 3 is drawn as
`..xx/.xx./x..x/xx..` on `12/23/34/41`, but as `.x.x/..xx/x.x./xx..` on `12/23/34/41/13/24`.

## What's proved

These hold for every repeat up to 5x5, all limits and any set-up. A *copy* of a weave is the same
cloth shifted, turned round or turned over. The *plan* is the threading, tie-up and treadling that
`draw` prints in words, under the chart.

- **The cloth is sound.** In a weave that's offered, no set of threads can lift free of the rest.
  That holds for a piece of any size, from one repeat up.
- **Its floats are short.** No thread passes unbound for longer than the limit, even across the
  edges of the repeat.
- **Your loom can weave it.** It needs no more shafts or treadles than the loom has.
- **The plan is right.** Following it gives exactly the grid in the heading, across a warp of any
  width.
- **The heading is right.** It gives the grid's longest float, and the plan's shafts and treadles.
  With no set-up or hem, those are just the ones that the grid needs.
- **The drawn cloth shows the grid,** for its first two repeats each way, and across the whole of a
  longer threading. The legend says rightly which cell is warp and which is weft.
- **Your set-up is kept.** The plan has exactly your threading, and your treadles in your order if
  you gave a tie-up. No treadle lifts an empty shaft.
- **What fits is offered, and nothing else.** A numbered weave fits if some copy with the repeat's
  ends and picks can be woven on your set-up, within your treadles, across a warp of any width.
  `count`, `draw` and `find` offer just those weaves, though `draw --hem` also needs a hem that can
  be woven. The copy shown is the usual one if that fits, and otherwise the fitting one whose
  written grid sorts first.
- **A set-up changes no number.** A number stands for the same weave with or without one, and the
  total in the heading is the same.
- **The hem is plain weave.** With `--hem`, the page's last line names two of the plan's treadles.
  On the plan's threading, across a warp of any width, the first lifts just the odd ends and the
  second just the even ends. Neither lifts an empty shaft. Without `--hem`, the page ends with the
  weave's treadling.
- **A hem leaves the weave alone.** The number, the copy, the threading, the treadling and the
  weave's own treadles are as they are without it. The plan still needs no more treadles than the
  loom has, and adds none to a tie-up that you gave. A hem is refused only if it can't be added to
  that very plan on those terms. Another copy or threading might still allow one.
- **A hem is refused for a true reason.** A shaft that's blamed carries both an odd and an even end,
  and is the lowest that does. Retying is the reason only if the weave as drawn and its hem can be
  tied within your treadles, and the treadles to tie are just those that the plan lacks for plain
  weave, with the odd ends' first. If the reason is too few treadles, the number needed is above
  your limit, and is the fewest that can weave the plan's picks and the hem. Putting the reason into
  words, with its threading, grid, shafts and numbers, is only tested.
- **Copies get one number.** `find` gives two copies the same number, or refuses both. That includes
  an oblong grid typed on its side. No other grids share a number.
- **Nothing is left out or counted twice.** With no set-up, `find` gives a grid a number exactly
  when some copy of it has the repeat's ends and picks, is sound and is within the limits. The weave
  with that number is a copy of the grid. The numbers run from 1 to what `count` then prints, and no
  two are copies of one weave.
- **The commands agree.** `find` gives a drawn weave the number that it was drawn under. `list`
  starts from just the weaves that are counted, and each swatch that it makes has its weave's number
  and shows that weave. That every swatch is then printed, whole and once, is only tested.
- **There's always an answer.** No command line crashes the program, unless memory runs out or the
  output can't be written. Once the options are accepted, the program always finishes working out
  its answer. It prints that with exit code 0, or refuses with exit code 1.

Apart from the one about crashes, the proofs start from the options as they were parsed, and stop at
the text that's handed over to be printed. They do cover reading a grid's `x` and `.`, and the
digits of a threading or a tie-up, if the value is accepted.

## What's only tested

The *model* below is a slow, separate version of the rules, which shares no code with the program.

- Reading the command line: which option is which limit, the size of the repeat, which grids,
  threadings and tie-ups are accepted, that only `draw` takes `--hem`, the help, and the messages
  for mistakes.
- The chart's threading, tie-up and treadling marks, its width, and the rest of the drawn cloth. The
  tests weave from the chart, and compare it with the plan in words, for every weave of six repeats
  up to 4x4, 5x3 and 3x5, for samples of the rest, and for every weave that fits five set-ups.
- The order of a treadle's shafts, how new treadles are numbered, and that the first of two treadles
  tied alike is used.
- That a hem uses a treadle that's already there even when the loom has one to spare, the order of
  those that it adds, and the message for a hem that's refused, which asks for retying only if you
  gave a tie-up. These are compared with the model for every weave under eleven choices of limits
  and set-up, and on tie-ups made for each weave that fits three threadings.
- Laying the swatches out in rows, in order, and what `list` says when there are none.
- The reason for refusing a weave. It's proved that `find` refuses just the grids that it should,
  but which reason it prints, and the threads and numbers in it, are only compared with the
  model. That's done for every grid of some repeats up to 4x3 and 5x2, typed both ways round. The
  message's "retying" or "rethreading" is compared with the model on those five set-ups.
- Speed and memory aren't proved. The scripts in test/ run the built program on the largest repeat.

The counts for smaller repeats are also compared with the model. The counts in those scripts were
checked against separate programs.

## What's checked at run time

A repeat is at most 5x5, and each limit is at least 1. A set-up has no shaft above `--shafts`, and
no more treadles than `--treadles`. A tie-up needs a threading, and each of its treadles lifts one
or more different shafts, none of them empty. Anything else is refused with exit code 2.
