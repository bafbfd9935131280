# Weaves a loom can make

This program is for a hand weaver who wants to explore beyond the twills that she knows. You tell it
the size of a repeat, how many shafts and treadles your loom has, and the longest float that you'll
accept. It counts the distinct weaves that hold together as cloth, and draws any of them with its
threading, tie-up and treadling.

A *copy* of a weave is the same cloth shifted, turned round or turned over. All of a weave's copies
count as one weave.

## Running it

Build the program from the top of the project:

    stet build -o tmp/weaves

Every command takes the same four limits:

| Option | Meaning |
|-|-|
| `-r`, `--repeat` | ends (columns) by picks (rows), up to `5x5` |
| `-s`, `--shafts` | the most distinct columns |
| `-t`, `--treadles` | the most distinct rows |
| `-f`, `--float` | the most threads that a thread may pass unbound, on either face |

`count` says how many weaves there are, and `list` shows a numbered swatch of each. `find` gives the
number of a grid that you type, such as this 2/2 twill, and `draw` draws the weave with a number.

    tmp/weaves count -r 4x4 -s 4 -t 4 -f 2                       # prints 7
    tmp/weaves list -r 4x4 -s 4 -t 4 -f 2                        # shows weaves 1 to 7
    tmp/weaves find xx../.xx./..xx/x..x -r 4x4 -s 4 -t 4 -f 2    # prints 4
    tmp/weaves draw 3 -r 4x4 -s 4 -t 4 -f 2                      # prints this:

```
Weave 3 of 7: .x.x/..xx/x.x./xx..
4 shafts, 4 treadles, longest float 2

. . . 4 . . . 4 . . . 4   o o . .
. . 3 . . . 3 . . . 3 .   . o o .
. 2 . . . 2 . . . 2 . .   o . . o
1 . . . 1 . . . 1 . . .   . . o o

░░██░░██░░██░░██░░██░░██  1 . . .
░░░░████░░░░████░░░░████  . 2 . .
██░░██░░██░░██░░██░░██░░  . . 3 .
████░░░░████░░░░████░░░░  . . . 4
░░██░░██░░██░░██░░██░░██  1 . . .
░░░░████░░░░████░░░░████  . 2 . .
██░░██░░██░░██░░██░░██░░  . . 3 .
████░░░░████░░░░████░░░░  . . . 4
░░██░░██░░██░░██░░██░░██  1 . . .
░░░░████░░░░████░░░░████  . 2 . .
██░░██░░██░░██░░██░░██░░  . . 3 .
████░░░░████░░░░████░░░░  . . . 4

██ warp on top   ░░ weft on top   o shaft lifted

Threading, left to right: 1 2 3 4
Treadle 1 lifts: 2 4
Treadle 2 lifts: 3 4
Treadle 3 lifts: 1 3
Treadle 4 lifts: 1 2
Treadling, bottom to top: 4 3 2 1
```

In the chart, the threading is above the cloth, the treadling is beside it, and the tie-up is where
they meet. The lines under the chart give the same in words, and are called the *plan*.

A grid is written from its top row down, with `x` where the warp is on top and `.` where the weft
is. A number belongs to the limits that it was given under, so to keep a weave, note its grid.
`find` gives its number under other limits, or says why it has none. The grid has to fill the
repeat, so with `-r 4x4`, plain weave is typed as `x.x./.x.x/x.x./.x.x`, and `x./.x` is refused.

The exit code is 1 if there's no such weave, it doesn't fit your set-up or its hem can't be woven,
and 2 for a mistake in the command line. It's 101 if the output can't be written, and 141 if its
pipe is closed early.

## Weaving on the loom as it's set up

To see only what you can weave without rethreading, give any command your threading. To avoid
retying too, add your tie-up.

| Option | Meaning |
|-|-|
| `--threading 123432` | each end's shaft, left to right: 1 to 24 digits, each from 1 to 9 |
| `--tie-up 12/23/34/41` | the shafts that each treadle lifts, treadle 1 first: 1 to 10 treadles |

The threading repeats across the whole warp, whether or not its length matches the repeat, and it
may leave a shaft empty. **Only cloth with the given repeat is counted, however long the threading
is.** So `123432` can make patterns six ends wide, but with `-r 4x4` none of those is offered.

A weave *fits* your set-up if some copy of it, with the repeat's ends and picks, can be woven across
the whole warp within your treadles. Only those weaves are offered. They keep the numbers that the
four limits give them, so a list can have gaps. `draw` and `list` show the usual copy if that fits,
and otherwise the fitting copy whose written grid sorts first.

On this set-up, `count` prints 4, and `list` shows weaves 1, 3, 4 and 6:

    tmp/weaves count -r 4x4 -s 4 -t 6 -f 2 --threading 1234 --tie-up 12/23/34/41/123
    tmp/weaves list -r 4x4 -s 4 -t 6 -f 2 --threading 1234 --tie-up 12/23/34/41/123
    tmp/weaves draw 3 -r 4x4 -s 4 -t 6 -f 2 --threading 1234 --tie-up 12/23/34/41/123

The last of those commands prints this:

```
Weave 3 of 7: ..xx/.xx./x..x/xx..
4 shafts, 5 treadles, longest float 2

. . . 4 . . . 4 . . . 4   . . o o .
. . 3 . . . 3 . . . 3 .   . o o . o
. 2 . . . 2 . . . 2 . .   o o . . o
1 . . . 1 . . . 1 . . .   o . . o o

░░░░████░░░░████░░░░████  . . 3 . .
░░████░░░░████░░░░████░░  . 2 . . .
██░░░░████░░░░████░░░░██  . . . 4 .
████░░░░████░░░░████░░░░  1 . . . .
░░░░████░░░░████░░░░████  . . 3 . .
░░████░░░░████░░░░████░░  . 2 . . .
██░░░░████░░░░████░░░░██  . . . 4 .
████░░░░████░░░░████░░░░  1 . . . .
░░░░████░░░░████░░░░████  . . 3 . .
░░████░░░░████░░░░████░░  . 2 . . .
██░░░░████░░░░████░░░░██  . . . 4 .
████░░░░████░░░░████░░░░  1 . . . .

██ warp on top   ░░ weft on top   o shaft lifted

Threading, left to right: 1 2 3 4
Treadle 1 lifts: 1 2
Treadle 2 lifts: 2 3
Treadle 3 lifts: 3 4
Treadle 4 lifts: 1 4
Treadle 5 lifts: 1 2 3
Treadling, bottom to top: 1 4 2 3
```

If a weave doesn't fit, `draw` and `find` refuse it. They say that it can't be woven "without
retying" if your threading could weave it with another tie-up, as they do of weave 7 here. Otherwise
they say "without rethreading".

## A plain-weave hem

Add `--hem` to `draw` for the two treadles of a plain-weave hem. No other command takes it. Counting
ends from 1 at the left edge, the first treadle on the page's last line lifts just the odd ends, and
the second just the even ends. A treadle that the plan already has is used, and any other is added
after the rest, in the chart and in the words.

    tmp/weaves draw 245 -r 4x4 -s 4 -t 6 -f 3 --hem    # 2/2 twill, whose page ends like this:

```
Threading, left to right: 1 2 3 4
Treadle 1 lifts: 1 4
Treadle 2 lifts: 3 4
Treadle 3 lifts: 2 3
Treadle 4 lifts: 1 2
Treadle 5 lifts: 1 3
Treadle 6 lifts: 2 4
Treadling, bottom to top: 4 3 2 1
Hem treadling: 5 6
```

The hem is no part of the weave. It isn't drawn in the cloth, and its join with the weave doesn't
count as a float. If it can't be added to the plan, `draw` tries no other copy or threading. It
prints no plan, and gives the first of these reasons that applies:

- A shaft carries both an odd and an even end somewhere across the warp, as one always does on 1 2 3
  or any other threading of odd length. The message names the lowest such shaft, and the plan's
  threading, whether or not you gave it. Another `--threading` may keep them apart, as `123456`
  does.
- The weave as it's drawn and its hem have more different picks between them than your `--treadles`.
  A treadle of yours that neither uses doesn't count. The message names the copy, since another copy
  may need fewer. If you raise `--treadles`, `find` gives the weave's number under the new limits.
- You gave a `--tie-up` that lacks a hem treadle. Your tie-up is never changed, even with treadles
  to spare, so the message says what to tie:

      weaves: the hem can't be woven without retying: it needs a treadle that lifts 1 3, and one that lifts 2 4

  Keep the plan that `draw` prints without `--hem`, and tie these on treadles that neither the weave
  nor the hem already uses. If two are named, the odd ends' comes first.

**Another `--tie-up` may draw another copy of the weave,** with another treadling, even if you only
add the hem's treadles to it. With `-r 4x4 -s 4 -t 6 -f 2 --threading 1234`, weave 3 is drawn as
`..xx/.xx./x..x/xx..` on `12/23/34/41`, but as `.x.x/..xx/x.x./xx..` on `12/23/34/41/13/24`.

## What's proved

These promises hold for every repeat up to 5x5, all limits and any set-up. The proofs stop at the
text that's handed over to be printed. Apart from the one that nothing crashes, they start from the
options as they were read. They do cover reading a grid's `x` and `.`, and the digits of a threading
or a tie-up, if the value is accepted.

### The cloth
- **It holds together.** In a weave that's offered, no set of threads can lift free of the rest, in
  a piece of any size from one repeat up.
- **Its floats are short.** No thread passes unbound for longer than your limit, even across the
  edges of the repeat.

### The numbers
- **Copies get one number.** `find` gives two copies the same number or refuses both, even if one is
  an oblong typed on its side. No other grids share a number.
- **Nothing is left out.** With no set-up, `find` gives a grid a number exactly when some copy of it
  has the repeat's ends and picks, holds together and is within your limits.
- **Nothing is counted twice.** The numbers run from 1 to what `count` prints with no set-up, and no
  two of them stand for copies of one weave.
- **The commands agree.** The weave with the number that `find` gives is a copy of your grid, and
  `find` gives a drawn weave its own number. Each swatch that `list` makes shows a weave that's
  counted, under that weave's number.

### The page
- **The plan is right.** Following it gives exactly the grid in the heading, across a warp of any
  width, with no more shafts or treadles than you have.
- **The heading is right.** It gives the grid's longest float, and the plan's shafts and treadles.
  With no set-up or hem, those are just the ones that the grid needs.
- **The drawn cloth shows the grid,** as the legend says, for its first two repeats each way and
  across the whole of a longer threading.

### Your set-up
- **It's kept.** The plan has exactly your threading, and your treadles in your order if you gave a
  tie-up. No treadle lifts an empty shaft.
- **What fits is offered, and nothing else.** The copy shown is the usual one if that fits, and
  otherwise the fitting one that sorts first.
- **It changes no number.** A number stands for the same weave with or without a set-up, and the
  total in the heading is the same.

### The hem
- **It's plain weave.** Across a warp of any width, its first treadle lifts just the odd ends, and
  its second just the even ends. Neither lifts an empty shaft.
- **It leaves the weave alone.** The number, the copy, the threading, the treadling and the weave's
  own treadles are as they are without it. It's refused only if it can't be added to that very plan
  within your treadles, and without adding to a tie-up that you gave.
- **The reason found for refusing it is true.** A shaft that's blamed is the lowest with both an odd
  and an even end. A number of treadles is above your limit, and is the fewest that would do.
  Retying would work within your treadles, and the treadles to tie are just those that you lack.

### Every command
- **There's always an answer.** No command line crashes the program, unless memory runs out or the
  output can't be written. Once the options are accepted, the program always finishes working out
  its answer. It prints that with exit code 0, or refuses with exit code 1.

## What's only tested

The *model* below is a slow, separate version of the rules, which shares no code with the program.

- **Reading the command line** is tested by examples. They cover which option is which limit, which
  values are accepted, the help, and the messages for mistakes.
- **The chart's marks and width, and the rest of the drawn cloth,** are tested by weaving from the
  chart and comparing it with the plan. That's done for every weave of six repeats up to 4x4, 5x3
  and 3x5, for samples of the rest, and for every weave that fits five set-ups.
- **The order within a plan** is compared with the model. That means the order of a treadle's
  shafts, how new treadles are numbered, and that the first of two treadles tied alike is used.
- **That `list` prints every swatch,** whole, once and in order, is tested by reading its lists
  back. What it says when there are none is tested too.
- **The message for a refused weave** is compared with the model, both for which reason it gives and
  for the threads and numbers in it. That's done for every grid of some repeats up to 4x3 and 5x2,
  typed both ways round. Its "retying" or "rethreading" is compared on those five set-ups.
- **The message for a refused hem** is compared with the model, word for word. That covers the order
  of the reasons, and that retying is asked for only if you gave a tie-up. The same tests show that
  a hem uses a treadle that's already there even when the loom has one to spare. They try every
  weave under eleven choices of limits and set-up, and tie-ups made for each weave that fits three
  threadings.
- **Speed and memory** aren't proved. The scripts in test/ run the built program on the largest
  repeat.

The counts for smaller repeats are also compared with the model. The counts in those scripts were
checked against separate programs.

## What's checked at run time

A repeat is at most 5x5, and each limit is at least 1. A set-up has no shaft above `--shafts`, and
no more treadles than `--treadles`. A tie-up needs a threading, and each of its treadles lifts one
or more different shafts, none of them empty. Anything else is refused with exit code 2.

## For programmers

Run `stet prove --thorough` and then `stet test --thorough --scripts` to check a change. NOTES.md
has the rules that aren't given here.

| Where | What goes there |
|-|-|
| src/\*.stet | The running code, with each function's claims and the spec functions that they name |
| src/proofs/ | Every lemma (`proof fn`), and no running code. A file that's named for a module is a part of it. likeness, turning and yardage are about cloth itself, and are modules of their own |
| src/\*.tests | Each module's tests. main.tests has those of the command line. model, printed and samples are helpers, and printed is where a page is read back |
| src/commands/ | The tests of whole commands, in plain, setup and hem, and the pages that they expect |
| test/ | The scripts that run the built program |
| proofs/found/ | Long searches that `stet prove` has saved |

These claims carry the promises under "What's proved". Those on `main` and `answer` tie each command
to the functions here. A name in *italics* is a lemma, in src/proofs/.

| Promise | The claims that carry it |
|-|-|
| The cloth holds together | `Offer.weave`, and yardage's *lifting_one_thread_lifts_them_all* |
| Its floats are short | `Offer.weave`, and yardage's *every_thread_is_soon_bound* |
| Copies get one number | lookup's *copies_are_found_alike* and *only_copies_share_a_number*. The lemmas in turning show that a copy is what a weaver means by one |
| Nothing is left out | `lookup.number` |
| Nothing is counted twice | `Catalog.weave`, `Offer.count`, `Offer.all`, and catalog's *nothing_is_counted_twice* |
| The commands agree | `lookup.number`, lookup's *a_drawn_weave_is_found_under_its_number*, `Offer.all`, `list`, `drawing.gallery` and `drawing.swatch` |
| The plan is right | `drawing.page` and `Offer.draft_for` |
| The heading is right | `drawing.page`, `longest_float`, `Offer.draft` and `Draft.new` |
| The drawn cloth shows the grid | `drawing.page` and `drawing.cloth_lines` |
| Your set-up is kept | `Offer.draft_for` and `plan_lines`, with `Threading.read` and `TieUp.read` for its digits |
| What fits is offered | `Offer.weave`, `Offer.all` and `Loom.fitting_copy` |
| A set-up changes no number | `Offer.new` and `Offer.weave` |
| The hem is plain weave | `drawing.page` and `Offer.draft_for` |
| It leaves the weave alone | `Offer.draft_for` |
| The reason for refusing it is true | `hemmed` |
| There's always an answer | `main` and `answer` |
