# Reviews

## 2027-01-08, at 38b45d8 (after `--hem`)

**No bug found.**

### What I tried
- A separate model, written from SPEC.md, NOTES.md and the tickets. It agreed with `count` for every
  repeat from 1x1 to 5x5, with 1 to 5 shafts and treadles and floats of 1 to 4 (2,500 runs).
- 1,200 random looms up to 5x5 against that model (12,700 runs), with threadings of up to 24 ends,
  empty shafts, and up to ten treadles, some tied alike. `count`, `list` and `draw`, with and without
  `--hem`, matched byte for byte. So did `find`'s numbers for shifted, turned and sideways copies.
  Each refusal gave the right reason, and the threads said to lift free really do.
- The 16 given cases; empty, huge, negative, repeated and non-UTF-8 arguments; `--hem` with a value
  and on other commands; a full disk, closed output and a closed pipe. The exit codes were as
  README.md says.
- The largest runs take about a second each. The whole 5x5 `list` prints 58 MB and uses 130 MB.

### For the owner to decide
Each of these follows NOTES.md, but could cost the weaver a hem or some work.

1. **A hem is refused on a given tie-up, even with treadles to spare.**
   `draw 245 -r 4x4 -s 4 -t 6 -f 3 --threading 1234 --tie-up 12/23/34/41 --hem` exits 1, though two
   treadles are free and the ticket says to add them. This is the open question in NOTES.md.
2. **"Without retying" is said even where retying wouldn't help.** That same command with `-t 4`
   gives the same message, but this twill and its hem need six treadles however they're tied. For a
   weave, the words mean that another tie-up would do. Should too few treadles be reported first?
3. **Raising `-t` to make room for a hem can draw another weave.** `draw 70 -r 4x4 -s 4 -t 3 -f 3`
   is `..xx/x.x./x.x./xx..`, and with `--hem` it's refused: "the plan needs 4 treadles". With
   `-t 6`, `draw 70 --hem` succeeds, but draws `.xxx/xx.x/.x../x...`. Her weave is now 202, since a
   number belongs to its limits. Should the refusal point her to `find`?
4. **"The hem can't be woven" may be true only of the copy or the threading that was chosen,** and
   the message doesn't say that. The ticket forbids changing either for a hem.
   - Of the 248 weaves of `-r 4x4 -s 4 -t 6 -f 3`, 40 are refused a hem, such as 247. All 248 get one
     with `--threading 1234`.
   - With `-t 4 --threading 1234`, 28 are refused although a copy would fit with its hem. Weave 41
     "needs 5 treadles", but its copy `...x/..xx/.x.x/x.x.` has both hem picks among its four. She
     gets such a copy only by working out its `--tie-up` herself.

## 2027-01-08, at e55766f (a second look at the same code)

**No bug found.** I looked where the review above didn't.

### What I tried
- Looms built from a known cloth: 971 random sound grids up to 5x5, each on a scrambled threading of
  up to 24 ends and nine shafts, with ten treadles. `find` and `draw --hem` accepted every one.
  Weaving from the chart's marks alone gave that cloth and a plain hem, also where treadle 10 is used.
- The same loom written another way, for 248 of those: the threading rotated, reversed or typed
  twice, the shafts renumbered, and the treadles reordered. `list` offered the same numbers each
  time, and taking a treadle away never added one.
- All 89,434 swatches of the largest `list`, read back. Each is whole, in order, under its own number
  and sound, and no two are copies. Their copies add up to 17,564,070 grids, which is the number of
  sound 5x5 grids by a counting formula that visits no grid.
- Each oblong from 2x3 to 4x5 has the same count as its sideways form with `-s` and `-t` exchanged.
- Every command in README.md, as written, on a fresh clone. Options before the command, joined to
  their values or after `--`, and slips such as `-threading`, `4X4` and a tie-up typed with spaces.
- Output to a terminal, a non-blocking pipe and a reader that waits a minute, with a stop and resume,
  and in other locales: always the same bytes. A file cut short by a size limit gives a message and
  exit 101. Ctrl-C stops the largest `list` at once.

### For the owner to decide
The four questions above still stand, and this one bears on the first.

5. **Adding the hem's treadles to `--tie-up`, as README.md and NOTES.md advise, can change the copy
   that's drawn and its treadling.** Neither says so. With `-r 4x4 -s 4 -t 6 -f 2 --threading 1234`:
   - `draw 3 --tie-up 12/23/34/41` is `..xx/.xx./x..x/xx..`, treadled 1 4 2 3. Its hem is refused.
   - `draw 3 --tie-up 12/23/34/41/13/24 --hem` is `.x.x/..xx/x.x./xx..`, treadled 1 5 3 6. That's the
     same weave turned, so it lies another way on the warp.

   It's no bug, since the new tie-up makes the change and `--hem` doesn't. But she only wanted a hem,
   and the hem's ticket asks that the copy and the treadling stay. With `-t 6 -f 3` and
   `12/23/34/41/13`, adding `24` changes the copy or the treadling of 8 of the 17 weaves. Letting
   `--hem` add to a given tie-up would avoid this.
