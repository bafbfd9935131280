# Notes

## Open questions
None.

## Rules that must always hold
1. No weave that I'm offered falls apart: no set of threads can lift free of the rest.
2. No thread passes unbound for longer than I allowed, on either face, even across the edges of the
   repeat.
3. My loom can weave what is drawn: it needs no more shafts or treadles than I have.
4. The printed threading, tie-up and treadling give exactly the grid that is drawn, across the whole
   warp.
5. A shifted or turned copy of a weave always gets the same number, so nothing is counted twice.
6. Every sound weave within my limits has a number. If I give no set-up, none is left out of the
   count.
7. A plan never changes the threading or the tie-up that I gave.
8. Every numbered weave that fits my set-up is offered, and no other.
9. A weave has the same number with or without my set-up.
10. The two hem treadles make plain weave across the whole warp, on the threading that's printed.
11. Asking for a hem never changes the weave's number, the copy that's drawn, its threading or its
    own treadling.
12. I'm told to retie for a hem only when the weave as drawn and its hem fit my treadles together.
13. The treadles that I'm told to tie are just those that my tie-up lacks for plain weave across the
    whole warp.

## Other rules
- A turn is any turn of real cloth: a half turn, a quarter turn (warp becomes weft), or over to its
  back. Other mirror images are separate weaves. So 3/1 twill is one weave with its 1/3 back, but
  its Z and S forms are two.
- The repeat is one size. A smaller weave counts only if it tiles that size: plain weave is among
  the 4x4 weaves, and not among the 5x5 ones.
- `find` doesn't tile a small grid to fill the repeat. It refuses it for its size.
- A square weave that fits the loom only after a quarter turn is counted, and is drawn that way
  round. An oblong isn't turned on its side to fit, so 5x4 and 4x5 can have different weaves.
- A number belongs to its four limits. Weaves are numbered from 1 under each choice of them.
- The treadling is listed from the bottom pick up, so that the cloth on the loom looks as drawn.
- If an option is given twice, its last value is used.
- A pick is woven with one treadle, so the treadles limit the distinct rows.

With a set-up:
- A numbered weave fits if some copy with the repeat's own ends and picks can be woven across the
  whole warp on my threading, within my treadles. With a tie-up, each pick has to come from one of
  its treadles.
- `draw` and `list` show the usual grid if that itself fits. Otherwise they show the fitting copy
  whose written grid sorts first, with `.` before `x`.
- `list` packs the weaves that fit three to a row. If none fits, it says that no weave is within
  these limits.
- `draw` and `find` make their usual refusals before they ask whether a weave fits.
- The threading in words is mine, once through. The chart repeats it from the left edge, with a row
  for each shaft from 1 to my highest. Chart and cloth have their usual width, or my threading's if
  that's longer.
- Without a tie-up, there's a treadle for each distinct row, numbered from the top pick down, and
  none lifts an empty shaft.
- With a tie-up, the chart and the words show all of my treadles in my order, even unused ones, each
  with its shafts in rising order. Of two treadles tied alike, the treadling uses the first.
- In the chart, treadle 10's mark starts in its own column, and sticks out one place to the right.
- The heading's second line gives my highest shaft, and the number of treadles in the plan.

With `--hem`, which only `draw` takes:
- Counting ends from 1 at the left edge, the hem's first pick lifts just the odd ends, and its
  second just the even ends.
- A hem pick uses the first treadle of the plan that lifts exactly its shafts. If there's none, one
  is added after the others, the odd ends' first. It lifts no empty shaft, and is shown and counted
  like any other. None is added to a tie-up that I gave, even with treadles to spare (rule 7).
- The page's last line gives the odd ends' treadle, and then the even ends'.
- The hem isn't drawn in the cloth, and its join with the weave doesn't count as a float.
- `draw` makes its usual refusals first. Then it refuses the hem, for the first of these reasons:
  a shaft carries both an odd and an even end, as one always does if the threading's length is odd;
  the copy that's drawn and its hem have more different picks between them than I have treadles
  (rule 3); or my tie-up lacks a hem pick (rule 7).
- A shared shaft is the lowest such one. It's named with the plan's threading, once through, whether
  or not I gave that.
- The treadles that I'm told to tie are named with the odd ends' first, each with its shafts in
  rising order and no empty shaft.
- No other copy or threading is tried for a hem that's refused, even if one would allow it.
