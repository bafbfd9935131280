# Notes

## Open questions
None.

## Rules that must always hold
1. No weave that I'm offered falls apart: no set of threads can lift free of the rest.
2. No thread passes unbound for longer than I allowed, on either face, even across the edges of the
   repeat.
3. My loom can weave what is drawn: it needs no more shafts or treadles than I have.
4. The printed threading, tie-up and treadling give exactly the grid that is drawn, across the whole
   warp.
5. A weave and all of its shifted or turned copies have one number, with or without my set-up, so
   nothing is counted twice.
6. Every sound weave within my limits has a number. I'm offered all of those if I give no set-up,
   and otherwise just the ones that fit it.
7. A plan never changes the threading or the tie-up that I gave.
8. The two hem treadles make plain weave across the whole warp, on the threading that's printed.
9. Asking for a hem never changes the weave's number, the copy that's drawn, its threading or its
   own treadling.
10. I'm told to retie for a hem only when the weave as drawn and its hem fit my treadles together,
    and then to tie just the treadles that my tie-up lacks for plain weave across the whole warp.

## Other rules
Which weaves there are:
- A turn is any turn of real cloth: a half turn, a quarter turn (warp becomes weft), or over to its
  back. Other mirror images are separate weaves. So 3/1 twill is one weave with its 1/3 back, but
  its Z and S forms are two.
- The repeat is one size. A smaller weave counts only if it tiles that size: plain weave is among
  the 4x4 weaves, and not among the 5x5 ones.
- A square weave that fits the loom only after a quarter turn is counted, and is drawn that way
  round. An oblong isn't turned on its side to fit, so 5x4 and 4x5 can have different weaves.
- A pick is woven with one treadle, which has to be one of mine if I gave a tie-up.
- Where the copy that's shown is the one whose written grid sorts first, `.` comes before `x`.

The plan:
- The treadling is listed from the bottom pick up, so that the cloth on the loom looks as drawn.
- Without a tie-up, there's a treadle for each distinct row, numbered from the top pick down.
- With a tie-up, the chart and the words show all of my treadles, even unused ones.
- Of two treadles tied alike, the weave and the hem both use the first.
- If a hem adds two treadles, the odd ends' comes first. They're counted like any other.
- A treadle's shafts are named in rising order, and none is empty, in a plan or in a message.
- A threading is written once through, in the plan's words or in a message.

The page and the list:
- With a set-up, the heading's second line gives my highest shaft, and the number of treadles in the
  plan.
- The chart repeats my threading from the left edge, with a row for each shaft from 1 to my highest.
  Chart and cloth have their usual width, or my threading's if that's longer.
- In the chart, treadle 10's mark starts in its own column, and sticks out one place to the right.
- `list` packs the weaves that are offered three to a row. If there are none, it says that no weave
  is within these limits.

The command line:
- If an option is given twice, its last value is used.
- `draw` and `find` first refuse a number or a grid that the four limits rule out, and then a weave
  that doesn't fit my set-up. Only after that does `draw` look for a hem.
