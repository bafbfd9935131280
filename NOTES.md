# Notes

## Open questions
- **What is a "turned" copy?** Taken as any way to turn the real cloth: a half turn, a quarter turn
  (warp becomes weft), or over to its back. A mirror image that no such turn gives is another weave.
  So 3/1 twill is one weave with its 1/3 back, but its Z and S forms are two.
- **Does "a repeat up to five by five" ask for the smaller repeats too?** Taken as one size, with
  each side from 1 to 5. A smaller weave counts only if it tiles that size: plain weave is among the
  4x4 weaves, and not among the 5x5 ones. Nor is 2/2 twill. The alternative is to count every size
  up to the one given, with each cloth once.
- **Should `find` take a grid that tiles the repeat?** Taken as no. With `-r 4x4 -s 4 -t 4 -f 2`,
  `find x./.x` is refused for its size, though plain weave is number 7. The alternative is to tile
  the grid, and give that number.
- **Does an oblong weave count if it fits the loom only on its side?** Taken as no, since the turn
  would change the repeat that was asked for. With `-s 4 -t 6 -f 3`, 5x4 has 329 weaves and 4x5 has
  1,159, so the weaver has to ask both ways round. The alternative is to give both the same weaves,
  and draw each the way round that fits, as is done for squares.
- **Should a number outlast a change of limits?** Taken as no. Weaves are numbered from 1 to the
  count, so a number means something only with the limits that it was given under. On a 4x4 repeat
  with `-s 4 -t 4`, 2/2 twill is number 4 with `-f 2`, and 245 with `-f 3`. The alternative is a
  fixed number for each weave, which would leave gaps in a list.

## Rules that must always hold
1. No weave that I'm offered falls apart: no set of threads can lift free of the rest.
2. No thread passes unbound for longer than I allowed, on either face, even across the edges of the
   repeat.
3. My loom can weave what is drawn: it needs no more shafts or treadles than I have.
4. The printed threading, tie-up and treadling give exactly the grid that is drawn.
5. A shifted or turned copy of a weave always gets the same number, so nothing is counted twice.
6. No sound weave within my limits is left out of the count.

## Other rules
- A square weave that fits the loom only after a quarter turn is counted, and is drawn that way
  round.
- The treadling is listed from the bottom pick up, so that the cloth on the loom looks as drawn.
- If an option is given twice, its last value is used.
- A pick is woven with one treadle, so the treadles limit the distinct rows.
