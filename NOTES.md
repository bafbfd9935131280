# Notes

## Open questions
- **What is a "turned" copy?** Taken as any way to turn the real cloth: a half turn, a quarter turn
  (warp becomes weft), or over to its back. A mirror image that no such turn gives is another weave.
  So 3/1 twill is one weave with its 1/3 back, but its Z and S forms are two.
- **Does "a repeat up to five by five" ask for the smaller repeats too?** Taken as one size, with
  each side from 1 to 5. A smaller weave counts only if it tiles that size: plain weave is among the
  4x4 weaves, and not among the 5x5 ones.
- **Should a number outlast a change of limits?** Taken as no. Weaves are numbered from 1 to the
  count, so a number means something only with the limits that it was given under.

## Rules that must always hold
1. No weave that I'm offered falls apart: no set of threads can lift free of the rest.
2. No thread passes unbound for longer than I allowed, on either face, even across the edges of the
   repeat.
3. My loom can weave what is drawn: it needs no more shafts or treadles than I have.
4. The printed threading, tie-up and treadling give exactly the grid that is drawn.
5. A shifted or turned copy of a weave always gets the same number, so nothing is counted twice.
6. No sound weave within my limits is left out of the count.

## Other rules
- A square weave that fits the loom only after a quarter turn is counted, and is drawn that way
  round. An oblong one isn't, since the turn would change the repeat that was asked for.
- The treadling is listed from the bottom pick up, so that the cloth on the loom looks as drawn.
- `find` doesn't tile a smaller grid to fill the repeat.
- A pick is woven with one treadle, so the treadles limit the distinct rows.
