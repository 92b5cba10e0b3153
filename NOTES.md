# Notes

## Rules that must always hold
1. Every cut runs right across a panel that I have in front of me at that point in the sequence.
2. When I've followed the sequence, I have each placed part at its exact size, and the remnants
   that were listed, and nothing else.
3. A sheet's tree shows me the same cuts and parts as its sequence.
4. A part with a fixed grain is never turned.
5. Parts, remnants and blade losses add up exactly to each sheet's area, and none of them overlap.
6. I never have to change cutting direction on a sheet more often than I allowed, either along its
   whole sequence or along the cuts that free one part. Directions are the sheet's own, and a cut
   that only trims a part or takes off a band counts like any other.
7. No part ever includes any of a rough band.
8. A remnant's trims are true: listed as stock with them, it has exactly the clean area that was left
   in it.
9. Every piece that I asked for is either placed or reported as unplaced, and none is made twice.
10. The plan never uses a sheet that I don't have.
11. No piece is left out while I still have a sheet or a remnant that could give it within my limit,
    and the reason that I'm given for one is true. What either could give goes by its clean area and
    the trimming that it needs.
12. At any effort, a plan on short stock places at least as much area as plain rows and columns of any
    one of its pieces would, within that piece's quantity and my limit on changes.
13. If I choose which way the first cut runs, each sheet's sequence begins with a cut that way, which
    may be one that takes off a band. The only exception is a sheet with a part that runs from edge to
    edge across my direction, so that there's no such cut to make. A sheet that begins against my
    choice is *swung*.
14. If every piece can be cut my way from a size that's in ample supply, no sheet is swung, at any
    effort.
15. My choice never turns a sheet: its width, height, grain and trims, and all positions on it, mean
    the same.
16. I'm never told to start a sheet when the same parts, lying the same way, fit a spare one that's
    smaller and neither wider nor taller, by their whole sizes. A sheet is spare if the plan doesn't
    use all of its quantity.
    - Parts fit if they'd all be in its clean area, with their positions measured from each clean
      area's top left corner. They're also moved if they only fit once their strips are closed up.
    - They go to the smallest sheet that will do, and the one that's freed is offered to any unplaced
      pieces.
    - The one exception is parts that begin with my chosen first cut where they are, but couldn't on
      the smaller sheet, because it has no band that runs my way and every cut my way would touch one
      of them. They stay where they are. If a cut could run between them, they move, and that cut
      comes first. A part that's the whole of the smaller sheet needs no cut, so it moves too.
17. Every job gets a plan, if there's the memory for it. None stops my program with a panic.
18. The same job always gets the same plan.

## Other rules
- If less than a blade's width is to come off, the cut shaves it away, and only what it removes is
  counted as lost. There's no narrowest strip.
- A size of sheet with a quantity of 0 still counts when an unplaced piece's reason is chosen, so a
  piece that only fits that size is `out_of_stock`.
- A piece is turned, or put on a larger sheet, if that avoids swinging a sheet and places as much.
  Other pieces may fill a sheet that has to be swung.
- Bands that run along a sheet's first cuts come off with those. The others come off each strip's ends,
  even if the limit would let them come off in one piece. A right or bottom band stays on whatever is
  beyond the last strip, and a part needs no cut at an edge that has no band.
- If a change of direction is allowed, a job takes about as long to plan as it would on untrimmed
  sheets of the clean size.
