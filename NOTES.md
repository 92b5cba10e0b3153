# Notes

## Open questions
None.

## Rules that must always hold
1. Every cut runs right across a panel that I have in front of me at that point in the sequence.
2. When I've followed the sequence, I have each placed part at its exact size, and the remnants
   that were listed, and nothing else.
3. A part with a fixed grain is never turned.
4. Parts, remnants and blade losses add up exactly to each sheet's area, and none of them overlap.
5. I never have to change cutting direction on a sheet more often than I allowed.
6. Every piece that I asked for is either placed or reported as unplaced, and none is made twice.
7. The plan never uses a sheet that I don't have.
8. A sheet's tree shows me the same cuts and parts as its sequence.
9. No piece is left out while I still have a sheet or a remnant that could give it within my limit,
   and the reason that I'm given for one is true. What either could give goes by its clean area and
   the trimming that it needs.
10. Every job gets a plan, if there's the memory for it. None stops my program with a panic.
11. (This is now a target, under "Other rules". The number is kept so that the others don't change.)
12. The same job always gets the same plan.
13. I'm never told to start a sheet when the same parts, lying the same way, fit a spare one that's
    smaller and neither wider nor taller, by their whole sizes. They fit if they'd all be in its clean
    area, with their positions measured from each clean area's top left corner. A sheet is spare if
    the plan doesn't use all of its quantity. The one exception is parts that begin with my chosen
    first cut where they are, but couldn't on the smaller sheet. They stay where they are.
14. No part ever includes any of a rough band.
15. A remnant's trims are true: listed as stock with them, it has exactly the clean area that was left
    in it.
16. If I choose which way the first cut runs, each sheet's sequence begins with a cut that way, which
    may be one that takes off a band. The only exception is a sheet with a part that runs from edge to
    edge across my direction, so that there's no such cut to make.
17. My choice never turns a sheet: its width, height, grain and trims, and all positions on it, mean
    the same. A job that makes no choice is planned just as if there were none to make.
18. A plan on short stock places at least as much area as plain rows and columns of any one of its
    pieces would, within that piece's quantity and my limit on changes.
19. If every piece can be cut my way from a size that's in ample supply, no sheet is swung, at any
    effort. A sheet is swung if it begins against my choice.

## Other rules
- When aims conflict, placing the most area of pieces comes first, then swinging the fewest sheets, then
  starting the least area of sheets, then keeping large remnants. The search may miss a better plan.
- A long run of a few kinds is planned about as well as a short run of them (rule 11). At the default
  effort, the target is no more than 2% above what repeating the plan for a tenth or a hundredth of it
  would take. Where stock is short, the saving goes to placing more. Some jobs miss the target.
- The limit on changes of direction is for each sheet by itself. It's kept both along the sheet's whole
  sequence and along the cuts that free one part. Directions are the sheet's own, and a cut that only
  trims a part or takes off a band counts like any other.
- The blade may hang over an edge. If less than a blade's width is to come off, the cut shaves it away,
  and only what it removes is counted as lost. There's no narrowest strip.
- The user may give the smallest size of a useful leftover. Smaller ones are still listed as remnants,
  so that the areas add up, but are marked as scrap. It's a remnant's clean area that has to meet
  that size, and one with no clean area is always scrap.
- Parts are also moved to a smaller spare sheet if they only fit it once their strips are closed up. They
  go to the smallest that will do, and the sheet that's freed is offered to any unplaced pieces.
- Parts couldn't begin my way on a smaller sheet (rule 13) if it has no band that runs my way, and every
  cut my way would touch one of them. If a cut could run between them, they move, and that cut comes
  first. A part that's the whole of the smaller sheet needs no cut, so it moves too.
- No job is refused for its size.
- The search grows with the job only as far as rule 11 needs. An effort of 0 makes no search, though
  rules 18 and 19 still hold.
- A sheet's sequence makes all of its first cuts, then all of the cuts in the resulting strips, and so
  on. The first cuts may run either way, unless the job chooses one. Later cuts always may.
- The sheets are planned for a choice of first cut. A piece is turned, or put on a larger sheet, if that
  keeps to the choice and places as much.
- The chosen first cut may take off no more than a band or a narrow spare edge, if that serves the aims
  and the limit allows the change of direction that follows.
- Where stock is short, a piece that needs a swung sheet competes by area like any other, and one that
  may turn lies right across a sheet if that places more. Other pieces may fill a swung sheet, but none
  is swung to save stock.
- Within a panel, a top or left band comes off first, and then the widest strips.
- A trim is the width of the rough band along one edge of a sheet, and what's inside the bands is its
  clean area. If opposite bands meet or overlap, the sheet gives nothing. A part may reach the very
  edge of the clean area, and needs no cut at an edge that has no band.
- The blade runs in the band, so the cut for a top or left band is at the trim less the blade's width.
  If that's 0 or negative, nothing is left on its near side, and only the band is lost.
- Bands that run along a sheet's first cuts come off with those. The others come off each strip's ends,
  even if the limit would let them come off in one piece. So with no change of direction, only bands
  that run along the cuts can come off, and one change is enough for any piece that fits the clean area.
- No cut is made in a panel that holds no part, so a remnant keeps its rough edges. A right or bottom
  band stays on whatever is beyond the last strip.
- If a change of direction is allowed, a job takes about as many sheets, and about as long, as it would
  on untrimmed sheets of the clean size.
- Every sheet has its grain the same way, relative to its width. Sheets cost only their whole area,
  bands included. "Fullest first" and "largest first" go by whole areas too.
- A size of sheet with a quantity of 0 still counts when an unplaced piece's reason is chosen, so a
  piece that only fits that size is `out_of_stock`.
- A square part is never marked as turned.
