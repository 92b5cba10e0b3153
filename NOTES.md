# Notes

## Open questions about the spec
- **What is a change of cutting direction?** It could be counted along a sheet's whole sequence, or
  only along the cuts that free one part. The limit is kept in both senses, for each sheet by itself.
  Directions are the sheet's own, and a cut that only trims a part counts like any other.
- **May the blade hang over an edge?** It may. If less than a blade's width is to come off, the cut
  shaves it away, and only what it removes is counted as lost. That suits a saw. A glass cutter
  can't break off a very narrow strip, and the spec gives no minimum for one.
- **What makes a leftover useful?** The user may give a smallest size. Smaller leftovers are still
  listed as remnants, so that the areas add up, but are marked as scrap.
- **What comes first when aims conflict?** Placing the most area of pieces, then starting the least
  area of sheets, then keeping large remnants.
- **Should a job that's too large for memory be refused?** It isn't, since the spec gives no limit and
  `plan` can't fail. The alternative is an option for the most parts that a plan may have.
- **Should the search grow with the job?** It stops growing at 200 parts, so that a large job stays
  quick. One job of 300,000 parts got no search, and used about a fifth more stock for each part than
  the same job did with 100,000.

## Rules that must always hold
1. Every cut runs right across a panel that I have in front of me at that point in the sequence.
2. When I've followed the sequence, I have each placed part at its exact size, and the remnants
   that were listed, and nothing else.
3. A part with a fixed grain is never turned.
4. Parts, remnants and blade losses add up exactly to each sheet's area, and none of them overlap.
5. I never have to change cutting direction on a sheet more often than I allowed.
6. Every piece that I asked for is either placed or reported as unplaced, and none is made twice.
7. The plan never uses a sheet that I don't have.
8. A sheet's tree shows me the same cuts and parts as its sequence.
9. No piece is left out while I still have a sheet or a remnant that could give it within my limit,
   and the reason that I'm given for one is true.
10. Every job gets a plan, if there's the memory for it. None stops my program with a panic.

## Other rules
- A sheet's sequence makes all of its first cuts, then all of the cuts in the resulting strips, and so
  on. The first cuts may run either way.
- Within a panel, the widest strips are cut first.
- A sheet's edges are taken to be clean, so none is trimmed. A part that reaches an edge needs no cut there.
- Every sheet has its grain the same way, relative to its width. Sheets cost only their area.
- A size of sheet with a quantity of 0 still counts when an unplaced piece's reason is chosen, so a
  piece that only fits that size is `out_of_stock`.
- A square part is never marked as turned.
