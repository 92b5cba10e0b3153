# Reviews

## 2027-01-09, at 2412fc0
Three bugs, all in jobs that choose a first cut. Below, the choice is `:horizontal`, the effort is the
default, grain is fixed and there's one of each piece and sheet, unless it says otherwise. "Ample" is
1,000,000. A sheet is "swung" if it begins against the choice.

**Tried,** through a caller that isn't committed:
- 30,000 drawn jobs with trims, limits and exact fits, replayed by a separate checker. Each sequence
  gave what it listed, and no remnant could give an unplaced piece.
- 6,000 of those, with no choice, against the code from before the ticket. The plans were the same.
  Kitchens took the same time.
- 34,000 jobs with and without more stock, 880 long runs against their tenths and hundredths, 20,000
  one-piece jobs against every way to place the piece, and kitchens cut from earlier plans' remnants.
- An empty job, the largest lengths and quantities, three million parts, 10,000 offcuts, and README.md's
  examples. Nothing panicked, and the slowest took 33 s.

### Bug 1: a long run takes 26% to 29% more stock than its short run repeated
- **Input:** 900 pieces of 500 × 400 that may turn. Ample sheets of 2440 × 1220 and of 2400 × 1200.
  Blade 0, and two changes of direction.
- **Right:** at most 71 sheets. The same job with 90 pieces takes 7 of 2400 × 1200, none swung, and
  rule 11 allows 2% above ten times that. With only that size listed, the 900 take 70.
- **Got:** 88 of 2400 × 1200, of which 78 hold 10 parts where 13 fit. 9,000 pieces take 900 sheets,
  against 693 with only that size listed. With no limit on changes it's the same, and an effort of 100
  saves one sheet of the 88.
- It also happens with a blade of 3 and one change. Take 2,000 of 700 × 1200 and 2,000 of 500 × 300,
  which may turn, and 2,400 of 300 × 300, on ample 2440 × 1220 and 2440 × 1200. They take 1,075 sheets,
  and a hundredth of them takes 10.

### Bug 2: sheets are swung when no rule calls for it
The ticket says that each sheet begins with the chosen cut, on offcuts and in long runs too. NOTES.md
puts the choice before the aims. It warns that the search may miss a plan, but here the program finds
that plan for a smaller job.
- **Input:** 500 pieces of 450 × 1200, and 200 of 800 × 1200 that may turn. Ample sheets of
  2440 × 1220, and 100 of 2400 × 1200. Blade 0, and one change.
- **Right:** none swung. A hundredth of the job (5 and 2 pieces, and one smaller sheet) gets two sheets
  that both begin horizontally. A hundred copies of that keep every rule, as no smaller sheet is spare.
- **Got:** 88 of its 171 sheets begin with a vertical cut.
- **With one piece:** 400 × 400, on ample 2440 × 1220 and offcuts of 800 × 400, 700 × 600 and
  800 × 500. Blade 3, and one change. The right cuts are horizontal 400 and vertical 400 on the
  700 × 600, which is what it gives if the 800 × 500 isn't listed. It gave vertical 400 on the
  800 × 400, at efforts of 0, 10 and 1,000.

### Bug 3: listing an offcut that isn't used doubles the boards
- **Input:** a piece of 200 × 400, and four of 600 × 200 that may turn. Two boards of 1200 × 800, and
  an offcut of 1200 × 600. Blade 3, and two changes.
- **Right:** one board, which is what it takes if the offcut isn't listed. One board keeps rule 13 too:
  horizontal 606, vertical 600, 200 and 200, and horizontal 200, 200, 400 and 600. The program gives
  that plan if the pieces are listed as three of 600 × 200 and one of 200 × 600, with fixed grain.
- **Got:** both boards, 29% full between them, and the offcut unused. It's the same at an effort of
  1,000.

### For the owner to decide
README.md or NOTES.md allows each of these, so they aren't counted as bugs.
1. **Should a slightly smaller sheet outrank the choice?** This is NOTES.md's open question, and it
   isn't only about offcuts. With a blade of 3 and one change, 300 pieces of 700 × 1200 take 100 sheets
   of 2440 × 1220, none swung. List ample 2400 × 1200 as well, and all 100 sheets are swung, to save 3%.
   If the pieces may turn, none is swung, but they take 150 sheets, which is 50% more stock.
2. **Should a small piece get the last sheet because it keeps to the choice?** With pieces of 300 × 600
   and 100 × 100 on one sheet of 1000 × 600, only the small one is placed, and the other is
   `out_of_stock`. Both fit if the sheet is swung, as it would be for the large one alone.
3. **Does a cut along the very edge meet the choice?** With no limit on changes, 7 of the 84 boards for
   20 kitchens (2800 × 2070, trimmed by 10) had a vertical cut across more than 90% of the board, so
   they still have to be swung. With one change, none did. One drawn job's first cut took off 1 mm.
4. **Should a large job get more search by default?** With one change and no choice, 16,000 kitchen
   panels in 10,000 entries took 811 boards. Choosing horizontal took 780, and an effort of 1,000 took
   753, in 28 s.
