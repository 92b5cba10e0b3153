# Reviews
Bugs 1 to 4 below have since been mended, and the owner has settled questions 1 to 6. NOTES.md and
README.md say what holds now.

## 2027-01-09, at 2412fc0
Three bugs, all in jobs that choose a first cut. Below, the choice is `:horizontal`, the effort is the
default, grain is fixed and there's one of each piece and sheet, unless it says otherwise. "Ample" is
1,000,000. A sheet is "swung" if it begins against the choice.

**Tried,** through a caller that isn't committed:
- 30,000 drawn jobs with trims, limits and exact fits, replayed by a separate checker. Each sequence
  gave what it listed, and no remnant could give an unplaced piece.
- 6,000 of those, with no choice, against the code from before the ticket. The plans were the same.
  Kitchens took the same time.
- 34,000 jobs with and without more stock, 880 long runs against their tenths and hundredths, 20,000
  one-piece jobs against every way to place the piece, and kitchens cut from earlier plans' remnants.
- An empty job, the largest lengths and quantities, three million parts, 10,000 offcuts, and README.md's
  examples. Nothing panicked, and the slowest took 33 s.

### Bug 1: a long run takes 26% to 29% more stock than its short run repeated
- **Input:** 900 pieces of 500 × 400 that may turn. Ample sheets of 2440 × 1220 and of 2400 × 1200.
  Blade 0, and two changes of direction.
- **Right:** at most 71 sheets. The same job with 90 pieces takes 7 of 2400 × 1200, none swung, and
  rule 11 allows 2% above ten times that. With only that size listed, the 900 take 70.
- **Got:** 88 of 2400 × 1200, of which 78 hold 10 parts where 13 fit. 9,000 pieces take 900 sheets,
  against 693 with only that size listed. With no limit on changes it's the same, and an effort of 100
  saves one sheet of the 88.
- It also happens with a blade of 3 and one change. Take 2,000 of 700 × 1200 and 2,000 of 500 × 300,
  which may turn, and 2,400 of 300 × 300, on ample 2440 × 1220 and 2440 × 1200. They take 1,075 sheets,
  and a hundredth of them takes 10.

### Bug 2: sheets are swung when no rule calls for it
The ticket says that each sheet begins with the chosen cut, on offcuts and in long runs too. NOTES.md
puts the choice before the aims. It warns that the search may miss a plan, but here the program finds
that plan for a smaller job.
- **Input:** 500 pieces of 450 × 1200, and 200 of 800 × 1200 that may turn. Ample sheets of
  2440 × 1220, and 100 of 2400 × 1200. Blade 0, and one change.
- **Right:** none swung. A hundredth of the job (5 and 2 pieces, and one smaller sheet) gets two sheets
  that both begin horizontally. A hundred copies of that keep every rule, as no smaller sheet is spare.
- **Got:** 88 of its 171 sheets begin with a vertical cut.
- **With one piece:** 400 × 400, on ample 2440 × 1220 and offcuts of 800 × 400, 700 × 600 and
  800 × 500. Blade 3, and one change. The right cuts are horizontal 400 and vertical 400 on the
  700 × 600, which is what it gives if the 800 × 500 isn't listed. It gave vertical 400 on the
  800 × 400, at efforts of 0, 10 and 1,000.

### Bug 3: listing an offcut that isn't used doubles the boards
- **Input:** a piece of 200 × 400, and four of 600 × 200 that may turn. Two boards of 1200 × 800, and
  an offcut of 1200 × 600. Blade 3, and two changes.
- **Right:** one board, which is what it takes if the offcut isn't listed. One board keeps rule 13 too:
  horizontal 606, vertical 600, 200 and 200, and horizontal 200, 200, 400 and 600. The program gives
  that plan if the pieces are listed as three of 600 × 200 and one of 200 × 600, with fixed grain.
- **Got:** both boards, 29% full between them, and the offcut unused. It's the same at an effort of
  1,000.

### For the owner to decide
README.md or NOTES.md allows each of these, so they aren't counted as bugs.
1. **Should a slightly smaller sheet outrank the choice?** This is NOTES.md's open question, and it
   isn't only about offcuts. With a blade of 3 and one change, 300 pieces of 700 × 1200 take 100 sheets
   of 2440 × 1220, none swung. List ample 2400 × 1200 as well, and all 100 sheets are swung, to save 3%.
   If the pieces may turn, none is swung, but they take 150 sheets, which is 50% more stock.
2. **Should a small piece get the last sheet because it keeps to the choice?** With pieces of 300 × 600
   and 100 × 100 on one sheet of 1000 × 600, only the small one is placed, and the other is
   `out_of_stock`. Both fit if the sheet is swung, as it would be for the large one alone.
3. **Does a cut along the very edge meet the choice?** With no limit on changes, 7 of the 84 boards for
   20 kitchens (2800 × 2070, trimmed by 10) had a vertical cut across more than 90% of the board, so
   they still have to be swung. With one change, none did. One drawn job's first cut took off 1 mm.
4. **Should a large job get more search by default?** With one change and no choice, 16,000 kitchen
   panels in 10,000 entries took 811 boards. Choosing horizontal took 780, and an effort of 1,000 took
   753, in 28 s.

## 2027-01-09, at 2b48a1c
One more bug. The code is as it was for the review above, so its three still stand. That one looked at
the choice of first cut, so this one looked mostly at jobs with no choice, and at short stock. Below,
there's no choice, the blade is 3, the effort is the default, grain is fixed and there's one of each
piece and sheet, unless it says otherwise.

**Tried,** through a caller that added the package as README.md says, and isn't committed:
- 20,000 jobs of up to seven parts against an exhaustive search. All but 13 got the best plan by the
  first two aims. Of 600 jobs drawn from a known layout, on just its sheets, 7 left something out.
- 2,400 jobs against themselves with one thing changed: a piece or a sheet dropped, a tighter limit, no
  turning, a useful size or a choice. And 900 jobs of two kinds on short stock.
- 2,200 long runs against their tenths, with trims, offcuts, short stock, no change of direction, or
  quantities that aren't round. And 800 against plain strips, or against their kinds planned apart.
- Racks of up to 2,000 offcuts, other units, reversed lists, and equal pieces listed one by one.
- 200 jobs on trimmed sheets against ones of the clean size. None took more sheets. In 5,000 one-piece
  jobs, a useful remnant was left whenever there could be one.
- 200 jobs in an optimized build and a development build. The plans were the same.
- 700 jobs of up to 300,000 parts, many of them exact fits. None panicked, and the slowest took 8 s. The
  eight slowest took about four times as long at four times the size. 100,000 entries took up to 14 s.

### Bug 4: short stock is left 60% full, where a plain grid of one piece fills 97%
The first aim is to place the most area. README.md warns that a better plan may exist, but here the
program finds it once a piece is taken off the list, and more effort doesn't help.
- **Input:** a piece of 1650 × 650, and 32 of 300 × 300. One board of 2440 × 1220, and one change.
- **Right:** all 32 small pieces, in four strips of eight, for an area of 2,880,000. The large one is
  `out_of_stock`. That's the layout it gives if the large one isn't listed.
- **Got:** the large piece and 8 small ones, for 1,792,500, with 24 `out_of_stock`. It's the same at
  efforts of 0, 100 and 1,000.
- A long run loses as much on every board. A hundred times the pieces and boards leaves out 2,400 small
  pieces, at each of those efforts, and with either choice of first cut.
- It also happens with no limit on changes. Take 60 of 140 × 130 and 240 of 70 × 80, on ten sheets of
  450 × 320 with a blade of 0. It places 1,092,000, where the small ones alone give 1,344,000.
- It's common with one change. I drew jobs with a large kind, and enough of a small kind to fill the
  stock. In 140 of 459, the small kind alone placed over 10% more. With two changes or no limit, that
  was so in 9 of 441.

### For the owner to decide
README.md allows each of these, so they aren't counted as bugs.

5. **Is rule 11 a rule or a target?** NOTES.md says that it must always hold, and README.md that it
   isn't promised for every job. With no choice, 4 of the 2,200 long runs were over its 2%, and the
   worst was 3.1%, where README.md's worst is 2.4%. That job has ample 2800 × 2070 and 3050 × 1220, and
   two changes. Its pieces are 4,999 of 390 × 480, 17,999 of 900 × 430, 5,999 each of 1410 × 130 and
   680 × 640, and, free to turn, 12,999 of 560 × 350 and 9,999 of 1260 × 750. They take 2,074 and 3,930
   boards. With one more of each piece, they take just 4,460 of the first size, which is less stock.
6. **May listing more stock make a plan cost more?** It can with no choice too, as in bug 3.
   - 8,000 of 700 × 1000 that may turn and 5,000 of 750 × 450, with one change, take 1,313 boards of
     3660 × 1830. List ample 2800 × 2070 as well, and they take 8% more stock.
   - A piece of 1400 × 700 and three of 800 × 350 that may turn go on an offcut of 1800 × 1200, beside
     five boards of 2440 × 1220. List five offcuts of 1900 × 700 as well, and they start a board, which
     is 38% more. An effort of 100 doesn't mend that, though 1,000 does.
   - Listing a rack of offcuts cost over 2% more stock in 22 of 300 jobs, and 7% at worst.
