# sheetcut
sheetcut is a Stet package that works out how to cut rectangular pieces from stock sheets. It's for
saws, glass cutters and paper trimmers, which can only cut all the way across whatever is in front of
them. You list the pieces that you want and the sheets that you have. It tells you where each part
lies, which cuts to make in what order, what's left over, and which pieces it couldn't place.

It allows for the blade's width, the grain, rough edges, the way that the first cut runs and a limit
on changes of cutting direction. It favors a few large remnants over many scraps.

## Planning a job
In your project's folder, add the package with `stet add PATH/TO/THIS/FOLDER shop/sheetcut`. Then save
this program as src/main.stet, and run it with `stet run src/main.stet`.

```stet
import shop/sheetcut { Job, Piece, Sheet, plan }

fn main() {
  job = Job {
    pieces: [
      Piece { name: "door", width: 700, height: 400, quantity: 2 },
      Piece { name: "back", width: 400, height: 500, may_turn: true },
    ],
    sheets: [Sheet { width: 2440, height: 1220 }],
    blade_width: 3,
    max_direction_changes: 1,
  }

  result = plan(job)
  for layout in result.layouts {
    for cut in layout.cuts {
      Console.print("{cut.direction} cut at {cut.offset} in {cut.panel.width} x {cut.panel.height}")
    }

    for part in layout.parts {
      Console.print("{job.pieces[part.piece].name} at ({part.rect.x}, {part.rect.y})")
    }
  }

  for entry in result.unplaced {
    Console.print("{entry.quantity} {job.pieces[entry.piece].name} left out: {entry.reason}")
  }
}
```

It prints:

```text
horizontal cut at 400 in 2440 x 1220
vertical cut at 700 in 2440 x 400
vertical cut at 700 in 1737 x 400
vertical cut at 500 in 1034 x 400
door at (0, 0)
door at (703, 0)
back at (1406, 0)
```

demo/main.stet is a longer example, which prints the steps for a bookcase. Run it from this folder
with `stet run demo/main.stet`.

## The job
Lengths are whole numbers up to 1,000,000,000, in any one unit, such as tenths of a millimeter or
64ths of an inch. One that's out of range panics, so pass a user's number through `Length.of`, or
`Distance.of` if it may be 0.

| Field | Meaning |
|-|-|
| `pieces` | Each piece has a `width`, a `height` and a `quantity` (1 by default). Unless it says `may_turn: true`, its grain is fixed, and its width lies along the sheet's width. |
| `sheets` | The stock can be any mix of sizes. Each has a `quantity` (1 by default), which can be huge if the supply is unlimited, and a `trim` (none by default). Every sheet has its grain the same way, relative to its width. |
| `blade_width` | Each cut removes this much. It's 0 for a knife or a glass cutter. |
| `max_direction_changes` | The direction may change this often in each sheet's sequence. 0 only cuts strips, 1 also cuts those to length, and 2 also trims the results. By default there's no limit. |
| `useful_size` | A leftover is worth keeping if its clean area is at least this large, either way around. By default, any clean area is enough. |
| `first_cut` | Each sheet's first cut runs this way, which is `:horizontal` or `:vertical`. The default is `none`, which allows either. |

## The plan
`plan(job)` returns one layout for each sheet to be cut, fullest first by the share of it that
becomes parts. A *part* is one copy of a piece, in its place on a sheet. Pieces and sheets are named
by their indexes in the job, and positions are measured from the sheet's top left corner.

| A layout's | Meaning |
|-|-|
| `sheet` | It's cut from this entry in the stock. |
| `parts` | Each part has its piece and its rectangle, and says whether it's turned. |
| `cuts` | This is the sequence. It makes all of the sheet's first cuts, then all of those in the resulting strips, and so on. Each names the `panel` to cut, the `direction`, and the `offset` from that panel's top or left edge to the near side of the blade. It also has the rectangles that result: the blade's `loss`, and the `near` and `far` sides, each of which is none if the blade leaves nothing there. |
| `tree` | It shows the same cuts as `strips` within strips, down to each `part`. A `trim` is the cut for a top or left band, and holds the tree for what's beyond it. |
| `remnants` | Every leftover is listed, largest first, with its own `trim`. One that isn't marked `is_useful` is scrap. |
| `part_area()`, `remnant_area()`, `blade_loss()` | These three areas add up to the sheet's. |

The plan also lists the pieces that are `unplaced`, each with its quantity and a reason. A piece is
`too_large` if it fits no sheet, and `needs_direction_change` if it only fits with a change that the
job doesn't allow. It's `out_of_stock` if no room was found for it.

A plan aims first to place the most area, then to begin the fewest sheets against a chosen first cut,
then to start the least area of stock, and then to leave large useful remnants. So on short stock, a
large piece is left out if the search finds that smaller ones place more. A plan never places less
than plain rows and columns of any one piece would, within that piece's quantity and the limit on
changes.

The same job always gets the same plan, but it comes from a search, so a better one may exist.
`plan(job, effort: 100)` searches ten times as long as the default, and an effort of 0 only makes a
few greedy passes. Before you plan a huge job, read "Limits of the search" and "Time and memory" below.

## Trimming rough edges
A sheet's `trim` gives the width of the rough band along each edge, as in `Trim { top: 12, left: 5 }`
or `Trim.all_round(10)`. Parts lie wholly in the clean area inside the bands, and may reach its very
edge. The blade runs in the band, so a trim includes the blade's width.

```stet
import shop/sheetcut { Job, Piece, Sheet, Trim, plan }

fn main() {
  job = Job {
    pieces: [Piece { name: "top", width: 2420, height: 400 }],
    sheets: [Sheet { width: 2440, height: 1220, trim: Trim.all_round(10) }],
    blade_width: 3,
    max_direction_changes: 1,
  }

  // The part is at (10, 10). Horizontal cuts at 7 and 400 rip its strip, and vertical ones at 7 and
  // 2420 trim that strip's ends.
  layout = plan(job).layouts[0]
  for cut in layout.cuts { Console.print("{cut.direction} cut at {cut.offset}") }

  // The largest remnant is 2440 x 807, and is still rough on every edge but its top.
  remnant = layout.remnants[0]
  offcut = Sheet { width: remnant.rect.width, height: remnant.rect.height, trim: remnant.trim }
  next = Job { ..job, pieces: [Piece { width: 2420, height: 797 }], sheets: [offcut] }
  Console.print("the offcut gives {plan(next).layouts[0].parts.size} more")
}
```

- Trimming takes ordinary cuts, which count toward `max_direction_changes`. One change is enough for
  any piece that fits the clean area. With none, only bands that run along the cuts can come off.
- A top or left band comes off before the strips beside it, at an offset of the trim less the blade's
  width. If that's 0 or negative, the blade hangs over the edge and only the band is lost. Otherwise
  what's left of the band is a remnant.
- No cut is made in a panel that holds no part, so a remnant may keep rough edges. Its `trim` says how
  far each band reaches into it.
- Positions are still from the whole sheet's corner, and a sheet costs its whole area. "Fullest first"
  and "largest first" go by whole areas too.
- A piece that fits no sheet's clean area is `too_large`. If a sheet's opposite bands meet or overlap,
  it gives nothing.

## Choosing the first cut
A beam saw is loaded one way. Set `first_cut`, and each sheet's sequence begins with a cut that runs
that way, on offcuts as well as boards and at every effort, unless it has to be swung (see below). A
horizontal cut runs along the sheet's width.

```stet
import shop/sheetcut { Job, Piece, Sheet, plan }

fn main() {
  job = Job {
    pieces: [Piece { width: 300, height: 200 }],
    sheets: [Sheet { width: 1000, height: 600 }],
    blade_width: 3,
    max_direction_changes: 1,
    first_cut: :horizontal,
  }

  // A horizontal cut at 200, and then a vertical one at 300. With :vertical, that one comes first.
  for cut in plan(job).layouts[0].cuts { Console.print("{cut.direction} cut at {cut.offset}") }
}
```

- The choice never turns a sheet. Its sizes, grain and trims, and all positions, mean the same.
- A cut that takes off a band may be the first, and a part that's the whole sheet still takes none.
- Later cuts may run either way. If two changes of direction are allowed, the first cut may take off
  only a band or a narrow spare edge.
- The sheets are planned for the choice, but it can cost stock. On drawn kitchens and long runs, it
  took about 10% more boards with one change of direction, and up to about 2% more with two or more.

**A part that runs right across its sheet leaves no cut to make,** as one of 300 × 600 would on the
sheet above. Such a sheet is *swung*: it begins the other way, which its `cuts[0].direction` shows.

- Placing the most area comes first. Where stock is short, a piece that needs a swung sheet competes
  by area like any other, and one that may turn lies right across a sheet if that places more.
- Swinging the fewest sheets comes before saving stock. So a piece of 700 × 600 starts a board, rather
  than swing an offcut of 800 × 600.
- If every piece can be cut the chosen way from a size that's in ample supply, no sheet is swung, at
  any effort.

## How sure it is
**These rules are proved** for every job and every effort. The claims are on `plan`, and
src/rules.stet has their exact words.
- `plan` comes to an end and doesn't panic, within the limits below.
- Each cut runs from edge to edge of the sheet, or of a panel that earlier cuts have freed. It removes
  the blade's width, or less if the blade hangs over an edge.
- Following the sequence leaves exactly the listed parts and remnants, and at least one part.
- The tree has exactly the sequence's cuts and the listed parts, each in the same place. Within a
  panel, its widest strips come first.
- Parts, remnants and blade losses add up to the sheet's area. They cover all of it, never overlap,
  and never stick out.
- Each part has its piece's exact size. One with a fixed grain is never turned, and a square one is
  never marked as turned.
- No part includes any of a rough band.
- Each remnant's trims are how far the sheet's bands reach into it. Listed as stock with them, it has
  exactly the clean area that was left in it.
- No sheet's sequence changes direction more often than allowed, trimming included.
- If the job chose a horizontal first cut, each sheet begins with one, unless it holds a part that's as
  high as the sheet. The same goes for a vertical cut, and a part that's as wide as the sheet.
- The placed and unplaced quantities of each piece add up to what was asked for, and no more sheets
  are used than there are.
- A piece is only left out if no unused sheet could give it, allowing for that sheet's trims and the
  limit on changes of direction.
- No sheet is started if its parts, arranged just as they are, would fit the clean area of a smaller
  unused one. Smaller means that the whole sheet has less area, and is neither wider nor taller. The
  one exception is parts that begin with the chosen first cut, but couldn't on the smaller sheet: it
  has no band that runs that way, and every such cut would touch a part. A part that's the whole of the
  smaller sheet needs no cut, so it's no exception.
- `unplaced` has one entry for each piece that isn't fully placed, in the job's order, with a true
  reason.
- The layouts come fullest first, and the remnants largest first. A remnant `is_useful` just when it
  has a clean area that meets `useful_size`.

**The proofs have these limits.**
- They say nothing of time or memory. Ten million parts take about 6 GB, and no job is refused for
  its size, so check the quantities if they come from a user.
- One panic isn't ruled out. The search's count of its work would overflow after centuries.
- They don't say that a sheet is well used. A plan with one part on each sheet could meet them, and so
  could one whose parts would fit a smaller sheet if they were rearranged. `out_of_stock` only means
  that the sheets which could give the piece have all been started, or that there are none.
- They don't say how many sheets begin against the chosen first cut. One may do so when another plan
  would avoid it, so look at each layout's first cut. Nor do they say how much that cut takes off.
- They take Stet's standard library and `random` as given.

Sizes, grain, changes of direction and counts are also checked on every call. Those checks are
proved never to fail, and only matter in a build of changed code that hasn't been proved.

**The rest is only tested.**
- Small puzzles and kitchens of 80 panels test how much is placed, how little stock is started and how
  large the remnants are.
- Short stock gives at least as much as a plain grid of any one piece.
- A long run of a few kinds is planned about as well as a short one.
- No unplaced piece could be cut from a remnant, within the limit on changes of direction.
- None of a limited number of direction changes is used up where no cut is made.
- The sequence takes the tree one level at a time.
- A top or left band comes off just before the strips beside it, at the offset given above, and no cut
  is made in a panel that holds no part.
- With a change of direction allowed, trimmed sheets go about as far as ones of their clean size.
- Sheets are well filled for a chosen first cut. As few are swung as will place the most, and none is
  if an ample size gives every piece the chosen way.
- Moving parts to a smaller sheet takes none of them off, and never swings a sheet.
- The same job gets the same plan.
- Time grows in step with the quantities, even with a rack of offcuts in stock.
- A million parts, 10,000 different pieces and a tree 100,000 levels deep can be planned.

The tests also carry out generated jobs' plans on a grid, which would show a rule that's misworded.

To check all of this, run `stet prove --thorough` and then `stet test --thorough --scripts`.

## Limits of the search
- A piece that's `out_of_stock` might fit in a better plan than the search found.
- Listing more stock can make a plan cost more. A second size once cost a long run 8%, and some offcuts
  cost a job of four parts 38%.
- Avoid an effort of 0 if only one change of direction is allowed, since that can take two or three
  times the stock.
- Raise the effort for a job of many thousands of different pieces, since the search gets no more time
  than for 200, and the greedy passes may use it all.

A long run of a few kinds needn't be split by hand. A job of over 200 parts is first planned with a
tenth of each quantity, and the search starts from ten copies of that plan. A piece or a sheet with a
quantity under 10 is left out of that tenth, so list equal ones once, with a quantity.

At the default effort, the target for a long run is at most 2% more stock than repeating the plan for
a tenth or a hundredth of it would take. Where stock is short, the saving goes to placing more.
test/long_runs.stet measures 18 drawn long runs, with ample stock, short stock or two sizes of sheet,
and on average they take under 0.3% more for what they place. The target isn't promised for every job.
Of 2,200 other drawn jobs, 4 missed it, and the worst took 3.1% more.

## Time and memory
In bench/main.stet, a job of 100 pieces takes about 0.3 s, one of 10,000 under a second, and a million
equal cards 2 s. Time grows in step with the quantities, but with the square of the number of entries
in `pieces` and `sheets`. 100,000 entries in `pieces` took up to 30 s, and about two minutes with as
many offcuts in `sheets`.

A job that leaves a piece `out_of_stock` is searched twice, so short stock takes two or three times as
long as those figures. It may take about four times as long if sheets may also be swung.

A plan takes about 600 bytes for each part while it's being made.

## Reading the code
Start with src/search.stet, which has the outline of the search. The search improves a *packing*
(src/packing.stet), which has a *draft* of the cuts for each sheet (src/draft.stet). Then src/plan.stet
turns those drafts into layouts. NOTES.md lists the rules that any change has to keep.
