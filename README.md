# sheetcut
A Stet package that arranges rectangular pieces on stock sheets so that edge-to-edge cuts can free
them all, as a saw, a glass cutter or a paper trimmer has to. It allows for the blade's width, the
grain, rough edges, the way that the first cut runs and a limit on changes of cutting direction, and it
favors a few large remnants over many scraps.

Add it to your project with `stet add PATH/TO/THIS/FOLDER shop/sheetcut`.

```stet
import shop/sheetcut { Job, Piece, Sheet, plan }

fn main() {
  job = Job {
    pieces: [
      Piece { name: "door", width: 700, height: 400, quantity: 2 },
      Piece { name: "back", width: 400, height: 500, may_turn: true },
    ],
    sheets: [Sheet { width: 2440, height: 1220 }],
    blade_width: 3,
    max_direction_changes: 1,
  }

  result = plan(job)
  for layout in result.layouts {
    for cut in layout.cuts {
      Console.print("{cut.direction} cut at {cut.offset} in {cut.panel.width} x {cut.panel.height}")
    }

    for part in layout.parts {
      Console.print("{job.pieces[part.piece].name} at ({part.rect.x}, {part.rect.y})")
    }
  }

  for entry in result.unplaced {
    Console.print("{entry.quantity} {job.pieces[entry.piece].name} left out: {entry.reason}")
  }
}
```

demo/main.stet is a longer example, which prints the steps for a bookcase.

## The job
Lengths are whole numbers up to 1,000,000,000, in any one unit, such as tenths of a millimeter or
64ths of an inch. One that's out of range panics, so pass a user's number through `Length.of`, or
`Distance.of` if it may be 0.

| Field | Meaning |
|-|-|
| `pieces` | Each has a `width`, a `height` and a `quantity` (1 by default). Unless it says `may_turn: true`, its grain is fixed, and its width lies along the sheet's width. |
| `sheets` | The stock, in any mix of sizes. Each has a `quantity` (1 by default), which can be huge if the supply is unlimited, and a `trim` (none by default). |
| `blade_width` | What each cut removes. It's 0 for a knife or a glass cutter. |
| `max_direction_changes` | How often the direction may change in each sheet's sequence. 0 only cuts strips, 1 also cuts those to length, and 2 also trims the results. By default there's no limit. |
| `useful_size` | The smallest clean area of a leftover that's worth keeping, either way around. By default, any is. |
| `first_cut` | The way that each sheet's first cut runs: `:horizontal`, `:vertical`, or `none` for either, which is the default. |

## The plan
`plan(job)` returns one layout for each sheet to be cut, fullest first by the share of it that
becomes parts, and the pieces that are `unplaced`, each with its quantity and a reason: `too_large`,
`needs_direction_change` or `out_of_stock`. Pieces and sheets are named by their indexes in the job,
and positions are measured from the sheet's top left corner.

| A layout's | Holds |
|-|-|
| `sheet` | Which stock it's cut from. |
| `parts` | Each part's piece and rectangle, and whether it's turned. |
| `cuts` | The sequence. Each names the `panel` to cut, the `direction`, and the `offset` from that panel's top or left edge to the near side of the blade. It also has the rectangles that result: the blade's `loss`, and the `near` and `far` sides, each of which is none if the blade leaves nothing there. |
| `tree` | The same cuts, as `strips` within strips, down to each `part`. A `trim` is the cut for a top or left band, and holds the tree for what's beyond it. |
| `remnants` | Every leftover, largest first, with its own `trim` and whether it `is_useful`. |
| `part_area()`, `remnant_area()`, `blade_loss()` | Three areas that add up to the sheet's. |

It aims to place the most area, then to keep to any chosen first cut, then to start the least area of
stock, and then to leave large useful remnants. It searches, so a better plan may exist, and a piece
that's `out_of_stock` might fit in one. For the same reason, listing more stock can make a plan cost
more. A second size once cost a long run 8%, and some offcuts cost a job of four parts 38%.

On short stock, a large piece is left out if the search finds that smaller ones place more. A plan
never places less than plain rows and columns of any one piece would, within that piece's quantity and
the limit on changes. A job that leaves a piece `out_of_stock` is searched twice, so it takes two or
three times as long as the figures below.

The same job always gets the same plan. `plan(job, effort: 100)` searches ten times as long as the
default, and an effort of 0 only makes a few greedy passes.

A job of over 200 parts is first planned with a tenth of each quantity, and the search starts from ten
copies of that plan. So a long run of a few kinds needn't be split by hand. test/long_runs.stet
measures the stock that 18 drawn long runs take for what they place, against the better of a tenth and
a hundredth of each. It's under 0.3% more on average, with ample stock, short stock or two sizes of
sheet. The target is at most 2% more, and it isn't promised for every job. Of 2,200 other drawn jobs,
4 missed it, and the worst took 3.1% more.

A piece or a sheet with a quantity under 10 is left out of that tenth, so list equal ones once, with a
quantity. Raise the effort for a job of many thousands of different pieces, since the search gets no
more time than for 200, and the greedy passes may use it all. And avoid an effort of 0 if only one
change of direction is allowed, since that can take two or three times the stock.

In bench/main.stet, a job of 100 pieces takes about 0.3 s, one of 10,000 under a second, and a million
equal cards 2 s. Time grows in step with the quantities, but with the square of the number of entries
in `pieces` and `sheets`. 100,000 entries in `pieces` took up to 30 s, and about two minutes with as
many offcuts in `sheets`. A plan takes about 600 bytes for each part while it's being made.

## Trimming rough edges
A sheet's `trim` gives the width of the rough band along each edge, as in `Trim { top: 12, left: 5 }`
or `Trim.all_round(10)`. Parts lie wholly in the clean area inside the bands, and may reach its very
edge. The blade runs in the band, so a trim includes the blade's width.

```stet
import shop/sheetcut { Job, Piece, Sheet, Trim, plan }

fn main() {
  job = Job {
    pieces: [Piece { name: "top", width: 2420, height: 400 }],
    sheets: [Sheet { width: 2440, height: 1220, trim: Trim.all_round(10) }],
    blade_width: 3,
    max_direction_changes: 1,
  }

  // The part is at (10, 10). Horizontal cuts at 7 and 400 rip its strip, and vertical ones at 7 and
  // 2420 trim that strip's ends.
  layout = plan(job).layouts[0]
  for cut in layout.cuts { Console.print("{cut.direction} cut at {cut.offset}") }

  // The largest remnant is 2440 x 807, and is still rough on every edge but its top.
  remnant = layout.remnants[0]
  offcut = Sheet { width: remnant.rect.width, height: remnant.rect.height, trim: remnant.trim }
  next = Job { ..job, pieces: [Piece { width: 2420, height: 797 }], sheets: [offcut] }
  Console.print("the offcut gives {plan(next).layouts[0].parts.size} more")
}
```

- Trimming takes ordinary cuts, which count toward `max_direction_changes`. One change is enough for
  any piece that fits the clean area. With none, only bands that run along the cuts can come off.
- A top or left band comes off before the strips beside it, at an offset of the trim less the blade's
  width. If that's 0 or negative, the blade hangs over the edge and only the band is lost. Otherwise
  what's left of the band is a remnant.
- No cut is made in a panel that holds no part, so a remnant may keep rough edges. Its `trim` says how
  far each band reaches into it.
- Positions are still from the whole sheet's corner, and a sheet costs its whole area. "Fullest first"
  and "largest first" go by whole areas too.
- A piece that fits no sheet's clean area is `too_large`. If a sheet's opposite bands meet or overlap,
  it gives nothing.

## Choosing the first cut
A beam saw is loaded one way. Set `first_cut`, and each sheet's sequence begins with a cut that runs
that way, on offcuts as well as boards and at every effort, unless it has to be swung (see below). A
horizontal cut runs along the sheet's width.

```stet
import shop/sheetcut { Job, Piece, Sheet, plan }

fn main() {
  job = Job {
    pieces: [Piece { width: 300, height: 200 }],
    sheets: [Sheet { width: 1000, height: 600 }],
    blade_width: 3,
    max_direction_changes: 1,
    first_cut: :horizontal,
  }

  // A horizontal cut at 200, and then a vertical one at 300. With :vertical, that one comes first.
  for cut in plan(job).layouts[0].cuts { Console.print("{cut.direction} cut at {cut.offset}") }
}
```

- The choice never turns a sheet. Its sizes, grain and trims, and all positions, mean the same.
- A cut that takes off a band may be the first, and a part that's the whole sheet still takes none.
- Later cuts may run either way. If two changes of direction are allowed, the first cut may take off
  only a band or a narrow spare edge.
- The sheets are planned for the choice, but it can cost stock. On drawn kitchens and long runs, it
  took about 10% more boards with one change of direction, and up to about 2% more with two or more.

**A part that runs right across its sheet leaves no cut to make,** as one of 300 × 600 would on the
sheet above. Such a sheet is *swung*: it begins the other way, which its `cuts[0].direction` shows.

- Placing the most area comes first. Where stock is short, a piece that needs a swung sheet competes
  by area like any other, and one that may turn lies right across a sheet if that places more.
- Swinging the fewest sheets comes before saving stock. So a piece of 700 × 600 starts a board, rather
  than swing an offcut of 800 × 600.
- If every piece can be cut the chosen way from a size that's in ample supply, no sheet is swung, at
  any effort.

## How sure it is
**Proved** for every job and every effort. The claims are on `plan`, and src/rules.stet has their
exact words.
- `plan` comes to an end and doesn't panic, within the limits below.
- Each cut runs from edge to edge of the sheet, or of a panel that earlier cuts have freed. It removes
  the blade's width, or less if the blade hangs over an edge.
- Following the sequence leaves exactly the listed parts and remnants, and at least one part.
- The tree has exactly the sequence's cuts and the listed parts, each in the same place. Within a
  panel, its widest strips come first.
- Parts, remnants and blade losses add up to the sheet's area. They cover all of it, never overlap,
  and never stick out.
- Each part has its piece's exact size. One with a fixed grain is never turned, and a square one is
  never marked as turned.
- No part includes any of a rough band.
- Each remnant's trims are how far the sheet's bands reach into it. Listed as stock with them, it has
  exactly the clean area that was left in it.
- No sheet's sequence changes direction more often than allowed, trimming included.
- If the job chose a horizontal first cut, each sheet begins with one, unless it holds a part that's as
  high as the sheet. The same goes for a vertical cut, and a part that's as wide as the sheet.
- The placed and unplaced quantities of each piece add up to what was asked for, and no more sheets
  are used than there are.
- A piece is only left out if no unused sheet could give it, allowing for that sheet's trims and the
  limit on changes of direction.
- No sheet is started if its parts, arranged just as they are, would fit the clean area of a smaller
  unused one. Smaller means that the whole sheet has less area, and is neither wider nor taller. The
  one exception is parts that begin with the chosen first cut, but couldn't on the smaller sheet: it
  has no band that runs that way, and every such cut would touch a part. A part that's the whole of the
  smaller sheet needs no cut, so it's no exception.
- `unplaced` has one entry for each piece that isn't fully placed, in the job's order, with a true
  reason.
- The layouts come fullest first, and the remnants largest first. A remnant `is_useful` just when it
  has a clean area that meets `useful_size`.

**Where the proofs stop:**
- They say nothing of time or memory. Ten million parts take about 6 GB, and no job is refused for
  its size, so check the quantities if they come from a user.
- One panic isn't ruled out. The search's count of its work would overflow after centuries.
- They don't say that a sheet is well used. A plan with one part on each sheet could meet them, and so
  could one whose parts would fit a smaller sheet if they were rearranged. `out_of_stock` only means
  that the sheets which could give the piece have all been started, or that there are none.
- They don't say how many sheets begin against the chosen first cut. One may do so when another plan
  would avoid it, so look at each layout's first cut. Nor do they say how much that cut takes off.
- They take Stet's standard library and `random` as given.

Sizes, grain, changes of direction and counts are still checked on every call too. Those checks are
proved never to fail, and only matter in a build of changed code that hasn't been proved.

**Only tested:**
- How much is placed, how little stock is started and how large the remnants are, on small puzzles
  and on kitchens of 80 panels.
- That short stock gives at least as much as a plain grid of any one piece.
- That a long run of a few kinds is planned about as well as a short one.
- That no unplaced piece could be cut from a remnant, within the limit on changes of direction.
- That none of a limited number of direction changes is used up where no cut is made.
- That the sequence takes the tree one level at a time.
- That a top or left band comes off just before the strips beside it, at the offset given above, and
  that no cut is made in a panel that holds no part.
- That with a change of direction allowed, trimmed sheets go about as far as ones of their clean size.
- That sheets are well filled for a chosen first cut, that as few are swung as will place the most, and
  that none is if an ample size gives every piece the chosen way.
- That moving parts to a smaller sheet takes none of them off, and never swings a sheet.
- That the same job gets the same plan.
- That time grows in step with the quantities, even with a rack of offcuts in stock.
- That a million parts, 10,000 different pieces and a tree 100,000 levels deep can be planned.

The tests also carry out generated jobs' plans on a grid, which would show a rule that's misworded.
