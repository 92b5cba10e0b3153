# sheetcut
A Stet package that arranges rectangular pieces on stock sheets so that edge-to-edge cuts can free
them all, as a saw, a glass cutter or a paper trimmer has to. It allows for the blade's width, the
grain and a limit on changes of cutting direction, and it favors a few large remnants over many scraps.

Add it to your project with `stet add PATH/TO/THIS/FOLDER shop/sheetcut`.

```stet
import shop/sheetcut { Job, Piece, Sheet, plan }

fn main() {
  job = Job {
    pieces: [
      Piece { name: "door", width: 700, height: 400, quantity: 2 },
      Piece { name: "back", width: 400, height: 500, may_turn: true },
    ],
    sheets: [Sheet { width: 2440, height: 1220 }],
    blade_width: 3,
    max_direction_changes: 1,
  }

  result = plan(job)
  for layout in result.layouts {
    for cut in layout.cuts {
      Console.print("{cut.direction} cut at {cut.offset} in {cut.panel.width} x {cut.panel.height}")
    }

    for part in layout.parts {
      Console.print("{job.pieces[part.piece].name} at ({part.rect.x}, {part.rect.y})")
    }
  }

  for entry in result.unplaced {
    Console.print("{entry.quantity} {job.pieces[entry.piece].name} left out: {entry.reason}")
  }
}
```

demo/main.stet is a longer example, which prints the steps for a bookcase.

## The job
Lengths are whole numbers up to 1,000,000,000, in any one unit, such as tenths of a millimeter or
64ths of an inch. One that's out of range panics, so pass a user's number through `Length.of`, or
`Distance.of` if it may be 0.

| Field | Meaning |
|-|-|
| `pieces` | Each has a `width`, a `height` and a `quantity` (1 by default). Unless it says `may_turn: true`, its grain is fixed, and its width lies along the sheet's width. |
| `sheets` | The stock, in any mix of sizes. Each has a `quantity` (1 by default), which can be huge if the supply is unlimited. |
| `blade_width` | What each cut removes. It's 0 for a knife or a glass cutter. |
| `max_direction_changes` | How often the direction may change in each sheet's sequence. 0 only cuts strips, 1 also cuts those to length, and 2 also trims the results. By default there's no limit. |
| `useful_size` | The smallest leftover that's worth keeping, either way around. By default, any is. |

## The plan
`plan(job)` returns one layout for each sheet to be cut, fullest first by the share of it that
becomes parts, and the pieces that are `unplaced`, each with its quantity and a reason: `too_large`,
`needs_direction_change` or `out_of_stock`. Pieces and sheets are named by their indexes in the job,
and positions are measured from the sheet's top left corner.

| A layout's | Holds |
|-|-|
| `sheet` | Which stock it's cut from. |
| `parts` | Each part's piece and rectangle, and whether it's turned. |
| `cuts` | The sequence. Each names the `panel` to cut, the `direction`, and the `offset` from that panel's top or left edge to the near side of the blade. It also has the rectangles that result. |
| `tree` | The same cuts, as strips within strips. |
| `remnants` | Every leftover, largest first, and whether it `is_useful`. |
| `part_area()`, `remnant_area()`, `blade_loss()` | Three areas that add up to the sheet's. |

It aims to place the most area, then to start the least area of stock, and then to leave large useful
remnants. It searches, so a better plan may exist, and a piece that's `out_of_stock` might fit in one.
The same job always gets the same plan. `plan(job, effort: 100)` searches ten times as long as the
default, and an effort of 0 only makes a few greedy passes.

A job of over 200 parts is first planned with a tenth of each quantity, and the search starts from ten
copies of that plan. So a long run of a few kinds needn't be split by hand. test/long_runs.stet
measures the stock that 18 drawn long runs take for what they place, against the better of a tenth and
a hundredth of each. It's under 0.3% more on average, with ample stock, short stock or two sizes of
sheet. Of 144 other drawn jobs, two took over 2% more, and the worst 2.4%. That isn't promised for
every job.

A piece or a sheet with a quantity under 10 is left out of that tenth, so list equal ones once, with a
quantity. Raise the effort for a job of many thousands of different pieces, since the search gets no
more time than for 200, and the greedy passes may use it all. And avoid an effort of 0 if only one
change of direction is allowed, since that can take two or three times the stock.

In bench/main.stet, a job of 100 pieces takes about 0.3 s, one of 10,000 under a second, and a million
equal cards 2 s. Time grows in step with the quantities, but with the square of the number of entries
in `pieces` and `sheets`. 100,000 entries in `pieces` took up to 30 s, and about two minutes with as
many offcuts in `sheets`. A plan takes about 600 bytes for each part while it's being made.

## How sure it is
**Proved** for every job and every effort. The claims are on `plan`, and src/rules.stet has their
exact words.
- `plan` comes to an end and doesn't panic, within the limits below.
- Each cut runs from edge to edge of a panel that's loose at that point in the sequence. It removes
  the blade's width, or as much as there is before the edge.
- Following the sequence leaves exactly the listed parts and remnants, and at least one part.
- The tree has exactly the sequence's cuts and the listed parts, each in the same place. Within a
  panel, its widest strips come first.
- Parts, remnants and blade losses add up to the sheet's area. They cover all of it, never overlap,
  and never stick out.
- Each part has its piece's exact size. One with a fixed grain is never turned, and a square one is
  never marked as turned.
- No sheet's sequence changes direction more often than allowed.
- The placed and unplaced quantities of each piece add up to what was asked for, and no more sheets
  are used than there are.
- A piece is only left out if no sheet that's still in stock could give it.
- No layout's parts, lying where they are, would all be inside a sheet that's still in stock, is
  smaller in area, and is neither wider nor taller.
- Each entry in `unplaced` is for at least one of a real piece, with a true reason. They're in the
  order of the job's pieces, and none is listed twice.
- The layouts come fullest first, the remnants largest first, and `is_useful` is right.

**Where the proofs stop:**
- They say nothing of time or memory. Ten million parts take about 6 GB, and no job is refused for
  its size, so check the quantities if they come from a user.
- One panic isn't ruled out. The search's count of its work would overflow after centuries.
- They don't say that a sheet is well used. A plan with one part on each sheet could meet them, and so
  could one whose parts would fit a smaller sheet if they were rearranged. `out_of_stock` only means
  that the sheets which could give the piece have all been started, or that there are none.
- They take Stet's standard library and `random` as given.

Sizes, grain, changes of direction and counts are still checked on every call too. Those checks are
proved never to fail, and only matter in a build of changed code that hasn't been proved.

**Only tested:**
- How much is placed, how little stock is started and how large the remnants are, on small puzzles
  and on kitchens of 80 panels.
- That a long run of a few kinds is planned about as well as a short one.
- That no unplaced piece could be cut from a remnant, within the limit on changes of direction.
- That none of a limited number of direction changes is used up where no cut is made.
- That the sequence takes the tree one level at a time.
- That the same job gets the same plan.
- That time grows in step with the quantities, even with a rack of offcuts in stock.
- That a million parts, 10,000 different pieces and a tree 100,000 levels deep can be planned.

The tests also carry out generated jobs' plans on a grid, which would show a rule that's misworded.
