// How good the plans are. A plan that placed nothing would keep every rule.
import random
import sheetcut { Job, Piece, Plan, Sheet, UsefulSize, plan }
import ./helpers {
  area_placed, board, boards, parts_placed, remnant_sizes, saw_job, sequence_of, small_sheet,
}

type Side = Int where 3 <= it <= 40

test "equal pieces never do worse than a plain grid" (
  width: Side,
  height: Side,
  may_turn: Bool,
  is_two_stage: Bool,
) {
  job = Job {
    pieces: [Piece { width, height, quantity: 1000, may_turn }],
    sheets: [Sheet { width: 90, height: 64 }],
    blade_width: 1,
    max_direction_changes: if is_two_stage { 1 } else { none },
  }

  result = plan(job, effort: 0)
  expect parts_placed(result) >= (91 / (width + 1)) * (65 / (height + 1))
  if may_turn {
    expect parts_placed(result) >= (91 / (height + 1)) * (65 / (width + 1))
  }
}

test "an offcut is used before a full sheet" {
  result = plan(Job {
    pieces: [Piece { width: 300, height: 200, quantity: 2 }],
    sheets: [board, Sheet { width: 650, height: 250 }],
    blade_width: 3,
  })

  expect result.layouts.map(layout => layout.sheet) == [1]
}

// Two 100 by 100 sheets were cut into these with a blade of 2, and nothing was left over.
fn puzzle(stock: Size) -> Job {
  sizes = [
    (40, 30),
    (40, 68),
    (58, 55),
    (20, 43),
    (36, 43),
    (100, 25),
    (45, 73),
    (53, 35),
    (53, 36),
  ]
  Job {
    pieces: sizes.map(((width, height)) => Piece { width, height, may_turn: true }),
    sheets: [Sheet { width: 100, height: 100, quantity: stock }],
    blade_width: 2,
  }
}

test "the search finds room for pieces that the greedy passes leave out" {
  expect not plan(puzzle(2), effort: 0).unplaced.is_empty()
  expect plan(puzzle(2)).unplaced.is_empty()
}

// Without `place_more`, it's 4,926,400.
test "the search places more from two boards that can't give every piece" {
  result = plan(Job {
    pieces: [
      Piece { width: 1150, height: 500, quantity: 4 },
      Piece { width: 1090, height: 790, quantity: 3 },
      Piece { width: 490, height: 670, quantity: 8 },
      Piece { width: 990, height: 450, quantity: 11, may_turn: true },
    ],
    sheets: [boards(2)],
    blade_width: 3,
  })

  expect area_placed(result) >= 5_299_400
  expect result.unplaced.all(entry => entry.reason == :out_of_stock)
}

test "the search saves a sheet that the greedy passes start" {
  expect plan(puzzle(9), effort: 0).layouts.size == 3
  expect plan(puzzle(9)).layouts.size == 2
}

test "the search finds the mix of sheets with the least area" {
  result = plan(Job {
    pieces: [Piece { width: 50, height: 50, quantity: 6 }],
    sheets: [(100, 100), (100, 50), (60, 60)].map(((width, height)) => Sheet {
      width,
      height,
      quantity: 2,
    }),
    blade_width: 0,
  })

  expect result.unplaced.is_empty()
  expect result.layouts.map(layout => layout.sheet).sorted() == [0, 1]
}

test "the same job always gets the same plan" { expect plan(puzzle(9)) == plan(puzzle(9)) }

test "a long run with offcuts always gets the same plan" {
  job = Job {
    pieces: puzzle(1).pieces.map(piece => Piece { ..piece, quantity: 43 }),
    sheets: List.filled_by(20, i => Sheet { width: 100 - i, height: 60 + i }) + puzzle(99).sheets,
    blade_width: 2,
  }

  expect plan(job, effort: 1) == plan(job, effort: 1)
}

test "the leftovers are gathered into one remnant when they can be" {
  // These five made one of the puzzle's sheets. The order that they're listed in mustn't matter.
  five = puzzle(1).pieces[..5]
  first = each(0..5)
  job = Job {
    pieces: five[first..] + five[..first],
    sheets: [Sheet { width: 100, height: 300 }],
    blade_width: 2,
  }

  expect remnant_sizes(plan(job, effort: 0).layouts[0]).size > 1
  expect remnant_sizes(plan(job).layouts[0]) == [(100, 198)]
}

test "the search leaves a larger remnant than the greedy passes" {
  job = Job { ..puzzle(1), sheets: [Sheet { width: 100, height: 300 }] }
  largest = [0, 10].map(effort => plan(job, effort).layouts[0].remnants[0].rect.area())
  expect largest[1] > largest[0]
}

test "a useful remnant is preferred to a larger one that's too narrow to use" {
  job = Job {
    pieces: [Piece { width: 70, height: 31 }],
    sheets: [Sheet { width: 100, height: 50 }],
    blade_width: 0,
  }

  expect remnant_sizes(plan(job).layouts[0]) == [(100, 19), (30, 31)]
  fussy = plan(Job { ..job, useful_size: UsefulSize { width: 40, height: 25 } })
  expect remnant_sizes(fussy.layouts[0]) == [(30, 50), (70, 19)]
  expect fussy.layouts[0].remnants.map(remnant => remnant.is_useful) == [true, false]
}

test "a remnant is useful if it just meets the useful size, either way around" {
  (width, is_useful) = each((397, true), (398, false))
  job = saw_job([Piece { width: 300, height: 200 }], [small_sheet], :horizontal)
  useful_size = UsefulSize { width, height: 1000 }
  layout = plan(Job { ..job, useful_size }, effort: each(0, 10)).layouts[0]
  expect sequence_of(layout) == "h200 v300" and remnant_sizes(layout) == [(1000, 397), (697, 200)]
  expect layout.remnants.map(remnant => remnant.is_useful) == [is_useful, false]
}

test "a long run of equal pieces repeats its best sheet" {
  job = Job {
    pieces: [Piece { width: 90, height: 55, quantity: 20_000, may_turn: true }],
    sheets: [Sheet { width: 450, height: 320, quantity: 1000 }],
    blade_width: 2,
  }

  layouts = plan(job, effort: 1).layouts
  expect layouts.size < plan(job, effort: 0).layouts.size
  expect layouts.count(layout => layout.parts.size < layouts[0].parts.size) <= 1
}

test "offcuts that nothing fits don't use up a long run's search" {
  job = Job {
    pieces: [Piece { width: 90, height: 55, quantity: 20_000, may_turn: true }],
    sheets: [Sheet { width: 450, height: 320, quantity: 1000 }]
      + List.filled(5000, Sheet { width: 50, height: 50 }),
    blade_width: 2,
  }

  expect plan(job).layouts.size < plan(job, effort: 0).layouts.size
}

test "equal pieces are cut in plain rows, even if the direction may change freely" {
  job = Job {
    pieces: [Piece { width: 9, height: 7, quantity: 1000 }],
    sheets: [Sheet { width: 205, height: 205 }],
    blade_width: 1,
  }

  expect plan(job, effort: 0).layouts[0].cuts.chunks_by(cut => cut.direction).size == 2

  // The search adds a first cut, which takes off the ends of all of the rows in one piece.
  layout = plan(job, effort: 1).layouts[0]
  expect layout.cuts.chunks_by(cut => cut.direction).size == 3 and layout.remnants.size == 2
}

// The search only has time for a few of this many sheets, so each has to be started well.
test "a thousand boards each give a full-height top and four doors, with one change of direction" {
  var rng = random.new(1), pieces = List<Piece>()
  for _ in 0..1000 {
    pieces.append([
      Piece { width: rng.between(1250, 1400), height: 1220 },
      Piece { width: rng.between(400, 500), height: rng.between(450, 600), quantity: 4 },
    ])
  }

  result = plan(Job { pieces, sheets: [boards(1000)], blade_width: 3, max_direction_changes: 1 })
  expect parts_placed(result) == 5000
}
