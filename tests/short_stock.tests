// Jobs with too little stock for all of their pieces. The first aim is to place the most area.
import random
import sheetcut { Direction, Job, Piece, Plan, Sheet, Trim, Unplaced, plan }
import ./helpers { area_placed, board, boards, saw_job, scaled_up }

// On each board, a piece that would leave room for few others, and these small ones.
fn top_and(small: List<Piece>, board_count: Size) -> Job {
  job = saw_job([Piece { width: 1650, height: 650 }] + small, [board], none)
  scaled_up(job, pieces: board_count, sheets: board_count)
}

const tiles = Piece { width: 300, height: 300, quantity: 32 }

test "a large piece is left out if small ones would fill its board better" {
  set_time_limit(120s)
  board_count = each(1, 100)
  first_cut = each(none, some(Direction.horizontal), some(Direction.vertical))
  result = plan(Job { ..top_and([tiles], board_count), first_cut })
  expect area_placed(result) == 2_880_000 * board_count
  expect result.unplaced == [Unplaced { piece: 0, quantity: board_count, reason: :out_of_stock }]
}

test "small pieces take a rough board from a large one, in as many rows as its clean area has" {
  effort = each(0, 10)
  var job = top_and([tiles], board_count: 1)
  job.sheets[0].trim = Trim.all_round(5)
  expect plan(job, effort).unplaced == [Unplaced { piece: 0, quantity: 1, reason: :out_of_stock }]

  job.sheets[0].trim = Trim.all_round(6)  // Only three rows fit now.
  expect area_placed(plan(job, effort)) >= 2_160_000
}

test "a large piece is left out even if it takes two kinds of small piece to fill its board" {
  half = Piece { ..tiles, quantity: 16 }
  result = plan(top_and([half, Piece { ..half, height: 290 }], board_count: 1))
  expect area_placed(result) == 2_832_000
  expect result.unplaced == [Unplaced { piece: 0, quantity: 1, reason: :out_of_stock }]
}

test "ten sheets of card give at least what the small cards would alone" {
  set_time_limit(120s)
  result = plan(Job {
    pieces: [
      Piece { width: 140, height: 130, quantity: 60 },
      Piece { width: 70, height: 80, quantity: 240 },
    ],
    sheets: [Sheet { width: 450, height: 320, quantity: 10 }],
    blade_width: 0,
  })

  expect area_placed(result) >= 1_344_000
}

// How many parts of this size the sheet gives in plain rows and columns. With no change of
// direction, those can only be strips.
fn grid_count(job: Job, sheet: Sheet, width: Int, height: Int) -> Int {
  if job.max_direction_changes == some(0) and width != sheet.width and height != sheet.height {
    return 0
  }

  Trim { top, bottom, left, right } = sheet.trim
  columns = (sheet.width - left - right + job.blade_width) / (width + job.blade_width)
  rows = (sheet.height - top - bottom + job.blade_width) / (height + job.blade_width)
  max(columns, 0) * max(rows, 0)
}

// The area that all of the stock gives of this piece alone, lying the better way on each sheet.
fn grid_area(job: Job, piece: Piece) -> Int {
  count = job.sheets.sum(sheet => {
    turned = if piece.may_turn { grid_count(job, sheet, piece.height, piece.width) } else { 0 }
    sheet.quantity * max(grid_count(job, sheet, piece.width, piece.height), turned)
  })

  min(count, piece.quantity) * piece.area()
}

// A few sizes of sheet, some of them rough, and pieces of all sizes, some of which span a sheet.
fn short_job(seed: Int) -> Job {
  var rng = random.new(seed)
  sheets = List.filled_by(rng.between(1, 3), _ => {
    bands = List.filled_by(4, _ => max(rng.between(-9, 3), 0))
    Sheet {
      width: rng.between(12, 40),
      height: rng.between(12, 40),
      quantity: rng.between(1, 3),
      trim: Trim { top: bands[0], bottom: bands[1], left: bands[2], right: bands[3] },
    }
  })

  pieces = List.filled_by(rng.between(2, 4), _ => {
    sheet = sheets[rng.below(sheets.size)]
    longest = rng.between(6, 30)
    Piece {
      width: if rng.chance(0.15) { sheet.width } else { rng.between(3, longest) },
      height: if rng.chance(0.15) { sheet.height } else { rng.between(3, longest) },
      quantity: rng.between(1, 60),
      may_turn: rng.chance(0.5),
    }
  })

  Job {
    pieces,
    sheets,
    blade_width: rng.below(3),
    max_direction_changes: if rng.chance(0.2) { none } else { rng.below(3) },
  }
}

fn expect_no_less_than_a_grid(job: Job, effort: Size) {
  placed = area_placed(plan(job, effort))
  for piece in job.pieces { expect placed >= grid_area(job, piece) }
}

test "any plan places as much as plain rows and columns of any one piece would" (seed: u32) {
  expect_no_less_than_a_grid(short_job(seed), effort: 0)
}

test "three thousand greedy plans place as much as a plain grid would" {
  set_time_limit(120s)
  for seed in 0..3000 { expect_no_less_than_a_grid(short_job(seed), effort: 0) }
}

test "plans at the default effort place as much as a plain grid would" {
  expect_no_less_than_a_grid(short_job(each(0..12)), effort: 10)
}

// A grid can always be cut, as its sheet may be swung if the piece runs right across it.
test "a choice of first cut doesn't make any plan place less than a plain grid" (
  seed: u32,
  first_cut: Direction,
) {
  expect_no_less_than_a_grid(Job { ..short_job(seed), first_cut }, effort: 0)
}

test "three thousand plans with a chosen first cut place as much as a plain grid would" {
  set_time_limit(120s)
  for seed in 0..3000 {
    job = Job { ..short_job(seed), first_cut: Direction.all[seed % 2] }
    expect_no_less_than_a_grid(job, effort: if seed % 299 == 0 { 10 } else { 0 })
  }
}

// Large kinds, and enough of some small kinds to fill the boards between them.
fn mixed_job(seed: Int) -> Job {
  var rng = random.new(seed)
  large = List.filled_by(rng.between(1, 8), _ => Piece {
    width: rng.between(1300, 2000),
    height: rng.between(620, 1000),
  })

  small = List.filled_by(rng.between(2, 4), _ => Piece {
    width: rng.between(250, 400),
    height: rng.between(250, 400),
    quantity: 16,
  })

  top_and(large + small, board_count: rng.between(1, 2))
}

test "listing large pieces costs short stock no more than 2% of what the small ones give alone" {
  job = mixed_job(each(0..10))
  small_only = Job { ..job, pieces: job.pieces.filter(piece => piece.width <= 400) }
  expect 100 * area_placed(plan(job)) >= 98 * area_placed(plan(small_only))
}

// A tenth of this job is short of stock, and places the most if it leaves out large pieces.
test "a long run with just enough stock isn't planned as if it were short" {
  set_time_limit(120s)
  kinds = [
    (1251, 614, 38, false),
    (1181, 158, 30, false),
    (1030, 594, 94, true),
    (310, 182, 58, false),
    (248, 624, 143, false),
    (225, 403, 70, true),
    (676, 127, 93, false),
    (661, 265, 131, false),
    (1191, 728, 64, true),
    (1143, 518, 135, true),
  ]

  result = plan(Job {
    pieces: kinds.map(((width, height, quantity, may_turn)) => Piece {
      width,
      height,
      quantity,
      may_turn,
    }),
    sheets: [boards(117)],
    blade_width: 3,
    max_direction_changes: 1,
  })

  expect result.unplaced.is_empty()
}
