// Large orders of a few kinds of piece. Each limit is 2% above what a simple plan is known to take.
import sheetcut { Job, Piece, Sheet, Trim, plan }
import ./helpers { ample, boards }

fn panels(squares: Size, rails: Size, doors: Size, stock: Size = ample) -> Job {
  Job {
    pieces: [
      Piece { width: 483, height: 465, quantity: squares },
      Piece { width: 692, height: 180, quantity: rails },
      Piece { width: 1226, height: 568, quantity: doors, may_turn: true },
    ],
    sheets: [boards(stock)],
    blade_width: 3,
    max_direction_changes: 1,
  }
}

fn expect_all_placed(job: Job, most_sheets: Size) {
  result = plan(job)
  expect result.unplaced.is_empty()
  expect result.layouts.size <= most_sheets
}

test "ten times the panels that take 80 boards all come out of a stock of 816" {
  set_time_limit(120s)
  expect_all_placed(panels(40, 450, 160), 80)
  expect_all_placed(panels(400, 4500, 1600, stock: 816), 816)
}

test "a hundred times the panels that take 80 boards take at most 8,160" {
  set_time_limit(120s)
  expect_all_placed(panels(4000, 45_000, 16_000), 8160)
}

test "a rack of offcuts doesn't cost a long run any boards" {
  set_time_limit(120s)
  job = panels(4000, 45_000, 16_000)
  offcuts = List.filled_by(5000, i => Sheet { width: 50 + i % 100, height: 50 + i % 97 })
  expect_all_placed(Job { ..job, sheets: offcuts + job.sheets }, 8160)
}

// Plain strips take 8,009.
test "a long run's quantities needn't be round numbers" {
  set_time_limit(120s)
  expect_all_placed(panels(4649, 46_790, 16_018), 8169)
}

test "forty times the cards that take 538 sheets take at most 21,950" {
  set_time_limit(120s)
  job = Job {
    pieces: [
      Piece { width: 85, height: 55, quantity: 200_000, may_turn: true },
      Piece { width: 148, height: 105, quantity: 80_000, may_turn: true },
      Piece { width: 210, height: 99, quantity: 40_000, may_turn: true },
    ],
    sheets: [Sheet { width: 450, height: 320, quantity: ample }],
    blade_width: 0,
    max_direction_changes: 2,
  }

  expect_all_placed(job, 21_950)
}

test "a hundred times six kinds of panel that take 338 boards take at most 34,476" {
  set_time_limit(120s)
  job = Job {
    pieces: [
      Piece { width: 650, height: 773, quantity: 50_000 },
      Piece { width: 392, height: 490, quantity: 10_000 },
      Piece { width: 1088, height: 380, quantity: 40_000 },
      Piece { width: 795, height: 315, quantity: 10_000 },
      Piece { width: 1331, height: 333, quantity: 50_000, may_turn: true },
      Piece { width: 1378, height: 248, quantity: 40_000, may_turn: true },
    ],
    sheets: [boards(ample)],
    blade_width: 3,
  }

  expect_all_placed(job, 34_476)
}

test "a long run on trimmed boards takes about as many as it would on boards of their clean size" {
  set_time_limit(120s)
  rough = Sheet { width: 2460, height: 1240, quantity: ample, trim: Trim.all_round(10) }
  expect_all_placed(Job { ..panels(4000, 45_000, 16_000), sheets: [rough] }, 8160)
}
