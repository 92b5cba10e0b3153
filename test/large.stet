// Plans jobs that are too large for the tests' grid. The proofs don't cover time or memory.
import random
import sheetcut { Job, Piece, Sheet, Trim, plan }

fn expect_all_placed(title: Str, job: Job) {
  result = plan(job, effort: 1)
  placed = result.layouts.sum(layout => layout.parts.size)
  Console.print("{title}: {placed} parts from {result.layouts.size} sheets")
  if placed != job.pieces.sum(piece => piece.quantity) { panic("some pieces weren't placed") }
}

fn main() {
  expect_all_placed("labels", Job {
    pieces: [Piece { width: 9, height: 7, quantity: 1_000_000 }],
    sheets: [Sheet { width: 9000, height: 9000 }],
    blade_width: 1,
  })

  expect_all_placed("labels on rough sheets", Job {
    pieces: [Piece { width: 9, height: 7, quantity: 1_000_000 }],
    sheets: [Sheet { width: 110, height: 90, quantity: 10_000, trim: Trim.all_round(5) }],
    blade_width: 1,
    max_direction_changes: 1,
  })

  // The tops run right across their boards, so those have to be swung, and the doors fill them.
  expect_all_placed("tops and doors with a chosen first cut", Job {
    pieces: [
      Piece { width: 1300, height: 1220, quantity: 20_000 },
      Piece { width: 500, height: 600, quantity: 980_000 },
    ],
    sheets: [Sheet { width: 2440, height: 1220, quantity: 1_000_000 }],
    blade_width: 3,
    first_cut: :horizontal,
  })

  // The boards are short unless some are swung, and the smaller size would have to be swung too.
  expect_all_placed("uprights on short stock with a chosen first cut", Job {
    pieces: [
      Piece { width: 600, height: 1220, quantity: 100_003, may_turn: true },
      Piece { width: 700, height: 1200, quantity: 90_000 },
    ],
    sheets: [
      Sheet { width: 2440, height: 1220, quantity: 65_000 },
      Sheet { width: 2400, height: 1200, quantity: 1000 },
    ],
    blade_width: 3,
    max_direction_changes: 1,
    first_cut: :horizontal,
  })

  // Each of these spans what's left of the sheet, so the tree is as deep as there are pieces.
  side = 50_000
  nested = Job {
    pieces: List.filled_by(2 * side - 1, index => {
      left = side - (index + 1) / 2
      if index % 2 == 0 {
        Piece { width: left, height: 1 }
      } else {
        Piece { width: 1, height: left }
      }
    }),
    sheets: [Sheet { width: side, height: side }],
    blade_width: 0,
  }

  expect_all_placed("nested strips", nested)
  expect_all_placed("nested strips with a chosen first cut", Job {
    ..nested,
    first_cut: :horizontal,
  })

  rough = Sheet { width: side + 20, height: side + 20, trim: Trim.all_round(10) }
  expect_all_placed("nested strips on a rough sheet", Job { ..nested, sheets: [rough] })

  var rng = random.new(1)
  expect_all_placed("panels", Job {
    pieces: List.filled_by(10_000, index => Piece {
      width: rng.between(50, 1200),
      height: rng.between(50, 600),
      may_turn: index % 2 == 0,
    }),
    sheets: [
      Sheet { width: 2440, height: 1220, quantity: 10_000 },
      Sheet { width: 900, height: 700, quantity: 50 },
    ],
    blade_width: 3,
    max_direction_changes: 2,
  })
}
