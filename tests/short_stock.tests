// Jobs with too little stock for all of their pieces. The first aim is to place the most area.
import sheetcut { Direction, Job, Piece, Plan, Sheet, Unplaced, plan }

fn area_placed(result: Plan) -> Int { result.layouts.sum(layout => layout.part_area()) }

// On each board, a piece that would leave room for few others, and these small ones.
fn top_and(small: List<Piece>, boards: Size) -> Job {
  pieces = [Piece { width: 1650, height: 650 }] + small
  Job {
    pieces: pieces.map(piece => Piece { ..piece, quantity: piece.quantity * boards }),
    sheets: [Sheet { width: 2440, height: 1220, quantity: boards }],
    blade_width: 3,
    max_direction_changes: 1,
  }
}

const tiles = Piece { width: 300, height: 300, quantity: 32 }

test "a large piece is left out if small ones would fill its board better" {
  set_time_limit(120s)
  boards = each(1, 100)
  first_cut = each(none, some(Direction.horizontal), some(Direction.vertical))
  result = plan(Job { ..top_and([tiles], boards), first_cut })
  expect area_placed(result) == 2_880_000 * boards
  expect result.unplaced == [Unplaced { piece: 0, quantity: boards, reason: :out_of_stock }]
}

test "that's so even if it takes two kinds of small piece to fill the board" {
  half = Piece { ..tiles, quantity: 16 }
  result = plan(top_and([half, Piece { ..half, height: 290 }], boards: 1))
  expect area_placed(result) == 2_832_000
  expect result.unplaced == [Unplaced { piece: 0, quantity: 1, reason: :out_of_stock }]
}

test "ten sheets of card give at least what the small cards would alone" {
  set_time_limit(120s)
  result = plan(Job {
    pieces: [
      Piece { width: 140, height: 130, quantity: 60 },
      Piece { width: 70, height: 80, quantity: 240 },
    ],
    sheets: [Sheet { width: 450, height: 320, quantity: 10 }],
    blade_width: 0,
  })

  expect area_placed(result) >= 1_344_000
}
