// No sheet is started where a smaller one in stock would do.
import sheetcut { Job, Piece, Plan, Sheet, plan }

const ample = 1_000_000

// The index of each layout's sheet, paired with each smaller spare one that its parts are inside.
pub fn smaller_sheets_that_would_do(job: Job, result: Plan) -> List<(Size, Size)> {
  var found = List<(Size, Size)>()
  for index, other in job.sheets {
    if result.layouts.count(layout => layout.sheet == index) == other.quantity { continue }
    for layout in result.layouts {
      sheet = job.sheets[layout.sheet]
      is_smaller =
        other.area() < sheet.area() and other.width <= sheet.width and other.height <= sheet.height
      holds_all = layout.parts.all(part => {
        part.rect.x + part.rect.width <= other.width
          and part.rect.y + part.rect.height <= other.height
      })

      if is_smaller and holds_all { found.push((layout.sheet, index)) }
    }
  }

  found
}

test "a board isn't started for a long run's last part while an offcut would do" {
  set_time_limit(120s)
  job = Job {
    pieces: [
      Piece { width: 600, height: 830, quantity: 4000 },
      Piece { width: 980, height: 410, quantity: 4000 },
    ],
    sheets: [
      Sheet { width: 2800, height: 2070, quantity: ample },
      Sheet { width: 2440, height: 1220, quantity: ample },
      Sheet { width: 1180, height: 730, quantity: 5 },
      Sheet { width: 1780, height: 1030 },
    ],
    blade_width: 3,
    max_direction_changes: 1,
  }

  result = plan(job, effort: each(0, 1, 10))
  expect result.unplaced.is_empty()
  expect smaller_sheets_that_would_do(job, result) == []
}

test "with no search, a large sheet isn't started for a part that a smaller one holds" {
  job = Job {
    pieces: [
      Piece { width: 1180, height: 820, quantity: 9, may_turn: true },
      Piece { width: 1250, height: 420, quantity: 3 },
    ],
    sheets: [
      Sheet { width: 2800, height: 2070, quantity: ample },
      Sheet { width: 2440, height: 1220, quantity: ample },
    ],
    blade_width: 3,
  }

  result = plan(job, effort: 0)
  expect result.unplaced.is_empty()
  expect smaller_sheets_that_would_do(job, result) == []
}
