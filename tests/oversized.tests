// No sheet is started where a smaller one in stock would do.
import sheetcut { Job, Layout, Piece, Plan, Sheet, Trim, plan }
import ./helpers { ample, boards }

// Whether the parts begin the chosen way where they are, but couldn't on the other sheet.
fn would_lose_the_choice(job: Job, layout: Layout, other: Sheet) -> Bool {
  direction = job.first_cut else return false
  if layout.cuts.first()?.direction != direction { return false }

  // It takes no cut.
  if layout.parts.any(part => part.rect.area() == other.area()) { return false }

  (side, bands) = match direction {
    :horizontal => (other.height, other.trim.top + other.trim.bottom)
    :vertical => (other.width, other.trim.left + other.trim.right)
  }

  own = job.sheets[layout.sheet].trim
  stretches = layout.parts.map(part => match direction {
    :horizontal => (part.rect.y - own.top, part.rect.height)
    :vertical => (part.rect.x - own.left, part.rect.width)
  })

  for line in 1..side {
    if stretches.all(((start, size)) => start + size <= line or start >= line + job.blade_width) {
      return false
    }
  }

  bands == 0
}

// The index of each layout's sheet, paired with each smaller spare one that could take its parts.
pub fn smaller_sheets_that_would_do(job: Job, result: Plan) -> List<(Size, Size)> {
  var found = List<(Size, Size)>()
  for index, other in job.sheets {
    if result.layouts.count(layout => layout.sheet == index) == other.quantity { continue }
    for layout in result.layouts {
      sheet = job.sheets[layout.sheet]
      is_smaller =
        other.area() < sheet.area() and other.width <= sheet.width and other.height <= sheet.height
      holds_all = layout.parts.all(part => {
        x = part.rect.x - sheet.trim.left + other.trim.left
        y = part.rect.y - sheet.trim.top + other.trim.top
        x + part.rect.width <= other.width - other.trim.right
          and y + part.rect.height <= other.height - other.trim.bottom
      })

      if is_smaller and holds_all and not would_lose_the_choice(job, layout, other) {
        found.push((layout.sheet, index))
      }
    }
  }

  found
}

test "a board isn't started for a long run's last part while an offcut would do" {
  set_time_limit(120s)
  job = Job {
    pieces: [
      Piece { width: 600, height: 830, quantity: 4000 },
      Piece { width: 980, height: 410, quantity: 4000 },
    ],
    sheets: [
      Sheet { width: 2800, height: 2070, quantity: ample },
      boards(ample),
      Sheet { width: 1180, height: 730, quantity: 5 },
      Sheet { width: 1780, height: 1030 },
    ],
    blade_width: 3,
    max_direction_changes: 1,
  }

  result = plan(job, effort: each(0, 1, 10))
  expect result.unplaced.is_empty()
  expect smaller_sheets_that_would_do(job, result) == []
}

test "with no search, a large sheet isn't started for a part that a smaller one holds" {
  job = Job {
    pieces: [
      Piece { width: 1180, height: 820, quantity: 9, may_turn: true },
      Piece { width: 1250, height: 420, quantity: 3 },
    ],
    sheets: [Sheet { width: 2800, height: 2070, quantity: ample }, boards(ample)],
    blade_width: 3,
  }

  result = plan(job, effort: 0)
  expect result.unplaced.is_empty()
  expect smaller_sheets_that_would_do(job, result) == []
}

// The sheet that a job of one piece has it on, and where.
fn place_of(width: Int, height: Int, take sheets: List<Sheet>, effort: Size) -> (Int, Int, Int) {
  layout =
    plan(Job { pieces: [Piece { width, height }], sheets, blade_width: 3 }, effort).layouts[0]
  (layout.sheet, layout.parts[0].rect.x, layout.parts[0].rect.y)
}

test "an offcut is only used if the piece fits its clean area" {
  sheets: List<Sheet> = [
    Sheet { ..boards(ample), trim: Trim.all_round(10) },
    Sheet { width: 800, height: 600, trim: Trim { left: 15 } },
  ]

  effort = each(0, 10)
  expect place_of(785, 600, sheets, effort) == (1, 15, 0)
  expect place_of(786, 600, sheets, effort) == (0, 10, 10)
}

test "sheets are compared by their whole sizes, and not by their clean areas" {
  sheets: List<Sheet> = [
    Sheet { width: 1000, height: 1000, trim: Trim.all_round(100) },
    Sheet { width: 900, height: 900 },
  ]

  expect place_of(800, 800, sheets, each(0, 10)) == (1, 0, 0)
}
