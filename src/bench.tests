import sim
import tasks
import ./job { Trim }

// Cuts a 30 by 20 corner from a 100 by 50 sheet, and sets it aside for the piece.
fn cut_corner(piece: Piece, max_direction_changes: Size? = none) -> Layout {
  job = Job {
    pieces: [piece],
    sheets: [Sheet { width: 100, height: 50 }],
    blade_width: 2,
    max_direction_changes,
    useful_size: UsefulSize { width: 40, height: 60 },
  }

  var bench = Bench.new(job.sheets[0], job.blade_width)
  _ = bench.cut(whole_sheet, :vertical, 30)
  _ = bench.cut(whole_sheet, :horizontal, 20)
  bench.set_aside(whole_sheet, 0)
  bench.finish(job, 0, :part(0))
}

test "two cuts free a corner, and the areas add up" {
  layout = cut_corner(Piece { width: 30, height: 20 }, 1)
  expect layout.parts
    == [Part { piece: 0, rect: Rect { x: 0, y: 0, width: 30, height: 20 }, is_turned: false }]

  expect layout.remnants == [
    Remnant { rect: Rect { x: 32, y: 0, width: 68, height: 50 }, is_useful: true },
    Remnant { rect: Rect { x: 0, y: 22, width: 30, height: 28 }, is_useful: false },
  ]

  expect (layout.part_area(), layout.remnant_area(), layout.blade_loss()) == (600, 4240, 160)
}

test "a part that lies the other way is marked as turned" {
  expect cut_corner(Piece { width: 20, height: 30, may_turn: true }).parts[0].is_turned
}

fn is_stopped(piece: Piece, max_direction_changes: Size? = none) -> Bool {
  sim.allow_panics(1)
  _ = tasks.isolated(() => cut_corner(piece, max_direction_changes)) catch _ { return true }
  false
}

test "a part across its grain or of the wrong size is never returned" {
  expect is_stopped(Piece { width: 20, height: 30 })
  expect is_stopped(Piece { width: 30, height: 21, may_turn: true })
}

test "a sequence with too many changes of direction is never returned" {
  expect is_stopped(Piece { width: 30, height: 20 }, 0)
}

const rough_sheet = Sheet {
  width: 100,
  height: 50,
  trim: Trim { top: 4, bottom: 5, left: 6, right: 7 },
}

test "a remnant's trims say how far each band reaches into it" {
  (rect, trim) = each(
    (rough_sheet.rect(), rough_sheet.trim),
    (Rect { x: 6, y: 4, width: 87, height: 41 }, Trim {}),
    (Rect { x: 5, y: 2, width: 91, height: 47 }, Trim { top: 2, bottom: 4, left: 1, right: 3 }),
    (Rect { x: 0, y: 47, width: 2, height: 3 }, Trim { bottom: 3, left: 2 }),
    (Rect { x: 99, y: 0, width: 1, height: 3 }, Trim { top: 3, right: 1 }),
  )

  expect remnant_at(rect, rough_sheet, UsefulSize {}).trim == trim
}

test "a remnant is only useful if it has a clean area, and that's large enough" {
  whole = rough_sheet.rect()
  expect remnant_at(whole, rough_sheet, UsefulSize { width: 41, height: 87 }).is_useful
  expect not remnant_at(whole, rough_sheet, UsefulSize { width: 42, height: 87 }).is_useful
  expect not remnant_at(whole, rough_sheet, UsefulSize { width: 41, height: 88 }).is_useful
  expect remnant_at(Rect { ..whole, width: 7 }, rough_sheet, UsefulSize {}).is_useful
  expect not remnant_at(Rect { ..whole, width: 6 }, rough_sheet, UsefulSize {}).is_useful
}
