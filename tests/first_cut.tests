// Jobs that choose which way each sheet's first cut runs. Those that might have to swing a sheet
// are in swinging.tests.
import sheetcut { Direction, Job, Layout, Piece, Plan, Sheet, Trim, Unplaced, plan }
import ./helpers { ample, boards, corners, remnant_sizes, saw_job, sequence_of, small_sheet }

const small_sheets = Sheet { ..small_sheet, quantity: ample }

fn only_layout(job: Job, effort: Size = 10) -> Layout {
  result = plan(job, effort)
  expect result.unplaced.is_empty() and result.layouts.size == 1
  result.layouts[0]
}

// How many sheets begin with a cut in this direction.
fn count_beginning(result: Plan, direction: Direction) -> Int {
  result.layouts.count(layout => layout.cuts.first()?.direction == direction)
}

test "the choice of first cut decides the order of the cuts, and so the remnants" {
  (direction, cuts, remnants) = each(
    (Direction.horizontal, "h200 v300", [(1000, 397), (697, 200)]),
    (Direction.vertical, "v300 h200", [(697, 600), (300, 397)]),
  )

  layout = only_layout(saw_job([Piece { width: 300, height: 200 }], [small_sheet], direction))
  expect corners(layout) == [(0, 0)] and sequence_of(layout) == cuts
  expect remnant_sizes(layout) == remnants
}

// Each five of these fill a small sheet, but only if its first cut is vertical.
fn two_columns(sets: Int, first_cut: Direction?) -> Job {
  pieces: List<Piece> = [
    Piece { width: 400, height: 300, quantity: 2 * sets },
    Piece { width: 600, height: 200, quantity: 3 * sets },
  ]

  Job { ..saw_job(pieces, [small_sheets], first_cut), blade_width: 0 }
}

test "the chosen first cut is kept even if it costs a sheet" {
  limit = each(some(Size(1)), none)
  expect only_layout(Job { ..two_columns(1, none), max_direction_changes: limit }).parts.size == 5
  in_columns = only_layout(Job { ..two_columns(1, :vertical), max_direction_changes: limit })
  expect in_columns.cuts[0].direction == :vertical

  result = plan(Job { ..two_columns(1, :horizontal), max_direction_changes: limit })
  expect result.unplaced.is_empty()
  expect result.layouts.size == 2 and count_beginning(result, :horizontal) == 2
}

test "if the limit allows, a first cut just takes off a band or a spare edge, to save a sheet" {
  (sheet, first_offset) = each(
    (Sheet { ..small_sheets, height: 650 }, 600),
    (Sheet { ..small_sheets, height: 610, trim: Trim { top: 10 } }, 10),
  )

  job = Job { ..two_columns(1, :horizontal), sheets: [sheet] }
  expect plan(job).layouts.size == 2
  layout = only_layout(Job { ..job, max_direction_changes: each(some(Size(2)), none) })
  expect layout.cuts[0].direction == :horizontal and layout.cuts[0].offset == first_offset
}

test "the first cut never shaves an edge just so that the next can run the other way" {
  job = saw_job([Piece { width: 300, height: 200 }], [small_sheet], :horizontal)
  expect sequence_of(only_layout(Job { ..job, max_direction_changes: none }, each(0, 10)))
    == "h200 v300"
}

test "a piece that fills the clean area has the chosen way's bands taken off first" {
  (direction, cuts) =
    each((Direction.horizontal, "h7 h580 v7 v980"), (Direction.vertical, "v7 v980 h7 h580"))

  rough = Sheet { ..small_sheet, trim: Trim.all_round(10) }
  layout = only_layout(saw_job([Piece { width: 980, height: 580 }], [rough], direction))
  expect corners(layout) == [(10, 10)] and sequence_of(layout) == cuts
}

test "a band comes off first only if it runs the chosen way" {
  (direction, cuts) =
    each((Direction.horizontal, "h7 h200 v300"), (Direction.vertical, "v300 h7 h200"))
  rough = Sheet { ..small_sheet, trim: Trim { top: 10 } }
  layout = only_layout(saw_job([Piece { width: 300, height: 200 }], [rough], direction))
  expect corners(layout) == [(0, 10)] and sequence_of(layout) == cuts
}

test "with no change of direction, a chosen first cut gives only strips, and true reasons" {
  pieces: List<Piece> = [
    Piece { width: 1000, height: 200, quantity: 2 },
    Piece { width: 300, height: 200 },
    Piece { width: 1001, height: 200 },
  ]

  result = plan(Job { ..saw_job(pieces, [small_sheet], :horizontal), max_direction_changes: 0 })
  expect result.layouts.map(layout => sequence_of(layout)) == ["h200 h200"]
  expect corners(result.layouts[0]) == [(0, 0), (0, 203)]
  expect result.unplaced == [
    Unplaced { piece: 1, quantity: 1, reason: :needs_direction_change },
    Unplaced { piece: 2, quantity: 1, reason: :too_large },
  ]
}

test "a part that's the whole sheet takes no cut, whichever first cut is chosen" {
  first_cut = each(some(Direction.horizontal), some(Direction.vertical), none)
  job = saw_job([Piece { width: 1000, height: 600 }], [small_sheet], first_cut)
  expect sequence_of(only_layout(Job { ..job, max_direction_changes: each(0, 1) })) == ""
}

test "the chosen first cut goes for an offcut too, with or without a search" {
  (direction, cuts) = each((Direction.vertical, "v700 h500"), (Direction.horizontal, "h500 v700"))
  sheets: List<Sheet> = [boards(ample), Sheet { width: 800, height: 600 }]
  layout = only_layout(saw_job([Piece { width: 700, height: 500 }], sheets, direction), each(0, 10))
  expect layout.sheet == 1 and sequence_of(layout) == cuts
}

test "cards fill their sheets with either first cut" {
  direction = each(Direction.all)
  job = saw_job(
    [Piece { width: 90, height: 50, quantity: 1200 }],
    [Sheet { width: 450, height: 320, quantity: ample }],
    direction,
  )

  result = plan(Job { ..job, blade_width: 0 })
  expect result.unplaced.is_empty()
  expect result.layouts.size == 40 and count_beginning(result, direction) == 40
}

test "a long run is planned for the chosen direction" {
  set_time_limit(120s)
  (direction, most_sheets) = each((Direction.vertical, 1020), (Direction.horizontal, 1530))
  result = plan(two_columns(1000, direction))
  expect result.unplaced.is_empty() and result.layouts.size <= most_sheets
  expect count_beginning(result, direction) == result.layouts.size
}
