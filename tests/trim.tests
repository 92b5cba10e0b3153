// Sheets with rough bands along their edges.
import sheetcut { Job, Layout, Piece, Plan, Reason, Rect, Remnant, Sheet, Trim, UsefulSize, plan }
import ./helpers { ample, board, corners, saw_job, sequence_of, small_sheet }

const rough_board = Sheet { ..board, trim: Trim.all_round(10) }

fn one_piece(width: Int, height: Int, take sheets: List<Sheet>, changes: Size? = none) -> Job {
  Job { pieces: [Piece { width, height }], sheets, blade_width: 3, max_direction_changes: changes }
}

fn reasons(result: Plan) -> List<Reason> { result.unplaced.map(entry => entry.reason) }

test "a piece that fills the clean area takes four cuts, and a change of direction" {
  sheet = Sheet { width: 1000, height: 600, trim: Trim.all_round(10) }
  layout = plan(one_piece(980, 580, [sheet], 1)).layouts[0]
  expect corners(layout) == [(10, 10)] and layout.cuts.size == 4
  expect layout.blade_loss() == 9480 and layout.remnant_area() == 22_120
  expect layout.remnants.map(remnant => remnant.is_useful) == [false, false, false, false]

  expect reasons(plan(one_piece(981, 580, [sheet], 1))) == [:too_large]
  expect reasons(plan(one_piece(980, 580, [sheet], 0))) == [:needs_direction_change]
}

test "a band only leaves a remnant if it's wider than the blade" {
  (left, offset, loss) = each((2, -1, 100), (3, 0, 150), (4, 1, 150))
  sheet = Sheet { width: 100, height: 50, trim: Trim { left } }
  layout = plan(one_piece(100 - left, 50, [sheet], 0)).layouts[0]
  expect corners(layout) == [(left, 0)] and layout.blade_loss() == loss
  expect layout.cuts.size == 1
  expect layout.cuts[0].direction == :vertical and layout.cuts[0].offset == offset

  sliver = Remnant {
    rect: Rect { x: 0, y: 0, width: 1, height: 50 },
    is_useful: false,
    trim: Trim { left: 1 },
  }

  expect layout.remnants == if left == 4 { [sliver] } else { [] }
}

// A piece of 300 by 200, on a small sheet that has a top band and is cut horizontally first.
fn below_top_band(top: Int, blade_width: Int, effort: Size) -> Layout {
  sheet = Sheet { ..small_sheet, trim: Trim { top } }
  job = saw_job([Piece { width: 300, height: 200 }], [sheet], :horizontal)
  plan(Job { ..job, blade_width }, effort).layouts[0]
}

test "a band that's narrower than the blade is cut at a negative offset, and only it is lost" {
  layout = below_top_band(1, blade_width: 3, effort: each(0, 10))
  expect sequence_of(layout) == "h-2 h200 v300"
  expect corners(layout) == [(0, 1)] and layout.blade_loss() == 4600
}

test "a blade with no width leaves all of a band as scrap" {
  layout = below_top_band(10, blade_width: 0, effort: each(0, 10))
  expect sequence_of(layout) == "h10 h200 v300"
  expect corners(layout) == [(0, 10)] and layout.blade_loss() == 0
  expect layout.remnants.has(Remnant {
    rect: Rect { x: 0, y: 0, width: 1000, height: 10 },
    is_useful: false,
    trim: Trim { top: 10 },
  })
}

test "with no change of direction, only the bands along the cuts come off" {
  (side, is_useful) = each((174, true), (175, false))
  result = plan(Job {
    pieces: [Piece { width: 1000, height: 200, quantity: 2 }, Piece { width: 300, height: 580 }],
    sheets: [Sheet { width: 1000, height: 600, quantity: 5, trim: Trim { top: 10, bottom: 10 } }],
    blade_width: 3,
    max_direction_changes: 0,
    useful_size: UsefulSize { width: side, height: side },
  })

  expect result.layouts.size == 1
  expect reasons(result) == [:needs_direction_change] and result.unplaced[0].piece == 1
  layout = result.layouts[0]
  expect corners(layout) == [(0, 10), (0, 213)]
  expect layout.cuts.map(cut => cut.offset) == [7, 200, 200]
  expect layout.cuts.all(cut => cut.direction == :horizontal)
  expect layout.remnants[0] == Remnant {
    rect: Rect { x: 0, y: 416, width: 1000, height: 184 },
    is_useful,
    trim: Trim { bottom: 10 },
  }
}

test "a remnant can be the next job's stock, with the trims that it reports" {
  layout = plan(one_piece(2420, 400, [rough_board], 1)).layouts[0]
  expect corners(layout) == [(10, 10)]

  Remnant { rect, trim, .. } = layout.remnants[0]
  offcut = Sheet { width: rect.width, height: rect.height, trim }
  expect plan(one_piece(2420, 797, [offcut], 1)).unplaced.is_empty()
  expect reasons(plan(one_piece(2420, 798, [offcut], 1))) == [:too_large]
  expect reasons(plan(one_piece(2421, 797, [offcut], 1))) == [:too_large]
}

test "a sheet gives nothing once its bands meet" {
  sheet = Sheet { width: 100, height: 100, trim: Trim { left: 60, right: 39 } }
  expect corners(plan(one_piece(1, 1, [sheet])).layouts[0]) == [(60, 0)]

  trim = each(Trim { left: 60, right: 40 }, Trim.all_round(1_000_000_000))
  expect reasons(plan(one_piece(1, 1, [Sheet { ..sheet, trim }]))) == [:too_large]
}

test "the largest lengths, trims and blades don't overflow" {
  most = 1_000_000_000
  near = each(1, most - 2)
  trim = Trim { top: near, left: near, bottom: most - 1 - near, right: most - 1 - near }
  job = one_piece(1, 1, [Sheet { width: most, height: most, trim }], 1)
  layout = plan(Job { ..job, blade_width: each(0, most) }, effort: 1).layouts[0]
  expect corners(layout) == [(near, near)]
  expect layout.part_area() + layout.remnant_area() + layout.blade_loss() == most * most
}

test "cards keep off a press sheet's gripper margin" {
  (trim, sheet_count) = each((Trim { ..Trim.all_round(5), top: 12 }, 50), (Trim {}, 40))
  result = plan(Job {
    pieces: [Piece { width: 90, height: 50, quantity: 1200 }],
    sheets: [Sheet { width: 450, height: 320, quantity: ample, trim }],
    blade_width: 0,
    max_direction_changes: 1,
  })

  expect result.unplaced.is_empty() and result.layouts.size == sheet_count
}

test "of two sheets with the same cost, even a greedy plan takes the one with less trim" {
  rough = Sheet { ..rough_board, quantity: 100, trim: Trim.all_round(200) }
  job = Job {
    pieces: [Piece { width: 600, height: 590, quantity: 80 }],
    sheets: [rough, Sheet { ..rough_board, quantity: 100 }],
    blade_width: 3,
  }

  expect plan(job, effort: 0).layouts.map(layout => layout.sheet) == List.filled(10, 1)
}
