// With a choice of first cut, the aims are to place the most area, to swing the fewest sheets and
// then to start the least stock. A sheet is swung if it begins against the choice.
import random
import sheetcut { Direction, Job, Piece, Plan, Rect, Remnant, Sheet, Trim, Unplaced, plan }
import ./helpers {
  ample, area_placed, board, boards, parts_placed, saw_job, scaled_up, sequence_of, small_sheet,
}

const metric = Sheet { width: 2400, height: 1200, quantity: ample }

fn swung_count(job: Job, result: Plan) -> Int {
  result.layouts.count(layout => layout.cuts is [cut, ..] and job.first_cut != cut.direction)
}

fn stock_area(job: Job, result: Plan) -> Int {
  result.layouts.sum(layout => job.sheets[layout.sheet].area())
}

// Plans a job that has the stock to place every piece without swinging a sheet.
fn unswung_plan(job: Job, effort: Size = 10) -> Plan {
  result = plan(job, effort)
  expect result.unplaced.is_empty()
  expect swung_count(job, result) == 0
  result
}

test "a second size of sheet doesn't make a long run take more than its short run repeated" {
  set_time_limit(120s)
  (quantity, most_sheets) = each((900, 71), (9000, 714))
  job = Job {
    ..saw_job(
      [Piece { width: 500, height: 400, quantity, may_turn: true }],
      [boards(ample), metric],
      :horizontal,
    ),
    blade_width: 0,
    max_direction_changes: 2,
  }

  expect stock_area(job, unswung_plan(job)) <= most_sheets * metric.area()
}

test "pieces as high as the smaller size go three to a board, whether or not they may turn" {
  set_time_limit(120s)
  piece = Piece { width: 700, height: 1200, quantity: 300, may_turn: each(true, false) }
  layouts = unswung_plan(saw_job([piece], [boards(ample), metric], :horizontal)).layouts
  expect layouts.size == 100 and layouts.all(layout => layout.sheet == 0 and layout.parts.size == 3)
}

test "a long run isn't swung to use up a smaller size" {
  set_time_limit(120s)
  pieces: List<Piece> = [
    Piece { width: 450, height: 1200, quantity: 500 },
    Piece { width: 800, height: 1200, quantity: 200, may_turn: true },
  ]

  job = Job {
    ..saw_job(pieces, [boards(ample), Sheet { ..metric, quantity: 100 }], :horizontal),
    blade_width: 0,
  }

  expect unswung_plan(job).layouts.size <= 200
}

// The index of each sheet that's cut, and its whole sequence. Every piece has to be placed.
fn sequences(job: Job, effort: Size = 10) -> List<Text> {
  result = plan(job, effort)
  expect result.unplaced.is_empty()
  result.layouts.map(layout => "{layout.sheet}: {sequence_of(layout)}")
}

test "a piece goes on the smallest offcut that gives it the chosen way" {
  offcuts = [(800, 400), (700, 600), (800, 500)].map(((width, height)) => Sheet { width, height })
  job = saw_job([Piece { width: 400, height: 400 }], [boards(ample)] + offcuts, :horizontal)
  expect sequences(job, each(0, 10)) == ["3: h400 v400"]
}

// It's as high as a small sheet, so no horizontal cut could miss it.
const post = Piece { width: 300, height: 600 }

test "a piece that runs right across the only sheet isn't left out for the sake of the choice" {
  job = Job { ..saw_job([post], [small_sheet], :horizontal), max_direction_changes: each(0, 1) }
  expect sequences(job, each(0, 10)) == ["0: v300"]
}

test "a piece is turned, or put on a higher sheet, if that saves swinging a sheet" {
  effort = each(0, 10)
  turned = saw_job([Piece { ..post, may_turn: true }], [small_sheet], :horizontal)
  expect sequences(turned, effort) == ["0: h300 v600"]

  higher = saw_job([post], [small_sheet, Sheet { width: 900, height: 900 }], :horizontal)
  expect sequences(higher, effort) == ["1: h600 v300"]
}

test "only as many sheets are swung as the pieces that span them need, and others fill them" {
  set_time_limit(120s)
  (sets, effort) = each((1, 0), (1, 10), (500, 0), (500, 1))
  pieces: List<Piece> = [
    Piece { ..post, width: 400, quantity: 2 * sets },
    Piece { width: 190, height: 290, quantity: 12 * sets },
  ]

  // A sheet gives two posts and two small pieces, or ten small ones.
  job = saw_job(pieces, [Sheet { ..small_sheet, quantity: ample }], :horizontal)
  result = plan(job, effort)
  expect result.unplaced.is_empty() and result.layouts.size == 2 * sets
  expect swung_count(job, result) == sets
}

const offcut = Sheet { width: 800, height: 600 }
const low_offcut = Sheet { width: 800, height: 500 }

test "a larger sheet is started so as not to swing an offcut" {
  effort = each(0, 10)
  job = saw_job([Piece { width: 700, height: 600 }], [offcut, boards(ample)], :horizontal)
  expect sequences(job, effort) == ["1: h600 v700"]
  expect sequences(Job { ..job, first_cut: none }, effort) == ["0: v700"]
  expect sequences(Job { ..job, sheets: [offcut] }, effort) == ["0: v700"]

  // It makes no difference if the larger sheet is listed first, or if there's only one.
  lower = saw_job([Piece { width: 700, height: 500 }], [small_sheet, low_offcut], :horizontal)
  expect sequences(lower, effort) == ["0: h500 v700"]
}

test "with a vertical first cut, a piece as wide as an offcut only goes on it if there's no board" {
  effort = each(0, 10)
  job = saw_job([Piece { width: 800, height: 500 }], [boards(ample), offcut], :vertical)
  expect sequences(job, effort) == ["0: v800 h500"]
  expect sequences(Job { ..job, sheets: [offcut] }, effort) == ["0: h500"]
}

test "a piece as high as an offcut's clean area only goes on it if a band runs the chosen way" {
  effort = each(0, 10)
  rough_bottom = Sheet { width: 800, height: 610, trim: Trim { bottom: 10 } }
  job = saw_job([Piece { width: 700, height: 600 }], [boards(ample), rough_bottom], :horizontal)
  expect sequences(job, effort) == ["1: h600 v700"]
  expect plan(job, effort).layouts[0].remnants == [
    Remnant { rect: Rect { x: 703, y: 0, width: 97, height: 600 }, is_useful: true },
    Remnant {
      rect: Rect { x: 0, y: 603, width: 800, height: 7 },
      is_useful: false,
      trim: Trim { bottom: 7 },
    },
  ]

  rough_left = Sheet { width: 810, height: 600, trim: Trim { left: 10 } }
  expect sequences(Job { ..job, sheets: [boards(ample), rough_left] }, effort) == ["0: h600 v700"]
}

test "a part that may turn stays on the larger sheet, lying the way that the offcut couldn't hold" {
  piece = Piece { width: 550, height: 500, may_turn: true }
  job = saw_job([piece], [small_sheet, low_offcut], :horizontal)
  expect sequences(job, each(0, 10)) == ["0: h550 v500"]
}

test "of two offcuts that hold a part, the one that needn't be swung is used" {
  sheets: List<Sheet> = [small_sheet, low_offcut, Sheet { width: 750, height: 600 }]
  job = saw_job([Piece { width: 700, height: 500 }], sheets, :horizontal)
  expect sequences(job, each(0, 10)) == ["2: h500 v700"]
}

test "parts that just fill an offcut still go on it, if it needn't be swung for them" {
  effort = each(0, 10)
  job = saw_job([Piece { width: 800, height: 600 }], [offcut, boards(ample)], :horizontal)
  expect sequences(job, effort) == ["0: "]
  halves = Job { ..job, pieces: [Piece { width: 800, height: 300, quantity: 2 }], blade_width: 0 }
  expect sequences(halves, effort) == ["0: h300"]
}

test "an offcut that would have to be swung doesn't split one sheet's parts over two" {
  pieces: List<Piece> = [
    Piece { width: 200, height: 400 },
    Piece { width: 600, height: 200, quantity: 4, may_turn: true },
  ]

  sheets: List<Sheet> = [
    Sheet { width: 1200, height: 800, quantity: 2 },
    Sheet { width: 1200, height: 600 },
  ]

  result = unswung_plan(Job { ..saw_job(pieces, sheets, :horizontal), max_direction_changes: 2 })
  expect result.layouts.map(layout => layout.sheet) == [0]
}

// Four of these fill a board, but only if it's swung.
const uprights = Piece { width: 600, height: 1220, quantity: 4 }
const tiny = Piece { width: 100, height: 100 }

test "the last board is swung for large pieces, and doesn't go to a tiny one" {
  job = Job { ..saw_job([uprights, tiny], [board], :horizontal), max_direction_changes: 2 }
  result = plan(job, effort: each(0, 10))
  expect result.layouts.map(layout => sequence_of(layout)) == ["v600 v600 v600 v600"]
  expect result.unplaced == [Unplaced { piece: 1, quantity: 1, reason: :out_of_stock }]
}

test "with a vertical first cut, the last board is swung for full-width strips, not a tiny piece" {
  strips = Piece { width: 2440, height: 302, quantity: 4 }
  job = Job { ..saw_job([strips, tiny], [board], :vertical), max_direction_changes: 2 }
  result = plan(job, effort: each(0, 10))
  expect result.layouts.map(layout => sequence_of(layout)) == ["h302 h302 h302 h302"]
  expect result.unplaced == [Unplaced { piece: 1, quantity: 1, reason: :out_of_stock }]
  expect result.layouts[0].remnants.is_empty() and result.layouts[0].blade_loss() == 29_280
}

test "two boards give the large pieces and a tiny one, and just one of them is swung" {
  job = Job { ..saw_job([uprights, tiny], [boards(2)], :horizontal), max_direction_changes: 2 }

  result = plan(job, effort: each(0, 10))
  expect result.unplaced.is_empty() and swung_count(job, result) == 1
}

test "a tiny piece shares the last sheet with one that it's swung for" {
  job = saw_job([post, tiny], [small_sheet], :horizontal)
  expect sequences(job, each(0, 10)) == ["0: v300 v100 h100"]
}

test "a piece that may turn lies right across a board only if that places more" {
  effort = each(0, 10)
  job = saw_job([Piece { ..uprights, may_turn: true }], [board], :horizontal)
  expect sequences(job, effort) == ["0: v600 v600 v600 v600"]
  expect unswung_plan(Job { ..job, sheets: [boards(ample)] }, effort).layouts.size == 2
}

// Small sheets and offcuts, which many of the pieces just span.
fn job_with_exact_fits(seed: Int) -> Job {
  var rng = random.new(seed)
  sheets = List.filled_by(rng.between(1, 5), _ => Sheet {
    width: rng.between(6, 12),
    height: rng.between(6, 12),
    quantity: rng.between(1, 3),
    trim: if rng.chance(0.8) { Trim {} } else { Trim { top: rng.below(2), right: rng.below(2) } },
  })

  pieces = List.filled_by(rng.between(1, 4), _ => {
    sheet = sheets[rng.below(sheets.size)]
    Piece {
      width: if rng.chance(0.3) { sheet.width } else { rng.between(2, 8) },
      height: if rng.chance(0.3) { sheet.height } else { rng.between(2, 8) },
      quantity: rng.between(1, 6),
      may_turn: rng.chance(0.4),
    }
  })

  Job {
    pieces,
    sheets,
    blade_width: rng.below(2),
    max_direction_changes: if rng.chance(0.3) { none } else { rng.between(1, 3) },
    first_cut: Direction.all[seed % 2],
  }
}

// Adds ample sheets of a size that no piece spans.
fn with_ample_stock(job: Job) -> Job {
  Job { ..job, sheets: job.sheets + [Sheet { width: 13, height: 13, quantity: ample }] }
}

test "no sheet is swung if an ample size gives every piece the chosen way" (
  seed: u32,
  is_searched: Bool,
) {
  _ = unswung_plan(with_ample_stock(job_with_exact_fits(seed)), Int(is_searched))
}

test "three thousand jobs with an ample size swing no sheet, with or without a search" {
  set_time_limit(120s)
  for seed in 0..3000 {
    _ = unswung_plan(with_ample_stock(job_with_exact_fits(seed)), Int(seed % 15 == 0))
  }
}

test "long runs with an ample size swing no sheet" {
  job = scaled_up(job_with_exact_fits(each(0..12)), pieces: 130, sheets: 37)
  _ = unswung_plan(with_ample_stock(job), effort: 1)
}

// A board gives four of them if it's swung, and two if it isn't.
test "just as many boards are swung as it takes to place the most" {
  set_time_limit(120s)
  (stock, quantity) =
    each((2, 6), (5, 14), (5, 17), (5, 25), (12, 30), (150, 400), (1500, 4000), (15_000, 40_003))
  job = saw_job([Piece { ..uprights, quantity, may_turn: true }], [boards(stock)], :horizontal)
  result = plan(job, effort: each(0, 10))
  placed = min(quantity, 4 * stock)
  expect parts_placed(result) == placed
  expect swung_count(job, result) == (placed - 2 * stock).ceil_div(2)
}

// Each strip is as high as a board, and each board is filled exactly by the strips drawn for it.
test "boards are swung for the pieces that fill them, whatever small ones there are" {
  var rng = random.new(each(0..20)), pieces = List<Piece>()
  stock = rng.between(1, 4)
  for _ in 0..stock {
    width = rng.between(500, 1900)
    pieces.push(Piece { width, height: 1220, may_turn: rng.chance(0.5) })
    pieces.push(Piece { width: 2437 - width, height: 1220, may_turn: rng.chance(0.5) })
  }

  small = Piece {
    width: rng.between(50, 400),
    height: rng.between(50, 400),
    quantity: rng.between(1, 9),
  }

  result = plan(saw_job(pieces + [small], [boards(stock)], :horizontal), effort: 2)
  expect area_placed(result) >= stock * 2437 * 1220
}
