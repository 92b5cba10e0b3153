// Carries out plans on a grid of unit squares, as someone at a saw would. It's written from the
// spec's words, and uses none of the package's geometry.
import random
import sheetcut {
  Direction, Job, Layout, Piece, Plan, Rect, Remnant, Sheet, Tree, Trim, UsefulSize, plan,
}
import ./helpers { scaled_up }
import ./oversized { smaller_sheets_that_would_do }

type Square = (Int, Int)

fn squares(rect: Rect) -> List<Square> {
  var all = List<Square>()
  for x in rect.x..rect.x + rect.width {
    for y in rect.y..rect.y + rect.height { all.push((x, y)) }
  }

  all
}

fn is_clean(sheet: Sheet, square: Square) -> Bool {
  (x, y) = square
  Trim { top, bottom, left, right } = sheet.trim
  left <= x < sheet.width - right and top <= y < sheet.height - bottom
}

fn as_stock(remnant: Remnant) -> Sheet {
  Sheet { width: remnant.rect.width, height: remnant.rect.height, trim: remnant.trim }
}

// Parts are clean, and a remnant that's listed as stock is clean just where it was on the sheet.
fn expect_bands_are_known(sheet: Sheet, layout: Layout) {
  for part in layout.parts {
    expect squares(part.rect).all(square => is_clean(sheet, square))
  }

  for remnant in layout.remnants {
    Rect { x, y, width, height } = remnant.rect
    offcut = as_stock(remnant)
    expect squares(remnant.rect).all(square => {
      is_clean(offcut, (square.0 - x, square.1 - y)) == is_clean(sheet, square)
    })

    (columns, rows) = (List.filled_by(width, i => x + i), List.filled_by(height, i => y + i))
    expect remnant.trim == Trim {
      top: rows.count(row => row < sheet.trim.top),
      bottom: rows.count(row => row >= sheet.height - sheet.trim.bottom),
      left: columns.count(column => column < sheet.trim.left),
      right: columns.count(column => column >= sheet.width - sheet.trim.right),
    }
  }
}

// Whether this is the cut for the sheet's top or left band.
fn takes_off_band(job: Job, sheet: Sheet, panel: Rect, direction: Direction, offset: Int) -> Bool {
  (start, band) = if direction == :vertical {
    (panel.x, sheet.trim.left)
  } else {
    (panel.y, sheet.trim.top)
  }

  start == 0 and band > 0 and offset == band - job.blade_width
}

// Follows the sequence, and compares what's left on the table with what the layout lists.
fn expect_cuts_work(job: Job, layout: Layout) {
  sheet = job.sheets[layout.sheet]
  var loose: List<List<Square>> = [
    squares(Rect { x: 0, y: 0, width: sheet.width, height: sheet.height }),
  ]
  var dust = 0, changes = 0
  for i, cut in layout.cuts {
    panel = loose.remove(loose.find(squares(cut.panel)) else panic("cut {i} has no panel"))
    is_vertical = cut.direction == :vertical
    line = cut.offset + if is_vertical { cut.panel.x } else { cut.panel.y }
    var near = List<Square>(), far = List<Square>()
    for (x, y) in panel {
      at = if is_vertical { x } else { y }
      if at < line {
        near.push((x, y))
      } else if at < line + job.blade_width {
        dust += 1
      } else {
        far.push((x, y))
      }
    }

    expect layout.parts.any(part => panel.has((part.rect.x, part.rect.y)))
    expect near.size < panel.size
    expect near.size > 0 or takes_off_band(job, sheet, cut.panel, cut.direction, cut.offset)
    if not near.is_empty() { loose.push(near) }
    if not far.is_empty() { loose.push(far) }
    if i > 0 and layout.cuts[i - 1].direction != cut.direction { changes += 1 }
  }

  listed = layout.parts.map(part => squares(part.rect))
    + layout.remnants.map(remnant => squares(remnant.rect))
  expect loose.sorted() == listed.sorted()
  expect dust == layout.blade_loss()
  expect layout.part_area() + layout.remnant_area() + dust == sheet.width * sheet.height
  if job.max_direction_changes is some(limit) { expect changes <= limit }
}

// Each part that a tree describes, with its piece.
fn parts_described_by(tree: Tree, rect: Rect, blade_width: Int) -> List<(Size, Rect)> {
  match tree {
    :part(piece) => [(piece, rect)]
    :strips(direction, strips) => {
      var found = List<(Size, Rect)>(), at = 0
      for strip in strips {
        inner = match direction {
          :vertical => Rect { ..rect, x: rect.x + at, width: strip.size }
          :horizontal => Rect { ..rect, y: rect.y + at, height: strip.size }
        }

        found.append(parts_described_by(strip.tree, inner, blade_width))
        at += strip.size + blade_width
      }

      found
    }
    :trim(direction, offset, rest) =>
      parts_described_by(rest, beyond(rect, direction, offset + blade_width), blade_width)
  }
}

fn beyond(rect: Rect, direction: Direction, distance: Int) -> Rect {
  match direction {
    :vertical => Rect { ..rect, x: rect.x + distance, width: rect.width - distance }
    :horizontal => Rect { ..rect, y: rect.y + distance, height: rect.height - distance }
  }
}

// The panel, direction and offset of each cut that a tree describes, one level after another.
fn cuts_described_by(tree: Tree, sheet: Sheet, job: Job) -> List<(Rect, Direction, Int)> {
  whole = Rect { x: 0, y: 0, width: sheet.width, height: sheet.height }
  var found = List<(Rect, Direction, Int)>(), level: List<(Tree, Rect)> = [(tree, whole)]
  while not level.is_empty() {
    for (branch, rect) in replace(edit level, []) {
      var beside_band = copy branch, at = 0
      if branch is :trim(direction, offset, rest) {
        expect takes_off_band(job, sheet, rect, direction, offset)
        expect rest is :part(_) or (rest is :strips(way, _) and way == direction)
        found.push((rect, direction, offset))
        (beside_band, at) = (rest, offset + job.blade_width)
      }

      :strips(direction, strips) = beside_band else continue
      expect strips.map(strip => -strip.size).is_sorted()
      for strip in strips {
        (rest, inner) = match direction {
          :vertical => (
            Rect { ..rect, x: rect.x + at, width: rect.width - at },
            Rect { ..rect, x: rect.x + at, width: strip.size },
          )
          :horizontal => (
            Rect { ..rect, y: rect.y + at, height: rect.height - at },
            Rect { ..rect, y: rect.y + at, height: strip.size },
          )
        }

        // A strip that's its whole panel would use up a change of direction, and make no cut.
        if job.max_direction_changes is not none { expect inner != rect }
        if inner != rest { found.push((rest, direction, strip.size)) }
        level.push((strip.tree, inner))
        at += strip.size + job.blade_width
      }
    }
  }

  found
}

fn expect_lists_agree(job: Job, layout: Layout) {
  expect not layout.parts.is_empty()
  for part in layout.parts {
    piece = job.pieces[part.piece]
    size = if part.is_turned { (piece.height, piece.width) } else { (piece.width, piece.height) }
    expect (part.rect.width, part.rect.height) == size and (piece.may_turn or not part.is_turned)
    if piece.width == piece.height { expect not part.is_turned }
  }

  sheet = job.sheets[layout.sheet]
  whole = Rect { x: 0, y: 0, width: sheet.width, height: sheet.height }
  described = parts_described_by(layout.tree, whole, job.blade_width)
  expect described.size == layout.parts.size
  expect layout.parts.all(part => described.has((part.piece, part.rect)))
  expect cuts_described_by(layout.tree, sheet, job)
    == layout.cuts.map(cut => (cut.panel, cut.direction, Int(cut.offset)))

  expect layout.remnants.map(remnant => -remnant.rect.area()).is_sorted()
  wanted = Piece {
    width: max(job.useful_size.width, 1),
    height: max(job.useful_size.height, 1),
    may_turn: true,
  }

  for remnant in layout.remnants {
    expect remnant.is_useful == fits(wanted, as_stock(remnant), true)
  }
}

// The width and height of each way that the piece may lie.
fn ways_to_lie(piece: Piece) -> List<(Int, Int)> {
  var sizes: List<(Int, Int)> = [(piece.width, piece.height)]
  if piece.may_turn { sizes.push((piece.height, piece.width)) }
  sizes
}

// Whether cuts that only run this way could free the piece. They can't trim a band that crosses
// them, so it has to reach both of those edges.
fn fits_between_cuts(piece: Piece, sheet: Sheet, direction: Direction) -> Bool {
  ways_to_lie(piece).any(((w, h)) => {
    is_clean_in_corner(w, h, sheet)
      and if direction == :vertical { h == sheet.height } else { w == sheet.width }
  })
}

fn is_clean_in_corner(width: Int, height: Int, sheet: Sheet) -> Bool {
  is_clean(sheet, (sheet.trim.left + width - 1, sheet.trim.top + height - 1))
}

fn fits(piece: Piece, sheet: Sheet, may_change: Bool) -> Bool {
  if may_change {
    return ways_to_lie(piece).any(((w, h)) => is_clean_in_corner(w, h, sheet))
  }

  Direction.all.any(direction => fits_between_cuts(piece, sheet, direction))
}

// The directions of the cuts that lead from the whole sheet to this panel, last first.
fn cuts_that_free(layout: Layout, panel: Rect) -> List<Direction> {
  cut = layout.cuts.first_where(cut => cut.near == panel or cut.far == some(panel)) else return []
  [cut.direction] + cuts_that_free(layout, cut.panel)
}

// Once a remnant has used up the changes of direction, it can only be cut the way that it was last.
fn remnant_could_give(job: Job, layout: Layout, remnant: Remnant, piece: Piece) -> Bool {
  directions = cuts_that_free(layout, remnant.rect)
  changes = directions.chunks_by(direction => direction).size - 1
  if job.max_direction_changes != some(changes) { return fits(piece, as_stock(remnant), true) }
  fits_between_cuts(piece, as_stock(remnant), directions[0])
}

// Nothing is left out that a spare sheet or a remnant could have given.
fn expect_nothing_withheld(job: Job, result: Plan) {
  may_change = job.max_direction_changes != some(0)
  for entry in result.unplaced {
    piece = job.pieces[entry.piece]
    expect entry.quantity > 0
    expect (entry.reason == :too_large) == not job.sheets.any(sheet => fits(piece, sheet, true))
    expect (entry.reason == :out_of_stock)
      == job.sheets.any(sheet => fits(piece, sheet, may_change))

    for i, sheet in job.sheets {
      is_spare = result.layouts.count(layout => layout.sheet == i) < sheet.quantity
      expect not (is_spare and fits(piece, sheet, may_change))
    }

    for layout in result.layouts {
      expect not layout.remnants.any(remnant => remnant_could_give(job, layout, remnant, piece))
    }
  }
}

// The first cut runs the chosen way, unless any cut that way would go through one of the parts.
fn expect_choice_is_kept(job: Job, layout: Layout) {
  direction = job.first_cut else return
  sheet = job.sheets[layout.sheet]
  is_barred = layout.parts.any(part => {
    if direction == :vertical {
      part.rect.width == sheet.width
    } else {
      part.rect.height == sheet.height
    }
  })

  expect is_barred or layout.cuts[0].direction == direction
}

fn expect_good_plan(job: Job, effort: Size) {
  result = plan(job, effort)
  for layout in result.layouts {
    expect_cuts_work(job, layout)
    expect_lists_agree(job, layout)
    expect_choice_is_kept(job, layout)
    expect_bands_are_known(job.sheets[layout.sheet], layout)
  }

  for i in 1..result.layouts.size {
    (first, second) = (result.layouts[i - 1], result.layouts[i])
    expect i128(first.part_area()) * job.sheets[second.sheet].area()
      >= i128(second.part_area()) * job.sheets[first.sheet].area()
  }

  for i, piece in job.pieces {
    made = result.layouts.sum(layout => layout.parts.count(part => part.piece == i))
    expect made + result.unplaced.filter(entry => entry.piece == i).sum(entry => entry.quantity)
      == piece.quantity
  }

  for i, sheet in job.sheets {
    expect result.layouts.count(layout => layout.sheet == i) <= sheet.quantity
  }

  expect_nothing_withheld(job, result)
  expect smaller_sheets_that_would_do(job, result) == []
}

// A job that's small enough for a grid, and busy enough that pieces compete for room.
fn random_job(seed: Int) -> Job {
  var rng = random.new(seed)
  pieces = List.filled_by(rng.between(1, 7), _ => Piece {
    width: rng.between(1, 12),
    height: rng.between(1, 12),
    quantity: rng.below(6),
    may_turn: rng.chance(0.5),
  })

  sheets = List.filled_by(rng.between(1, 3), _ => Sheet {
    width: rng.between(4, 20),
    height: rng.between(4, 20),
    quantity: rng.below(5),
  })

  Job {
    pieces,
    sheets,
    blade_width: rng.below(4),
    max_direction_changes: if rng.chance(0.3) { none } else { rng.below(4) },
    useful_size: UsefulSize { width: rng.below(6), height: rng.below(6) },
  }
}

test "any small job's plan can be carried out" (seed: Int, is_searched: Bool) {
  expect_good_plan(random_job(seed), Int(is_searched))
}

// Generated seeds lean toward a few values, so these make sure of some variety.
test "three hundred small jobs' plans can be carried out" {
  expect_good_plan(random_job(each(0..300)), 1)
}

// It takes three changes before the ends of strips can be joined around a row of parts.
test "small jobs' plans can be carried out with a generous limit" {
  expect_good_plan(Job { ..random_job(each(0..300)), max_direction_changes: each(3, 5) }, 1)
}

// A search would hide a sheet that was badly started, on jobs as small as these.
test "two thousand small jobs' greedy plans can be carried out" {
  for seed in 0..2000 { expect_good_plan(random_job(seed), 0) }
}

// A few sheets of one size and a rack of offcuts from them, for up to 25 of each piece.
fn job_with_offcuts(seed: Int) -> Job {
  var job = random_job(seed), rng = random.new(-seed)
  (width, height) = (rng.between(12, 24), rng.between(12, 24))
  offcuts = List.filled_by(rng.between(1, 12), _ => Sheet {
    width: if rng.chance(0.3) { width } else { rng.between(3, width) },
    height: if rng.chance(0.3) { height } else { rng.between(3, height) },
    quantity: rng.below(3),
  })

  job.sheets = offcuts + [Sheet { width, height, quantity: rng.between(1, 12) }]
  for edit piece in job.pieces { piece.quantity *= rng.between(1, 5) }
  job
}

test "any small job's plan with a rack of offcuts can be carried out" (
  seed: u32,
  is_searched: Bool,
) {
  expect_good_plan(job_with_offcuts(seed), Int(is_searched))
}

test "two thousand greedy plans with a rack of offcuts can be carried out" {
  set_time_limit(120s)
  for seed in 0..2000 { expect_good_plan(job_with_offcuts(seed), 0) }
}

fn as_long_run(job: Job) -> Job { scaled_up(job, pieces: 13, sheets: 7) }

test "long runs' plans with a rack of offcuts can be carried out" {
  expect_good_plan(as_long_run(job_with_offcuts(each(0..12))), 1)
}

// Gives about half of the edges a band, which may be narrower or wider than the blade.
fn with_rough_edges(take job: Job, seed: Int) -> Job {
  var rng = random.new(seed + 1)
  for edit sheet in job.sheets {
    bands = List.filled_by(4, _ => max(rng.between(-4, 5), 0))
    sheet.trim = Trim { top: bands[0], bottom: bands[1], left: bands[2], right: bands[3] }
  }

  job
}

test "any small job's plan on rough sheets can be carried out" (seed: u32, is_searched: Bool) {
  expect_good_plan(with_rough_edges(random_job(seed), seed), Int(is_searched))
}

test "three hundred small jobs' plans on rough sheets can be carried out" {
  seed = each(0..300)
  expect_good_plan(with_rough_edges(each(random_job(seed), job_with_offcuts(seed)), seed), 1)
}

test "four thousand greedy plans on rough sheets can be carried out" {
  set_time_limit(120s)
  for seed in 0..2000 {
    expect_good_plan(with_rough_edges(random_job(seed), seed), 0)
    expect_good_plan(with_rough_edges(job_with_offcuts(seed), seed), 0)
  }
}

// Sheets that are much alike, and pieces that span their whole or their clean sizes. So the bands
// decide which cuts are needed, and a smaller sheet often has the larger clean area.
fn tight_job(seed: Int) -> Job {
  var rng = random.new(seed)
  sheets = List.filled_by(rng.between(1, 5), _ => Sheet {
    width: rng.between(9, 11),
    height: rng.between(9, 11),
    quantity: rng.between(1, 2),
  })

  var job = with_rough_edges(Job { pieces: [], sheets, blade_width: rng.below(3) }, seed)
  job.max_direction_changes = rng.below(3)
  for _ in 0..rng.between(1, 5) {
    Sheet { width, height, trim, .. } = job.sheets[rng.below(job.sheets.size)]
    clean = (max(width - trim.left - trim.right, 1), max(height - trim.top - trim.bottom, 1))
    job.pieces.push(Piece {
      width: if rng.chance(0.6) { clean.0 } else { rng.between(1, width) },
      height: if rng.chance(0.6) { clean.1 } else { rng.between(1, height) },
      quantity: rng.between(1, 2),
      may_turn: rng.chance(0.3),
    })
  }

  job
}

test "plans for pieces that span rough sheets can be carried out" {
  set_time_limit(120s)
  for seed in 0..4000 { expect_good_plan(tight_job(seed), Int(seed % 20 == 0)) }
}

test "long runs' plans on rough sheets can be carried out" {
  seed = each(0..12)
  expect_good_plan(as_long_run(with_rough_edges(job_with_offcuts(seed), seed)), 1)
}

// One of the kinds of job above, in turn, with a choice of first cut.
fn job_with_choice(seed: Int) -> Job {
  job = match seed % 5 {
    0 => random_job(seed)
    1 => job_with_offcuts(seed)
    2 => with_rough_edges(random_job(seed), seed)
    3 => with_rough_edges(job_with_offcuts(seed), seed)
    else => tight_job(seed)
  }

  Job { ..job, first_cut: Direction.all[seed % 2] }
}

test "any small job's plan with a chosen first cut can be carried out" (
  seed: u32,
  is_searched: Bool,
) {
  expect_good_plan(job_with_choice(seed), Int(is_searched))
}

test "five hundred small jobs' plans with a chosen first cut can be carried out" {
  expect_good_plan(job_with_choice(each(0..500)), 1)
}

test "five thousand greedy plans with a chosen first cut can be carried out" {
  set_time_limit(120s)
  for seed in 0..5000 { expect_good_plan(job_with_choice(seed), 0) }
}

test "long runs' plans with a chosen first cut can be carried out" {
  expect_good_plan(as_long_run(job_with_choice(each(0..20))), 1)
}

// A step of the search only sees a few sheets, so among this many it can leave a sheet spare that a
// waiting piece would fit.
test "a sheet that the search has cleared is still offered to the pieces that are left" {
  job = Job {
    pieces: [
      Piece { width: 8, height: 7, quantity: 45 },
      Piece { width: 2, height: 5, quantity: 39 },
      Piece { width: 12, height: 8, quantity: 34, may_turn: true },
    ],
    sheets: [
      Sheet { width: 15, height: 13, quantity: 13 },
      Sheet { width: 19, height: 8, quantity: 18 },
    ],
    blade_width: 1,
  }

  expect_good_plan(job, 1)
}

// Few drawn jobs free a sheet while a piece that fits it is waiting.
test "a sheet that's been swapped for a smaller one is still offered to the pieces that are left" {
  job = Job {
    pieces: [
      Piece { width: 8, height: 10, quantity: 3 },
      Piece { width: 8, height: 11, quantity: 5, may_turn: true },
      Piece { width: 7, height: 11, quantity: 25 },
      Piece { width: 10, height: 10, quantity: 3, may_turn: true },
      Piece { width: 3, height: 6, quantity: 8, may_turn: true },
    ],
    sheets: [
      Sheet { width: 8, height: 15 },
      Sheet { width: 13, height: 10 },
      Sheet { width: 8, height: 16 },
      Sheet { width: 13, height: 16, quantity: 10 },
    ],
    blade_width: 0,
    useful_size: UsefulSize { width: 4, height: 5 },
  }

  expect_good_plan(job, 0)
}
