// The yield on jobs of an ordinary size. Each figure is a little short of what the search reaches.
// They're totals over ten jobs, since any change to the search makes some jobs a little better and
// some a little worse.
import random
import sheetcut { Direction, Job, Piece, Plan, Sheet, Trim, plan }
import ./helpers { boards }

// The 80 panels, of 50 kinds, for six floor cabinets and four wall cabinets, in millimeters.
fn kitchen(seed: Int, take sheets: List<Sheet>) -> Job {
  var rng = random.new(seed), pieces = List<Piece>()
  for cabinet in 0..10 {
    width = 50 * rng.between(6, 20)
    (height, depth) = if cabinet < 6 { (720, 560) } else { (50 * rng.between(12, 18), 320) }
    pieces.append([
      Piece { name: "side", width: height, height: depth, quantity: 2 },
      Piece { name: "end", width: width - 36, height: depth, quantity: 2, may_turn: true },
      Piece { name: "shelf", width: width - 38, height: depth - 20, may_turn: true },
      Piece { name: "rail", width: width - 36, height: 100, may_turn: true },
      Piece { name: "door", width: height - 4, height: width / 2 - 3, quantity: 2 },
    ])
  }

  Job { pieces, sheets, blade_width: 3 }
}

// How many thousandths of the sheets' area become parts.
fn yield_of(plans: [Plan], sheets: [Sheet]) -> Int {
  layouts = plans.flat_map(result => result.layouts)
  1000 * layouts.sum(layout => layout.part_area())
    / layouts.sum(layout => sheets[layout.sheet].area())
}

// Without `save_stock`, it's 90%.
test "with three sizes of sheet, kitchens use 91% of the stock that they start" {
  set_time_limit(120s)
  sheets: List<Sheet> = [
    Sheet { width: 2800, height: 2070, quantity: 20 },
    boards(20),
    Sheet { width: 1220, height: 1220, quantity: 2 },
  ]

  plans = List.filled_by(10, seed => plan(kitchen(seed, sheets)))
  expect plans.all(result => result.unplaced.is_empty())
  expect yield_of(plans, sheets) >= 910
}

test "with too few boards, kitchens use 95% of them" {
  set_time_limit(120s)
  plans = List.filled_by(10, seed => plan(kitchen(seed, [boards(6)])))
  expect yield_of(plans, [boards(6)]) >= 950
}

test "with two changes of direction, ten kitchens take 83 boards and leave large remnants" {
  set_time_limit(120s)
  plans = List.filled_by(10, seed => {
    plan(Job { ..kitchen(seed, [boards(20)]), max_direction_changes: 2 })
  })

  expect plans.all(result => result.unplaced.is_empty())
  expect plans.sum(result => result.layouts.size) <= 83

  // The largest remnant of each kitchen, against all that's left over.
  remnants = plans.map(result => {
    result.layouts.flat_map(layout => layout.remnants.map(remnant => remnant.rect.area()))
  })

  expect 100 * remnants.sum(areas => areas.max() else 0) / remnants.sum(areas => areas.sum()) >= 42
}

test "ten kitchens take at most one more trimmed board than they would boards of the clean size" {
  set_time_limit(120s)
  (band, limit) = each((10, 1), (500, 2))
  rough = Sheet {
    width: 2440 + 2 * band,
    height: 1220 + 2 * band,
    quantity: 20,
    trim: Trim.all_round(band),
  }

  counts = [boards(20), rough].map(sheet => {
    plans = List.filled_by(10, seed => {
      plan(Job { ..kitchen(seed, [sheet]), max_direction_changes: limit }, effort: 2)
    })

    expect plans.all(result => result.unplaced.is_empty())
    plans.sum(result => result.layouts.size)
  })

  expect counts[1] <= counts[0] + 1
}

test "with two changes of direction and a chosen first cut, ten kitchens take 84 boards" {
  set_time_limit(120s)
  first_cut = each(Direction.all)
  plans = List.filled_by(10, seed => {
    plan(Job { ..kitchen(seed, [boards(20)]), max_direction_changes: 2, first_cut })
  })

  layouts = plans.flat_map(result => result.layouts)
  expect plans.all(result => result.unplaced.is_empty())
  expect layouts.size <= 84 and layouts.all(layout => layout.cuts[0].direction == first_cut)
}
