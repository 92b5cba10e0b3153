// Times the package on generated jobs, and shows how close it comes to the fewest sheets that the
// pieces' area allows. That bound often can't be reached.
import random
import sheetcut { Job, Piece, Sheet, plan }

fn with_stock(take pieces: List<Piece>, width: Int, height: Int, blade_width: Int) -> Job {
  Job { pieces, sheets: [Sheet { width, height, quantity: 1_000_000 }], blade_width }
}

// Pieces with random sides, from square sheets.
fn mixed(seed: Int, count: Size, longest: Int, side: Int) -> Job {
  var rng = random.new(seed)
  pieces = List.filled_by(count, _ => Piece {
    width: rng.between(1, longest),
    height: rng.between(1, longest),
    may_turn: true,
  })

  with_stock(pieces, side, side, 0)
}

// Panels for furniture, half of them with a grain, from standard boards in millimeters.
fn furniture(seed: Int, kinds: Size, max_direction_changes: Size?) -> Job {
  var rng = random.new(seed)
  pieces = List.filled_by(kinds, _ => Piece {
    width: rng.between(200, 1200),
    height: rng.between(80, 600),
    quantity: rng.between(1, 4),
    may_turn: rng.chance(0.5),
  })

  Job { ..with_stock(pieces, 2440, 1220, 3), max_direction_changes }
}

fn cards(seed: Int, quantity: Size) -> Job {
  var rng = random.new(seed)
  card = Piece {
    width: rng.between(40, 150),
    height: rng.between(25, 100),
    quantity,
    may_turn: true,
  }

  with_stock([card], 450, 320, 0)
}

fn report(title: Str, runs: Size, job_for: fn(Int) -> Job) {
  var sheets = 0, bound = 0, largest_remnants = 0, all_remnants = 0
  start = Clock.monotonic()
  for seed in 0..runs {
    job = job_for(seed)
    result = plan(job)
    if not result.unplaced.is_empty() { panic("there's enough stock for every piece") }
    sheets += result.layouts.size
    bound += job.pieces.sum(piece => piece.area() * piece.quantity).ceil_div(job.sheets[0].area())
    remnants =
      result.layouts.flat_map(layout => layout.remnants.map(remnant => remnant.rect.area()))
    largest_remnants += remnants.max() else 0
    all_remnants += remnants.sum()
  }

  each_job = (Clock.monotonic() - start).ms() / runs
  share = 100 * largest_remnants / max(all_remnants, 1)
  Console.print(
    "{title.pad_end(36)} {sheets} sheets (bound {bound}), {share}% of leftovers in the largest, {each_job} ms a job"
  )
}

fn main() {
  report("12 kinds of panel", 20, seed => furniture(seed, 12, none))
  report("40 kinds of panel", 20, seed => furniture(seed, 40, none))
  report("40 kinds of panel, 2 changes", 20, seed => furniture(seed, 40, 2))
  report("40 kinds of panel, 1 change", 20, seed => furniture(seed, 40, 1))
  report("400 kinds of panel", 4, seed => furniture(seed, 400, none))
  report("100 large pieces", 20, seed => mixed(seed, 100, 100, 100))
  report("100 small pieces", 20, seed => mixed(seed, 100, 35, 100))
  report("2,000 cards", 10, seed => cards(seed, 2000))
  report("1,000,000 cards", 1, seed => cards(seed, 1_000_000))
  report("4,000 kinds of panel", 1, seed => furniture(seed, 4000, none))
  report("40,000 kinds of panel", 1, seed => furniture(seed, 40_000, none))
  report("10,000 pieces on one sheet", 1, seed => mixed(seed, 10_000, 100, 5500))
}
