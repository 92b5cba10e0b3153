// Compares drawn long runs of a few kinds of piece with a tenth and a hundredth of themselves. It's
// a script because that many searches need an optimized build.
import parallel
import random
import sheetcut { Job, Piece, Sheet, plan }

type Supply = ample | short | two_sizes

const jobs_for_each_supply = 6
const most_excess = 0.02

// Every third job is cards on a trimmer, and the others are panels on a saw.
fn long_run(seed: Int, supply: Supply) -> Job {
  var rng = random.new(seed)
  is_paper = seed % 3 == 0
  (width, height) = if is_paper { (450, 320) } else { (2440, 1220) }
  pieces = List.filled_by(rng.between(2, 6), _ => Piece {
    width: rng.between(width / 12, width * 3 / 5),
    height: rng.between(height / 12, height * 3 / 5),
    quantity: rng.between(1000, 15_000),
    may_turn: rng.chance(0.5),
  })

  sheet = Sheet { width, height, quantity: 1_000_000 }
  by_area = pieces.sum(piece => piece.area() * piece.quantity) / sheet.area()
  sheets: List<Sheet> = match supply {
    :ample => [sheet]
    :short => [Sheet { ..sheet, quantity: by_area * rng.between(60, 100) / 100 }]
    :two_sizes => [sheet, Sheet { ..sheet, width: width * 8 / 7, height: height * 5 / 3 }]
  }

  Job {
    pieces,
    sheets,
    blade_width: if is_paper { 0 } else { 3 },
    max_direction_changes: if rng.chance(0.3) { none } else { rng.between(1, 2) },
  }
}

// The area of stock that's started for each unit of area that's placed, in this share of the job.
fn stock_per_part(job: Job, divisor: Int, supply: Supply) -> F64 {
  result = plan(Job {
    ..job,
    pieces: job.pieces.map(piece => Piece { ..piece, quantity: piece.quantity / divisor }),
    sheets: job.sheets.map(sheet => Sheet { ..sheet, quantity: sheet.quantity / divisor }),
  })

  if supply != :short and not result.unplaced.is_empty() { panic("some pieces weren't placed") }
  F64(result.layouts.sum(layout => job.sheets[layout.sheet].area()))
    / F64(result.layouts.sum(layout => layout.part_area()))
}

// How much more stock the job takes than the better of its two short runs would, as a share.
fn excess(seed: Int, supply: Supply) -> F64 {
  job = long_run(seed, supply)
  repeated = min(stock_per_part(job, 10, supply), stock_per_part(job, 100, supply))
  stock_per_part(job, 1, supply) / repeated - 1.0
}

fn percent(share: F64) -> Text { "{(100.0 * share).to_fixed(1)}%" }

// One job may be unlucky, so it's the average that has to be within the limit.
fn main() -> u8 {
  var status: u8 = 0
  for supply in Supply.all {
    first_seed = Int(supply) * jobs_for_each_supply
    shares = parallel.filled_by(jobs_for_each_supply, index => excess(first_seed + index, supply))
    average = shares.sum() / F64(jobs_for_each_supply)
    worst = shares.max() else panic("no job was planned")
    Console.print("{supply}: {percent(average)} more on average, and {percent(worst)} at worst")
    if average > most_excess { status = 1 }
  }

  status
}
