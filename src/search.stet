// Looks for a good packing. This file has the outline, from the outside in:
//
// - `best_packing` searches once as if there were enough stock, and again if pieces are left out.
// - `search_scaling_up` is one such search. A long run has too many sheets to improve a few at a
//   time, so it plans a small share of the job first, and then ten times that, up to the whole.
// - `search_at_one_scale` plans one of those. It starts from the best of some greedy passes, which
//   only swing sheets if that's needed to place more. Then it works on each aim in turn: the most
//   area, the fewest swung sheets, the least stock and the largest remnants.
//
// The phases are in search/phases.stet, apart from the three in search/swinging.stet. Most of them
// repeat the small step in search/step.stet.
//
// The claims here only say that the packing stays valid and complete. Its yield is only tested.
import random
import ./draft { Draft, quantities_are_ignored }
import ./grid { best_grid }
import ./job { Job }
import ./packing { Packing, add_work, is_group, no_limit }
import ./stock { can_start_unswung, could_swing }
import ./style { Lie, Order, Stock, Style }

part search/phases, search/step, search/swinging

// The work that each unit of effort buys for each piece, for up to this many pieces.
const work_per_piece = 100_000
const most_funded_pieces = 200

// A job with more pieces than that is first planned at a size that's this many times smaller.
const scale_step = 10

// An amount of work. No effort buys this much, and the bound keeps its arithmetic from overflowing.
type Budget = i128 where 0 <= it <= 1 << 100

// What a search takes the stock to be. A tenth of a job may be short just by rounding, so pieces
// that it leaves out only show that the stock is short if the whole job has left some out too.
type Supply =
  | enough       // This is the first search.
  | maybe_short  // The first search left pieces out.
  | short        // So has this one, at this scale. The pieces to leave out may be the largest.

type Search {
  job: read Job,
  rng: random.Rng,
  budget: Budget,
  work: Int = 0,
  best: Packing,
  supply: Supply,
  needs_swinging: Bool = false,  // The greedy passes couldn't place every piece as the job chose.
}
  claim @best.is_complete(@job) and @work >= 0

pub fn best_packing(job: Job, effort: Size) -> Packing {
  claim result.is_settled(job)
  claim never panics except [add_work]
  claim terminates

  // Leaving out large pieces would only get in the way if there's the stock for them all.
  first = search_scaling_up(job, effort, :enough)
  if first.waiting.is_empty() { return first }
  second = search_scaling_up(job, effort, :maybe_short)
  if second.rank(job) > first.rank(job) { second } else { first }
}

fn search_scaling_up(job: Job, effort: Size, supply: Supply) -> Packing {
  claim result.is_settled(job)
  claim never panics except [add_work]
  claim terminates

  shorter_run = if effort == 0 { List<Draft>() } else { search_shorter_run(job, effort, supply) }
  search_at_one_scale(shorter_run, job, effort, supply)
}

// Returns the drafts for the job at one step smaller, or none if it's small enough already.
fn search_shorter_run(job: Job, effort: Size, supply: Supply) -> List<Draft> {
  claim every draft in result { draft.is_fit_to_cut(job) }
  claim never panics except [add_work]
  claim terminates

  // Offcuts would round down to none, but each entry in the stock would still slow every step.
  var sizes = List<Size>()
  for index, sheet in job.sheets {
    invariant every size in sizes { size < index }  // So each is the index of one of the sheets.

    if sheet.quantity >= scale_step { sizes.push(index) }
  }

  in_bulk = Job { ..job, sheets: sizes.map(index => job.sheets[index]) }
  var drafts = List<Draft>(), divisor = divisor_for_short_run(job)
  while divisor > 1 {
    invariant every draft in drafts { draft.is_fit_to_cut(in_bulk) }
    decreases divisor

    share = in_bulk.divided_by(divisor)
    proof quantities_are_ignored(drafts, in_bulk, share)
    drafts = search_at_one_scale(drafts, share, effort, supply).drafts
    proof quantities_are_ignored(drafts, share, in_bulk)
    divisor /= scale_step
  }

  for edit draft in drafts {
    draft.renumber_sheet(sizes[draft.sheet], proof_only(in_bulk), proof_only(job))
  }

  drafts
}

// The first power of the step that scales the job down to no more pieces than are funded.
fn divisor_for_short_run(job: Job) -> Int {
  claim never panics
  claim terminates

  var divisor = 1
  while job.pieces.sum(piece => i128(piece.quantity / divisor)) > most_funded_pieces {
    decreases Int.max_value() - divisor

    // Some quantity is at least the divisor, so this can't overflow.
    prove any piece in job.pieces { piece.quantity >= divisor }
    divisor *= scale_step
  }

  divisor
}

// `shorter_run` has the drafts for the job at one step smaller, or none if it wasn't planned.
fn search_at_one_scale(shorter_run: [Draft], job: Job, effort: Size, supply: Supply) -> Packing {
  proved require every draft in shorter_run { draft.is_fit_to_cut(job) }
  claim result.is_settled(job)
  claim never panics except [add_work]
  claim terminates

  empty = Packing.new(job)
  budget = budget_for(empty, effort)
  var run = Search { job, rng: random.new(0), budget, best: empty, supply }
  run.try_without_swinging(empty, shorter_run)
  run.try_swinging(empty, shorter_run)

  // If those placed nothing, then no sheet in stock can give any of the pieces.
  if run.best.part_area > 0 {
    run.place_the_most()
    run.swing_the_fewest()
    run.start_the_least_stock()
    run.leave_large_remnants()
  }

  var best = take run.best
  settle(edit best, job)
  best
}

fn budget_for(empty: Packing, effort: Size) -> Budget {
  pieces = min(empty.waiting.sum(batch => min(batch.count, most_funded_pieces)), most_funded_pieces)
  i128(effort) * pieces * work_per_piece
}

// A step only looks at a few sheets, so others may still have room, or be larger than they need to
// be. Moving a draft frees a sheet that a waiting piece may fit.
fn settle(edit packing: Packing, job: Job) {
  proved require packing.is_complete(job)
  claim packing.is_settled(job)
  claim never panics except [add_work]
  claim terminates

  packing.fill_up(job)
  while packing.downsize(job) {
    invariant packing.is_complete(job)
    decreases (Size.largest() - packing.drafts.size, packing.sheet_area)

    packing.fill_up(job)
  }
}
