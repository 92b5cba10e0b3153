// Looks for a good packing. It starts from the best of some greedy passes, and then takes a few
// parts off a few sheets and puts them back another way, many times over. A long run has
// too many sheets for that, so it also starts from the packing for a tenth of it, repeated. If that
// leaves pieces out, it searches once more, and no longer always places the largest first.
//
// The claims here only say that the packing stays valid and complete. Its yield is only tested.
import random
import ./draft { Draft, quantities_are_ignored }
import ./grid { best_grid }
import ./job { Job }
import ./packing { Packing, add_work, is_group, is_out_of_stock, no_limit }
import ./stock { can_start_unswung, could_swing }
import ./style { Lie, Order, Stock, Style }

part search/step, search/swinging

// The work that each unit of effort buys for each piece, for up to this many pieces.
const work_per_piece = 100_000
const most_funded_pieces = 200

// A job with more pieces than that is first planned at a size that's this many times smaller.
const scale_step = 10

// An amount of work. No effort buys this much, and the bound keeps its arithmetic from overflowing.
type Budget = i128 where 0 <= it <= 1 << 100

// What a search takes the stock to be, for the whole job. A tenth of it may be short by rounding.
type Supply = enough | short

type Search {
  job: read Job,
  rng: random.Rng,
  budget: Budget,
  work: Int = 0,
  best: Packing,
  needs_swinging: Bool = false,  // The greedy passes couldn't place every piece as the job chose.
  may_put_off: Bool = false,     // Some pieces have to be left out, and they may be the largest.
}
  claim @best.is_complete(@job) and @work >= 0

pub fn search(job: Job, effort: Size) -> Packing {
  claim result.is_complete(job) and result.has_no_oversized_sheet(job)
  claim every batch in result.waiting { is_out_of_stock(batch.piece, result.spare, job) }
  claim never panics except [add_work]
  claim terminates

  // Leaving out large pieces would only get in the way if there's the stock for them all.
  first = search_with(job, effort, :enough)
  if first.waiting.is_empty() { return first }
  second = search_with(job, effort, :short)
  if second.rank(job) > first.rank(job) { second } else { first }
}

fn search_with(job: Job, effort: Size, supply: Supply) -> Packing {
  claim is_settled(result, job)
  claim never panics except [add_work]
  claim terminates

  shorter_run = if effort == 0 { List<Draft>() } else { search_shorter_run(job, effort, supply) }
  search_from(shorter_run, job, effort, supply)
}

// Returns the drafts for the job at one step smaller, or none if it's small enough already.
fn search_shorter_run(job: Job, effort: Size, supply: Supply) -> List<Draft> {
  claim every draft in result { draft.is_fit_to_cut(job) }
  claim never panics except [add_work]
  claim terminates

  // Offcuts would round down to none, but each entry in the stock would still slow every step.
  var sizes = List<Size>()
  for index, sheet in job.sheets {
    invariant every size in sizes { size < index }  // So each is the index of one of the sheets.

    if sheet.quantity >= scale_step { sizes.push(index) }
  }

  in_bulk = Job { ..job, sheets: sizes.map(index => job.sheets[index]) }
  var drafts = List<Draft>(), divisor = divisor_for_short_run(job)
  while divisor > 1 {
    invariant every draft in drafts { draft.is_fit_to_cut(in_bulk) }
    decreases divisor

    share = in_bulk.divided_by(divisor)
    proof quantities_are_ignored(drafts, in_bulk, share)
    drafts = search_from(drafts, share, effort, supply).drafts
    proof quantities_are_ignored(drafts, share, in_bulk)
    divisor /= scale_step
  }

  for edit draft in drafts {
    draft.renumber_sheet(sizes[draft.sheet], proof_only(in_bulk), proof_only(job))
  }

  drafts
}

// The first power of the step that scales the job down to no more pieces than are funded.
fn divisor_for_short_run(job: Job) -> Int {
  claim never panics
  claim terminates

  var divisor = 1
  while job.pieces.sum(piece => i128(piece.quantity / divisor)) > most_funded_pieces {
    decreases Int.max_value() - divisor

    // Some quantity is at least the divisor, so this can't overflow.
    prove any piece in job.pieces { piece.quantity >= divisor }
    divisor *= scale_step
  }

  divisor
}

// `shorter_run` has the drafts for the job at one step smaller, or none if it wasn't planned.
fn search_from(shorter_run: [Draft], job: Job, effort: Size, supply: Supply) -> Packing {
  proved require every draft in shorter_run { draft.is_fit_to_cut(job) }
  claim result.is_complete(job) and result.has_no_oversized_sheet(job)
  claim every batch in result.waiting { is_out_of_stock(batch.piece, result.spare, job) }
  claim never panics except [add_work]
  claim terminates

  empty = Packing.new(job)
  pieces = min(empty.waiting.sum(batch => min(batch.count, most_funded_pieces)), most_funded_pieces)
  budget = i128(effort) * pieces * work_per_piece
  var run = Search { job, rng: random.new(0), budget, best: empty }
  run.try_plain_styles(empty)
  if not shorter_run.is_empty() {
    // This run may have the stock to do without the sheets that the shorter one had to swing.
    run.try_repeating(without_swung(shorter_run, job), most_copies: scale_step)
  }

  run.try_swinging(empty, shorter_run)
  if run.best.part_area > 0 { run.place_more() }
  if supply == :short and not run.best.waiting.is_empty() { run.fill_short_stock() }
  if run.best.part_area > 0 {
    run.swing_the_fewest()
    run.save_stock()
    run.repeat_fullest_sheets()
    run.gather_leftovers()
    run.repeat_fullest_sheets()  // Gathering may have found a fuller one.
  }

  var best = take run.best
  settle(edit best, job)
  best
}

// No waiting piece or started sheet has any use for a spare one.
spec fn is_settled(packing: Packing, job: Job) -> Bool {
  packing.is_complete(job)
    and packing.has_no_oversized_sheet(job)
    and every batch in packing.waiting { is_out_of_stock(batch.piece, packing.spare, job) }
}

// A step only looks at a few sheets, so others may still have room, or be larger than they need to
// be. Moving a draft frees a sheet that a waiting piece may fit.
fn settle(edit packing: Packing, job: Job) {
  proved require packing.is_complete(job)
  claim is_settled(packing, job)
  claim never panics except [add_work]
  claim terminates

  packing.fill_up(job)
  while packing.downsize(job) {
    invariant packing.is_complete(job)
    decreases (Size.largest() - packing.drafts.size, packing.sheet_area)

    packing.fill_up(job)
  }
}

// If there's only one kind of piece, a pass that lays them all the same way makes a plain grid. The
// passes in rows by area are made whatever the budget, so the result is never worse than that.
fn Search.try_plain_styles(edit self, empty: Packing, may_swing: Bool = false) {
  proved require empty.is_complete(@job)
  claim never panics except [add_work]

  for style in plain_styles(@job) {
    if (style.order != :area or style.may_cross) and @work >= @budget / 2 { continue }
    var packing = copy empty
    add_work(edit @work, packing.fill(@job, Style { ..style, may_swing }))
    @offer(packing)
  }
}

fn plain_styles(job: Job) -> List<Style> {
  var styles = List<Style>()
  for order in Order.all {
    for stock in [Stock.largest, Stock.smallest] {
      for lie in Lie.all {
        is_repeat = (order != :area and job.pieces.size < 2)
          or (stock != :largest and job.sheets.size < 2)
          or (lie != :either and not job.pieces.any(piece => piece.may_turn))
        if is_repeat { continue }

        // Rows come first, so that they win a tie. They need fewer changes of direction.
        for may_cross in [false, true] { styles.push(Style { order, lie, stock, may_cross }) }
      }
    }
  }

  styles
}

// Tries to find room for the pieces that are waiting.
fn Search.place_more(edit self) {
  proved require @best.part_area > 0
  claim @best.part_area >= old @best.part_area
  claim never panics except [add_work]
  claim terminates

  phase = @begin(percent: 60)
  var packing = copy @best
  while @work < phase.end and not @best.waiting.is_empty() {
    decreases phase.end - @work

    @squeeze(edit packing, no_limit, no_limit, phase)
  }
}

// Some pieces have to be left out, so the largest no longer always go first.
fn Search.fill_short_stock(edit self) {
  claim never panics except [add_work]
  claim terminates

  @may_put_off = true
  @try_repeating(best_grid(@job, @best.part_area), most_copies: 1)
  if @best.part_area > 0 { @place_more() }
}

// Clears the emptiest sheet, and tries to place as much as before with less stock. Each time that
// works, it clears another.
fn Search.save_stock(edit self) {
  proved require @best.part_area > 0
  claim @best.part_area >= old @best.part_area
  claim never panics except [add_work]
  claim terminates

  phase = @begin(percent: 60)
  var least_saving = 0
  for sheet in @job.sheets { least_saving = least_saving.gcd(sheet.area()) }

  most_swung = @best.swung_count(@job)
  var packing = copy @best
  while @work < phase.end {
    invariant packing.is_complete(@job) and @best.part_area >= old @best.part_area
    decreases phase.end - @work

    area_limit = @best.sheet_area - least_saving
    if area_limit < @best.part_area { return }
    while packing.sheet_area > area_limit {
      decreases packing.drafts.size

      // A swung sheet's pieces are the least likely to find room on the others.
      emptiest = packing.drafts.find_min_by(draft => (draft.is_swung(@job), draft.part_area))
      packing.remove(@job, emptiest else panic("no sheet is in use"), 0)
    }

    @squeeze(edit packing, area_limit, most_swung, phase)
  }
}

// In a long run of equal pieces, the steps only have time to improve some of the sheets.
fn Search.repeat_fullest_sheets(edit self) {
  claim @best.part_area >= old @best.part_area
  claim never panics except [add_work]

  @try_repeating(@best.fullest_first(@job), most_copies: Size.largest())
}

// Whatever the copies leave out is placed greedily.
fn Search.try_repeating(edit self, drafts: [Draft], most_copies: Size) {
  proved require every draft in drafts { draft.is_fit_to_cut(@job) }
  claim @best.part_area >= old @best.part_area
  claim never panics except [add_work]

  var packing = Packing.by_repeating(@job, drafts, most_copies)
  _ = packing.fill(@job, Style {})
  if @needs_swinging { _ = packing.fill(@job, Style { may_swing: true }) }
  @offer(packing)
}

// Rearranges the parts so that the leftovers are fewer and larger. It never places less for that,
// or starts more stock.
fn Search.gather_leftovers(edit self) {
  proved require @best.part_area > 0
  claim @best.part_area >= old @best.part_area
  claim never panics except [add_work]
  claim terminates

  phase = @begin(percent: 100)
  var packing = copy @best
  while @work < phase.end {
    decreases phase.end - @work

    var step = @propose(packing, packing.sheet_area)
    if @rng.chance(0.3) { @tighten(edit step.after) }
    is_taken = if step.after.rank(@job) == step.before.rank(@job) {
      step.leftover_gain(@job, phase) >= -@tolerance(phase)
    } else {
      step.after.rank(@job) > step.before.rank(@job)
    }

    if is_taken { packing.adopt(step.group, step.after, @job) }
  }

  @offer(packing)
}

fn Search.offer(edit self, take packing: Packing) {
  proved require packing.is_complete(@job)
  claim @best.part_area >= old @best.part_area
  claim never panics

  is_better = if packing.rank(@job) == @best.rank(@job) {
    packing.leftover_worth(@job) > @best.leftover_worth(@job)
  } else {
    packing.rank(@job) > @best.rank(@job)
  }

  if is_better { @best = packing }
}
