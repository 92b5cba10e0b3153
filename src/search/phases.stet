// The phases of a search at one scale, in the order that they run, apart from those for swinging.
part of search

// Makes some greedy passes, and repeats the drafts for the shorter run.
fn Search.try_without_swinging(edit self, empty: Packing, shorter_run: [Draft]) {
  proved require empty.is_complete(@job)
    and every draft in shorter_run { draft.is_fit_to_cut(@job) }
  claim never panics except [add_work]
  claim terminates

  @try_plain_styles(empty)
  if shorter_run.is_empty() { return }

  // This run may have the stock to do without the sheets that the shorter one had to swing.
  @try_repeating(without_swung(shorter_run, @job), most_copies: scale_step)
}

// If there's only one kind of piece, a pass that lays them all the same way makes a plain grid. The
// passes in rows by area are made whatever the budget, so the result is never worse than that.
fn Search.try_plain_styles(edit self, empty: Packing, may_swing: Bool = false) {
  proved require empty.is_complete(@job)
  claim never panics except [add_work]

  for style in plain_styles(@job) {
    if (style.order != :area or style.may_cross) and @work >= @budget / 2 { continue }
    var packing = copy empty
    add_work(edit @work, packing.fill(@job, Style { ..style, may_swing }))
    @offer(packing)
  }
}

fn plain_styles(job: Job) -> List<Style> {
  var styles = List<Style>()
  for order in Order.all {
    for stock in [Stock.largest, Stock.smallest] {
      for lie in Lie.all {
        is_repeat = (order != :area and job.pieces.size < 2)
          or (stock != :largest and job.sheets.size < 2)
          or (lie != :either and not job.pieces.any(piece => piece.may_turn))
        if is_repeat { continue }

        // Rows come first, so that they win a tie. They need fewer changes of direction.
        for may_cross in [false, true] { styles.push(Style { order, lie, stock, may_cross }) }
      }
    }
  }

  styles
}

// If the stock turns out to be short, a large piece may spoil a sheet that smaller ones would fill.
// So this then tries a plain grid too, and the steps from there on may put large pieces last.
fn Search.place_the_most(edit self) {
  proved require @best.part_area > 0
  claim @best.part_area >= old @best.part_area
  claim never panics except [add_work]
  claim terminates

  @place_more()
  if @supply == :enough or @best.waiting.is_empty() { return }

  @supply = :short
  @try_repeating(best_grid(@job, @best.part_area), most_copies: 1)
  @place_more()
}

// Tries to find room for the pieces that are waiting.
fn Search.place_more(edit self) {
  proved require @best.part_area > 0
  claim @best.part_area >= old @best.part_area
  claim never panics except [add_work]
  claim terminates

  phase = @begin(percent: 60)
  var packing = copy @best
  while @work < phase.end and not @best.waiting.is_empty() {
    decreases phase.end - @work

    @squeeze(edit packing, no_limit, no_limit, phase)
  }
}

fn Search.start_the_least_stock(edit self) {
  proved require @best.part_area > 0
  claim @best.part_area >= old @best.part_area
  claim never panics except [add_work]
  claim terminates

  @save_stock()
  @repeat_fullest_sheets()
}

// Clears the emptiest sheet, and tries to place as much as before with less stock. Each time that
// works, it clears another.
fn Search.save_stock(edit self) {
  proved require @best.part_area > 0
  claim @best.part_area >= old @best.part_area
  claim never panics except [add_work]
  claim terminates

  phase = @begin(percent: 60)
  var least_saving = 0
  for sheet in @job.sheets { least_saving = least_saving.gcd(sheet.area()) }

  most_swung = @best.swung_count(@job)
  var packing = copy @best
  while @work < phase.end {
    invariant packing.is_complete(@job) and @best.part_area >= old @best.part_area
    decreases phase.end - @work

    area_limit = @best.sheet_area - least_saving
    if area_limit < @best.part_area { return }
    while packing.sheet_area > area_limit {
      decreases packing.drafts.size

      // A swung sheet's pieces are the least likely to find room on the others.
      emptiest = packing.drafts.find_min_by(draft => (draft.is_swung(@job), draft.part_area))
      packing.remove(@job, emptiest else panic("no sheet is in use"), 0)
    }

    @squeeze(edit packing, area_limit, most_swung, phase)
  }
}

fn Search.leave_large_remnants(edit self) {
  proved require @best.part_area > 0
  claim @best.part_area >= old @best.part_area
  claim never panics except [add_work]
  claim terminates

  @gather_leftovers()
  @repeat_fullest_sheets()  // Gathering may have found a fuller sheet.
}

// Rearranges the parts so that the leftovers are fewer and larger. It never places less for that,
// or starts more stock.
fn Search.gather_leftovers(edit self) {
  proved require @best.part_area > 0
  claim @best.part_area >= old @best.part_area
  claim never panics except [add_work]
  claim terminates

  phase = @begin(percent: 100)
  var packing = copy @best
  while @work < phase.end {
    decreases phase.end - @work

    var step = @propose(packing, packing.sheet_area)
    if @rng.chance(0.3) { @tighten(edit step.after) }
    is_taken = if step.after.rank(@job) == step.before.rank(@job) {
      step.leftover_gain(@job, phase) >= -@tolerance(phase)
    } else {
      step.after.rank(@job) > step.before.rank(@job)
    }

    if is_taken { packing.adopt(step.group, step.after, @job) }
  }

  @offer(packing)
}

// In a long run of equal pieces, the steps only have time to improve some of the sheets.
fn Search.repeat_fullest_sheets(edit self) {
  claim @best.part_area >= old @best.part_area
  claim never panics except [add_work]

  @try_repeating(@best.fullest_first(@job), most_copies: Size.largest())
}

// Whatever the copies leave out is placed greedily.
fn Search.try_repeating(edit self, drafts: [Draft], most_copies: Size) {
  proved require every draft in drafts { draft.is_fit_to_cut(@job) }
  claim @best.part_area >= old @best.part_area
  claim never panics except [add_work]

  var packing = Packing.by_repeating(@job, drafts, most_copies)
  _ = packing.fill(@job, Style {})
  if @needs_swinging { _ = packing.fill(@job, Style { may_swing: true }) }
  @offer(packing)
}

// Keeps the packing if it's the best so far.
fn Search.offer(edit self, take packing: Packing) {
  proved require packing.is_complete(@job)
  claim @best.part_area >= old @best.part_area
  claim never panics

  is_better = if packing.rank(@job) == @best.rank(@job) {
    packing.leftover_worth(@job) > @best.leftover_worth(@job)
  } else {
    packing.rank(@job) > @best.rank(@job)
  }

  if is_better { @best = packing }
}
