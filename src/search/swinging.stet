// The search's three phases for swinging sheets against the job's choice of first cut.
//
// No sheet is swung while the greedy passes can place every piece without. Otherwise `try_swinging`
// swings freely, so as to place the most. Once that's done, `swing_fewer_in_bulk` and
// `swing_fewer_by_steps` undo as much of it as they can without placing less.
part of search

// Tries swinging sheets just for the pieces that are left, and then for whichever come first.
fn Search.try_swinging(edit self, empty: Packing, shorter_run: [Draft]) {
  proved require empty.is_complete(@job)
    and every draft in shorter_run { draft.is_fit_to_cut(@job) }
  claim never panics except [add_work]
  claim terminates

  if @best.waiting.is_empty() or not could_swing(@job) { return }
  @needs_swinging = true
  @swing_for_what_is_left()
  @try_plain_styles(empty, may_swing: true)
  if not shorter_run.is_empty() { @try_repeating(shorter_run, most_copies: scale_step) }
}

fn Search.swing_for_what_is_left(edit self) {
  claim never panics except [add_work]
  claim terminates

  var packing = copy @best
  packing.fill_up(@job)
  swung = packing.drafts.filter(draft => draft.is_swung(@job))
  @offer(packing)

  // Other pieces may as well fill the sheets that have to be swung.
  if not swung.is_empty() {
    @try_plain_styles(Packing.by_repeating(@job, swung, most_copies: 1))
  }
}

fn Search.swing_the_fewest(edit self) {
  proved require @best.part_area > 0
  claim @best.part_area >= old @best.part_area
  claim never panics except [add_work]
  claim terminates

  if not @needs_swinging { return }
  @swing_fewer_in_bulk()
  @swing_fewer_by_steps()
}

// A greedy pass may swing far more sheets than it has to, and the steps only have time for a few.
// So this plans all of their pieces again, and then those of half as many, and so on down to one.
fn Search.swing_fewer_in_bulk(edit self) {
  claim @best.part_area >= old @best.part_area
  claim never panics except [add_work]
  claim terminates

  direction = @job.first_cut else return
  can_be_unswung = @job.pieces.map(piece => {
    @job.sheets.any(
      sheet => sheet.quantity > 0 and can_start_unswung(@job, piece, sheet, direction)
    )
  })

  var count = @best.drafts.size
  while count > 0 {
    decreases count

    var kept = List<Draft>(), doubtful = List<Draft>()
    for draft in take @best.fullest_first(@job) {
      // Both lists go back into a packing.
      invariant every each in kept { each.is_fit_to_cut(@job) }
      invariant every each in doubtful { each.is_fit_to_cut(@job) }

      proof draft.has_real_pieces(@job)
      is_doubtful = draft.is_swung(@job) and draft.pieces().all(piece => can_be_unswung[piece])
      if is_doubtful { doubtful.push(draft) } else { kept.push(draft) }
    }

    count = min(count, doubtful.size)
    if count == 0 { return }
    @try_repeating(kept + doubtful[..doubtful.size - count], most_copies: 1)
    count = if count == 1 { 0 } else { count.ceil_div(2) }
  }
}

// Clears the emptiest swung sheet, and tries to place as much as before without it, on any amount
// of stock. Each time that works, it clears another.
fn Search.swing_fewer_by_steps(edit self) {
  proved require @best.part_area > 0
  claim @best.part_area >= old @best.part_area
  claim never panics except [add_work]
  claim terminates

  phase = @begin(percent: 40)
  var packing = copy @best, most_swung = 0
  while @work < phase.end {
    invariant packing.is_complete(@job) and @best.part_area >= old @best.part_area
    decreases phase.end - @work

    if packing.part_area >= @best.part_area {
      most_swung = packing.swung_count(@job) - 1
      if most_swung < 0 { return }
      emptiest = packing.drafts.find_min_by(draft => (not draft.is_swung(@job), draft.part_area))
      packing.remove(@job, emptiest else panic("no sheet is in use"), 0)
    }

    @squeeze(edit packing, no_limit, most_swung, phase)
  }
}

fn without_swung(drafts: [Draft], job: Job) -> List<Draft> {
  proved require every draft in drafts { draft.is_fit_to_cut(job) }
  claim every draft in result { draft.is_fit_to_cut(job) }
  claim never panics
  claim terminates

  drafts.filter(draft => not draft.is_swung(job))
}
