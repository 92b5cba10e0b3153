// One step of the search takes a few parts off a few sheets, and puts them back another way.
part of search

// What any step takes, however small its sheets are.
const step_work = 500

// These were tuned on the jobs in bench/main.stet, whose yields aren't very sensitive to them.
const most_sheets_in_step = 5
const most_removals_from_sheet = 4
const leftover_weight = 0.4  // Of a sheet-sized remnant, against the same area of parts.
const starting_heat = 0.02  // The usual setback that a step may cause, as a share of a part's area.

// A stretch of the search. It tolerates smaller setbacks as it nears its end.
data Phase {
  start: Int,
  end: Budget,
  heat: F64,
  sheet_area: F64,  // The largest clean area in use, which scales a remnant's worth to an area.
}

// A few sheets of a packing, as they are and as they could be.
data Step { group: List<Size>, before: Packing, after: Packing }

// Starts a phase that may use this much of the budget that's left.
fn Search.begin(self, percent: Int) -> Phase {
  proved require @best.part_area > 0 and 0 <= percent <= 100
  claim never panics

  part_count = @best.drafts.sum(draft => F64(draft.pieces().size))
  largest = @best.drafts.map(draft => @job.sheets[draft.sheet].clean_area()).max()
  Phase {
    start: @work,
    end: @work + (@budget - @work) * percent / 100,
    heat: starting_heat * F64(@best.part_area) / part_count,
    sheet_area: F64(largest else panic("no sheet is in use")),
  }
}

// Takes one step toward placing more. Large leftovers count too, since they make room for later
// steps.
fn Search.squeeze(
  edit self,
  edit packing: Packing,
  area_limit: i128,
  most_swung: i128,
  phase: Phase,
) {
  proved require packing.is_complete(@job) and area_limit >= 0
  claim packing.is_complete(@job) and @work > old @work
  claim @best.part_area >= old @best.part_area
  claim never panics except [add_work]
  claim terminates

  step = @propose(packing, area_limit)
  gain = F64(step.after.part_area - step.before.part_area)
  is_taken =
    gain > 0.0 or gain + leftover_weight * step.leftover_gain(@job, phase) >= -@tolerance(phase)
  if not is_taken { return }

  // A sheet is only swung to place more.
  newly_swung = step.after.swung_count(@job) - step.before.swung_count(@job)
  if newly_swung > 0 {
    if gain <= 0.0 { return }
    add_work(edit @work, packing.bulk())
    if packing.swung_count(@job) + newly_swung > most_swung { return }
  }

  is_gain = step.after.rank(@job) > step.before.rank(@job)
  packing.adopt(step.group, step.after, @job)
  if not is_gain or packing.part_area < @best.part_area { return }

  is_best = packing.rank(@job) > @best.rank(@job)
  if is_best { @best = copy packing }

  // Copying the packing is a pass over all of its sheets. With a chosen first cut, so is ranking
  // it, since that counts the swung ones. One pass is charged, whether it took either or both.
  if is_best or @job.first_cut is not none { add_work(edit @work, packing.bulk()) }
}

// How large a setback to accept in this step, as an area.
fn Search.tolerance(edit self, phase: Phase) -> F64 {
  time_left = F64(max(phase.end - @work, 0)) / F64(phase.end - phase.start)
  phase.heat * time_left * -(1.0 - @rng.float()).ln()
}

fn Step.leftover_gain(self, job: Job, phase: Phase) -> F64 {
  (@after.leftover_worth(job) - @before.leftover_worth(job)) / phase.sheet_area
}

fn Search.propose(edit self, packing: Packing, area_limit: i128) -> Step {
  proved require packing.is_valid(@job) and area_limit >= 0
  claim result.before.is_valid(@job) and result.after.is_valid(@job)
  claim result.after.can_replace(result.group, packing) and @work > old @work
  claim never panics except [add_work]
  claim terminates

  group = @pick_sheets(packing)
  before = packing.excerpt(group, @job)
  var after = copy before
  for index in reverse 0..group.size {
    invariant after.is_valid(@job)
      and after.holds_the_same_as(before)
      and index <= after.drafts.size

    for _ in 0..@rng.between(1, most_removals_from_sheet) {
      count = after.drafts.size
      after.remove(@job, index, @rng.below(after.drafts[index].node_count()))
      if after.drafts.size < count { break }
    }
  }

  if @rng.chance(0.1) { @tighten(edit after) }

  other_sheets = packing.sheet_area - before.sheet_area
  style = @random_style()
  add_work(edit @work, after.fill(@job, style, area_limit - other_sheets))
  if style.may_start_crosswise { close_up_shaved_sheets(edit after, @job) }
  add_work(edit @work, step_work + 10 * i128(before.bulk()))
  Step { group, before, after }
}

fn Search.tighten(edit self, edit packing: Packing) {
  proved require packing.is_valid(@job)
  claim packing.is_valid(@job) and packing.holds_the_same_as(old packing)
  claim never panics

  for index in 0..packing.drafts.size {
    packing.drafts[index].tighten(@job, () => @rng.chance(0.6))
  }
}

fn close_up_shaved_sheets(edit packing: Packing, job: Job) {
  proved require packing.is_valid(job)
  claim packing.is_valid(job) and packing.holds_the_same_as(old packing)
  claim never panics
  claim terminates

  for index in 0..packing.drafts.size { packing.drafts[index].close_up_if_shaved(job) }
}

// The first is likely to be one of the emptier sheets, where there's most to gain.
fn Search.pick_sheets(edit self, packing: Packing) -> List<Size> {
  claim is_group(result, packing.drafts.size)
  claim never panics

  count = packing.drafts.size
  if count == 0 { return [] }
  rivals = List.filled_by(3, _ => @rng.below(count))
  first = rivals.min_by(index => packing.drafts[index].part_area) else panic("no sheet was drawn")
  var group: List<Size> = [first]
  for _ in 0..@rng.below(most_sheets_in_step) { group.push_unique(@rng.below(count)) }
  group
}

fn Search.random_style(edit self) -> Style {
  Style {
    order: Order.all[@rng.below(Order.all.size)],
    lie: if @rng.chance(0.8) { :either } else if @rng.chance(0.5) { :wide } else { :tall },
    stock: :random,
    may_cross: @rng.chance(0.8),
    disorder: 0.6 * @rng.float(),
    oversight: 0.2 * @rng.float(),
    put_off_from: if @supply == :short and @rng.chance(0.5) {
      @rng.choice(@job.pieces)?.area()
    } else {
      none
    },
    seed: @rng.next(),
    may_start_crosswise: @job.first_cut is not none and @rng.chance(0.5),
    may_swing: @needs_swinging and @rng.chance(0.5),
  }
}
