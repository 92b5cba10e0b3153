// Drafts for some sheets, and the greedy rule that adds pieces to them.
import ./choice { Choice, best_fit, best_start, can_ever_place, worth }
import ./draft { Draft, Fit, Space, whole_space }
import ./geometry { Direction }
import ./job { Job }
import ./style { Style }

// Some of one piece, by its index in the job.
pub data Batch { piece: Size, count: Size }

pub data Packing {
  drafts: List<Draft> = [],
  waiting: List<Batch>,  // The pieces that aren't placed. One may be in several batches.
  spare: List<Size>,     // How many of each sheet haven't been started.
  part_area: i128 = 0,   // This and sheet_area are totals over the drafts.
  sheet_area: i128 = 0,
}

// A space, and the index of the draft that it's in.
data Opening { draft: Size, space: Space }

type Openings {
  list: List<Opening> = [],
  narrowest: Int,       // No piece is narrower than this, so a space that is can be left out.
  ruled_out: Size = 0,  // This many at the front are known not to fit the current piece.
}

// In a large job, comparing every opening that a piece fits would take long and gain little.
const most_compared = 200

// Work is counted rather than timed, so that a job always gets the same plan. One unit is a glance
// at a space, and this is about what it takes to judge how a piece fits one.
const fit_work = 20

pub const no_limit: i128 = i128.max_value()

// Nothing is placed yet. Pieces that no sheet could yield are left out.
pub fn Packing.new(job: Job) -> Packing {
  var waiting = List<Batch>()
  for piece, order in job.pieces {
    if order.quantity > 0 and can_ever_place(job, piece) {
      waiting.push(Batch { piece, count: order.quantity })
    }
  }

  Packing { waiting, spare: job.sheets.map(sheet => sheet.quantity) }
}

// Uses each of the drafts in turn, as many times as the remaining pieces and stock allow.
pub fn Packing.by_repeating(job: Job, drafts: [Draft]) -> Packing {
  var packing = Packing.new(job), left = job.pieces.map(piece => piece.quantity)
  for draft in drafts {
    var needed = Map<Size, Int>()
    for piece in draft.pieces() { needed.increment(piece) }

    var times = packing.spare[draft.sheet]
    for piece, count in needed { times = min(times, left[piece] / count) }
    for piece, count in needed { left[piece] -= times * count }
    packing.spare[draft.sheet] -= times
    for _ in 0..times { packing.add(draft, job) }
  }

  for edit batch in packing.waiting { batch.count = left[batch.piece] }
  packing.waiting.retain(batch => batch.count > 0)
  packing
}

fn Packing.add(edit self, take draft: Draft, job: Job) {
  @part_area += draft.part_area
  @sheet_area += job.sheets[draft.sheet].area()
  @drafts.push(draft)
}

pub fn Packing.fullest_first(self, job: Job) -> List<Draft> {
  @drafts.sorted_by(draft => -F64(draft.part_area) / F64(job.sheets[draft.sheet].area()))
}

// Higher is better: the most placed, and then the least stock started.
pub fn Packing.rank(self) -> (i128, i128) { (@part_area, -@sheet_area) }

// Places all of the waiting pieces that it can, largest first, each where it does the least harm.
// It starts a sheet only for a piece that fits nowhere else, and only while the total area of the
// sheets stays within the limit. Returns the work that this took.
pub fn Packing.fill(edit self, job: Job, style: Style, area_limit: i128 = no_limit) -> Int {
  batches = in_order(replace(edit @waiting, []), job, style)
  narrowest = batches.map(batch => job.pieces[batch.piece].short_side()).min() else return 0
  var openings = Openings { narrowest }
  for index, draft in @drafts { openings.add_from(index, draft, 0) }

  var work = batches.size * fit_work
  for Batch { piece, count } in batches {
    openings.ruled_out = 0
    for placed in 0..count {
      var found = openings.take_best(job, style, piece, edit work)
      if found is none {
        found = @start_sheet(job, style, piece, area_limit)
        work += @spare.size * fit_work
      }

      (Opening { draft: index, space }, fit) = found else {
        @waiting.push(Batch { piece, count: count - placed })
        break
      }

      @part_area += job.pieces[piece].area()
      edit draft = @drafts[index]
      first_new = draft.node_count()
      draft.place(space.node, fit, job)
      openings.add(index, draft.space(space.node))
      openings.add_from(index, draft, first_new)
    }
  }

  work
}

// One batch for each piece, with the highest priority first.
fn in_order(batches: [Batch], job: Job, style: Style) -> List<Batch> {
  var ranked = batches.map(batch => (-style.priority(job, batch.piece), batch))
  ranked.sort_by(((rank, batch)) => (rank, batch.piece))
  var merged = List<Batch>()
  for (_, batch) in ranked {
    if merged.last()?.piece == batch.piece {
      merged[merged.size - 1].count += batch.count
    } else {
      merged.push(batch)
    }
  }

  merged
}

fn Packing.start_sheet(
  edit self,
  job: Job,
  style: Style,
  piece: Size,
  area_limit: i128,
) -> (Opening, Fit)? {
  var best: (Size, Direction, Fit)? = none, best_priority = -F64.infinity()
  for sheet, count in @spare {
    if count == 0 or @sheet_area + job.sheets[sheet].area() > area_limit { continue }
    priority = style.sheet_priority(job, sheet, piece)
    if priority <= best_priority { continue }
    (direction, choice) = best_start(job, style, piece, sheet) else continue
    best = (sheet, direction, choice.fit)
    best_priority = priority
  }

  (sheet, direction, fit) = try best
  @spare[sheet] -= 1
  @add(Draft.new(job, sheet, direction), job)
  (Opening { draft: @drafts.size - 1, space: whole_space(job, sheet, direction) }, fit)
}

// Takes a node off one of the drafts, and has its pieces wait. If that empties the draft, its sheet
// goes back to the stock, and the last draft takes its index.
pub fn Packing.remove(edit self, job: Job, index: Size, node: Size) {
  for piece in @drafts[index].remove(node, job) {
    @part_area -= job.pieces[piece].area()
    @waiting.push(Batch { piece, count: 1 })
  }

  if @drafts[index].node_count() == 0 {
    sheet = @drafts.swap_remove(index).sheet
    @spare[sheet] += 1
    @sheet_area -= job.sheets[sheet].area()
  }
}

// A copy that has only some of the drafts, so that a change to those is cheap to try.
pub fn Packing.excerpt(self, group: [Size], job: Job) -> Packing {
  var excerpt = Packing { waiting: @waiting, spare: @spare }
  for index in group { excerpt.add(@drafts[index], job) }
  excerpt
}

// Takes on the changes that were made to an excerpt of this group.
pub fn Packing.adopt(edit self, group: [Size], take excerpt: Packing, job: Job) {
  for index in reverse group.sorted() {
    draft = @drafts.swap_remove(index)
    @part_area -= draft.part_area
    @sheet_area -= job.sheets[draft.sheet].area()
  }

  Packing { drafts, waiting, spare, .. } = take excerpt
  for draft in take drafts { @add(draft, job) }
  (@waiting, @spare) = (waiting, spare)
}

// The work that it takes to copy this, or to look over it once.
pub fn Packing.bulk(self) -> Int {
  2 * (@drafts.sum(draft => draft.node_count() + fit_work) + @waiting.size + @spare.size)
}

pub fn Packing.leftover_worth(self, job: Job) -> F64 {
  var total = 0.0
  for draft in @drafts {
    for node in 0..draft.node_count() {
      if draft.space(node) is some(space) { total += worth(job, space.room, space.breadth) }
    }
  }

  total
}

fn Openings.add(edit self, draft: Size, found: Space?) {
  if found is some(space) and min(space.room, space.breadth) >= @narrowest {
    @list.push(Opening { draft, space })
  }
}

fn Openings.add_from(edit self, index: Size, draft: Draft, first_node: Size) {
  for node in first_node..draft.node_count() { @add(index, draft.space(node)) }
}

fn Openings.take_best(
  edit self,
  job: Job,
  style: Style,
  piece: Size,
  edit work: Int,
) -> (Opening, Fit)? {
  short_side = job.pieces[piece].short_side()
  long_side = job.pieces[piece].long_side()
  var best: Choice? = none, best_at = 0, first_fit = @list.size
  for at in reverse @ruled_out..@list.size {
    space = @list[at].space
    might_fit =
      (min(space.room, space.breadth) >= short_side) & (max(space.room, space.breadth) >= long_side)
    work += 1
    if not might_fit { continue }
    work += fit_work
    choice = best_fit(job, style, piece, space) else continue

    // Gather those that fit at the back.
    first_fit -= 1
    @list.swap(at, first_fit)
    if choice.beats(best) { (best, best_at) = (choice, first_fit) }
    if @list.size - first_fit == most_compared { break }
  }

  if @list.size - first_fit < most_compared { @ruled_out = first_fit }

  fit = try best?.fit
  (@list.swap_remove(best_at), fit)
}
