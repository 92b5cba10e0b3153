// Drafts for some sheets, with the pieces that still wait, the spare stock and the totals. Its
// parts add pieces (fill), try changes on a few sheets (excerpt) and move drafts to smaller ones
// (downsize).
import ./draft { Draft, Extent, Fit, Space, most_part_area, whole_space }
import ./fitting { Candidate, best_fit, worth }
import ./geometry { Direction, Distance, max_length }
import ./job { Job, Sheet }
import ./layout { Layout, Part }
import ./plan { layout_of }
import ./rules
import ./start { Start, best_start }
import ./stock { can_ever_place, can_start, can_start_unswung }
import ./style { Style }

part packing/downsize, packing/excerpt, packing/fill, packing/openings, proofs/packing

// Some of one piece, by its index in the job.
pub data Batch { piece: Size, count: Size }

pub data Packing {
  drafts: List<Draft> = [],
  waiting: List<Batch>,  // The pieces that aren't placed. One may be in several batches.
  spare: List<Size>,     // How many of each sheet haven't been started.
  part_area: i128 = 0,   // This and sheet_area are totals over the drafts.
  sheet_area: i128 = 0,
}

// Work is counted rather than timed, so that a job always gets the same plan. One unit is a glance
// at a space, and this is about what it takes to judge how a piece fits one.
const fit_work = 20

pub const no_limit: i128 = i128.max_value()

// This would only overflow after centuries of searching. It's the one panic that isn't ruled out.
pub inline fn add_work(edit work: Int, amount: i128) { work = Int(work + amount) }

// Each draft is valid and in use, the totals are right, and it has no more than the job does of any
// piece or sheet. An excerpt may have less.
pub spec fn Packing.is_valid(self, job: Job) -> Bool {
  claim if result {
    0 <= @part_area <= most_part_area * @drafts.size
      and 0 <= @sheet_area <= max_length * max_length * @drafts.size
  } by {
    totals_are_bounded(@drafts, job)
  }

  @is_consistent(job)
    and (every draft in @drafts { draft.node_count() > 1 })
    and (every piece in 0..job.pieces.size { @pieces_held(piece) <= job.pieces[piece].quantity })
    and every sheet in 0..job.sheets.size { @sheets_held(sheet) <= job.sheets[sheet].quantity }
}

// It has all of the stock, and all of each piece that some sheet could give.
pub spec fn Packing.is_complete(self, job: Job) -> Bool {
  @is_valid(job)
    and (every piece in 0..job.pieces.size {
      if rules.is_possible(job.pieces[piece], job) {
        @pieces_held(piece) == job.pieces[piece].quantity
      }
    })
    and every sheet in 0..job.sheets.size { @sheets_held(sheet) == job.sheets[sheet].quantity }
}

// How many are placed or waiting.
pub spec fn Packing.pieces_held(self, piece: Int) -> Int {
  parts_placed(@drafts, piece) + count_of_piece(@waiting, piece)
}

// How many are started or spare.
pub spec fn Packing.sheets_held(self, sheet: Int) -> Int {
  sheets_started(@drafts, sheet) + (@spare.get(sheet) else 0)
}

pub spec fn parts_placed(drafts: [Draft], piece: Int) -> Int {
  drafts.sum(draft => draft.parts_for(piece))
}

pub spec fn sheets_started(drafts: [Draft], sheet: Int) -> Int {
  drafts.sum(draft => Int(draft.sheet == sheet))
}

pub spec fn count_of_piece(batches: [Batch], piece: Int) -> Int {
  batches.sum(batch => if batch.piece == piece { batch.count } else { 0 })
}

pub spec fn Packing.holds_the_same_as(self, other: Packing) -> Bool {
  (every piece: Size { @pieces_held(piece) == other.pieces_held(piece) })
    and every sheet: Size { @sheets_held(sheet) == other.sheets_held(sheet) }
}

// No spare sheet could give the piece.
pub spec fn is_out_of_stock(piece: Int, spare: [Size], job: Job) -> Bool {
  order = job.pieces.get(piece) else return false
  spare.size == job.sheets.size and every sheet in 0..spare.size {
    spare[sheet] == 0
      or not rules.can_give(job.sheets[sheet], order, rules.may_change_direction(job))
  }
}

// A spare sheet would do for the draft's layout. Only one that holds its extent could.
pub spec fn is_oversized(draft: Draft, spare: [Size], job: Job) -> Bool {
  draft.is_fit_to_cut(job) and any index, sheet in job.sheets {
    (spare.get(index) else 0) > 0
      and draft.extent(job).fits(sheet)
      and rules.would_do(sheet, layout_of(draft, job), job.sheets[draft.sheet], job)
  }
}

pub spec fn Packing.has_no_oversized_sheet(self, job: Job) -> Bool {
  every draft in @drafts { not is_oversized(draft, @spare, job) }
}

// It's complete, and no waiting piece or started sheet has any use for a spare one.
pub spec fn Packing.is_settled(self, job: Job) -> Bool {
  @is_complete(job)
    and @has_no_oversized_sheet(job)
    and every batch in @waiting { is_out_of_stock(batch.piece, @spare, job) }
}

// Nothing is placed yet.
pub fn Packing.new(job: Job) -> Packing {
  claim result.is_complete(job)
  claim never panics

  Packing.by_repeating(job, [], most_copies: 0)
}

// Uses each of the drafts in turn, as many times as the limit and the remaining pieces and stock
// allow.
pub fn Packing.by_repeating(job: Job, drafts: [Draft], most_copies: Size) -> Packing {
  proved require every draft in drafts { draft.is_fit_to_cut(job) }
  claim result.is_complete(job)
  claim never panics

  var packing = Packing { waiting: [], spare: job.sheets.map(sheet => sheet.quantity) }
  var left: List<Size> = job.pieces.map(piece => piece.quantity)
  for draft in drafts { packing.repeat(draft, most_copies, edit left, job) }

  packing.waiting = batches_of(left, job)
  packing
}

fn Packing.repeat(edit self, draft: Draft, most_copies: Size, edit left: List<Size>, job: Job) {
  proved require @lacks_only(left, job) and draft.is_fit_to_cut(job)
  claim @lacks_only(left, job)
  claim never panics

  pieces = draft.pieces()
  proof draft.has_real_pieces(job)
  var needed = Map<Size, Int>()
  for done, piece in pieces {
    invariant every each: Size {
      (needed.get(each) else 0) == pieces[..done].count(other => other == each)
    }

    invariant every each, count in needed { each < left.size and 1 <= count <= done }

    needed.increment(piece)
  }

  var times = min(most_copies, @spare[draft.sheet])
  for piece, count in needed {
    invariant times <= @spare[draft.sheet]
    invariant every each, number in needed { _rest.has(each) or times * number <= left[each] }

    times = min(times, left[piece] / count)
  }

  for piece, count in needed {
    invariant left.size == old left.size
    invariant every each in 0..left.size {
      left[each]
        == (old left)[each] - if _rest.has(each) { 0 } else { times * draft.parts_for(each) }
    }

    left[piece] -= times * count
  }

  @spare[draft.sheet] -= times
  for copies in 0..times {
    invariant @is_consistent(job) and every each in @drafts { each.node_count() > 1 }
    invariant every piece: Size {
      parts_placed(@drafts, piece)
        == parts_placed(old @drafts, piece) + copies * draft.parts_for(piece)
    }

    invariant every sheet: Size {
      sheets_started(@drafts, sheet)
        == sheets_started(old @drafts, sheet) + if sheet == draft.sheet { copies } else { 0 }
    }

    @add(draft, job)
  }
}

// Pieces that no sheet could yield are left out.
fn batches_of(counts: [Size], job: Job) -> List<Batch> {
  proved require counts.size == job.pieces.size
  claim are_for_real_pieces(result, job)
  claim every piece in 0..counts.size {
    count_of_piece(result, piece)
      == if rules.is_possible(job.pieces[piece], job) { counts[piece] } else { 0 }
  }

  claim never panics

  var batches = List<Batch>()
  for piece, count in counts {
    invariant every i in 0..counts.size {
      count_of_piece(batches, i)
        == if i < piece and rules.is_possible(job.pieces[i], job) { counts[i] } else { 0 }
    }

    if count > 0 and can_ever_place(job, piece) { batches.push(Batch { piece, count }) }
  }

  batches
}

fn Packing.add(edit self, take draft: Draft, job: Job) {
  proved require @is_consistent(job) and draft.is_valid(job) and draft.obeys_first_cut_rule(job)
  claim @is_consistent(job) and @drafts == old @drafts + [old draft]
  claim never panics

  proof totals_are_bounded(@drafts, job)
  @part_area += draft.part_area
  @sheet_area += job.sheets[draft.sheet].area()
  @drafts.push(draft)
}

pub fn Packing.fullest_first(self, job: Job) -> List<Draft> {
  proved require @is_valid(job)
  claim is_permutation(result, @drafts)
  claim every i in 1..result.size { not fills_more(result[i], result[i - 1], job) }
  claim never panics

  var drafts = copy @drafts
  proof fullness_is_an_order(drafts, job)
  drafts.sort_with((a, b) => is_fuller(a, b, job))
  drafts
}

// Floats would round the shares of two large sheets to a tie.
fn is_fuller(a: Draft, b: Draft, job: Job) -> Bool {
  require a.sheet < job.sheets.size and b.sheet < job.sheets.size
  claim result == fills_more(a, b, job)

  i128(a.part_area) * job.sheets[b.sheet].area() > i128(b.part_area) * job.sheets[a.sheet].area()
}

pub spec fn fills_more(a: Draft, b: Draft, job: Job) -> Bool {
  a.part_area * sheet_area_of(b, job) > b.part_area * sheet_area_of(a, job)
}

// Higher is better: the most placed, then the fewest sheets swung, and then the least stock
// started.
pub fn Packing.rank(self, job: Job) -> (i128, Int, i128) {
  proved require @is_valid(job)
  claim result.0 == @part_area
  claim never panics

  (@part_area, -@swung_count(job), -@sheet_area)
}

// How many of its sheets begin against the job's choice of first cut.
pub fn Packing.swung_count(self, job: Job) -> Int {
  proved require @is_valid(job)
  claim never panics

  if job.first_cut is none { 0 } else { @drafts.count(draft => draft.is_swung(job)) }
}

// Takes a node off one of the drafts, and has its pieces wait. If that empties the draft, its sheet
// goes back to the stock, and the last draft takes its index. A swung sheet is emptied once it has
// lost the parts that it was swung for.
pub fn Packing.remove(edit self, job: Job, index: Size, node: Size) {
  proved require @is_valid(job) and index < @drafts.size and node < @drafts[index].node_count()
  claim @is_valid(job) and @holds_the_same_as(old self)
  claim @drafts.size == old @drafts.size - 1 or (node > 0 and @drafts.size == old @drafts.size)
  claim never panics
  claim terminates

  proof totals_are_bounded(@drafts, job)
  @part_area -= @drafts[index].part_area
  var pieces = @drafts[index].remove(node, job)
  if job.first_cut is not none
      and @drafts[index].node_count() > 0
      and not @drafts[index].has_allowed_first_cut(job) {
    pieces.append(@drafts[index].remove(0, job))
  }

  @part_area += @drafts[index].part_area
  put_back(pieces, edit @waiting, proof_only(job))
  if @drafts[index].node_count() == 0 {
    sheet = @drafts.swap_remove(index).sheet
    @spare[sheet] += 1
    @sheet_area -= job.sheets[sheet].area()
  }
}

fn put_back(pieces: [Size], edit waiting: List<Batch>, job: ProofOnly<Job>) {
  proved require are_for_real_pieces(waiting, job)
    and every piece in pieces { piece < job.pieces.size }
  claim are_for_real_pieces(waiting, job)
  claim every other: Size {
    count_of_piece(waiting, other)
      == count_of_piece(old waiting, other) + pieces.count(each => each == other)
  }

  for piece in pieces { waiting.push(Batch { piece, count: 1 }) }
}

// The work that it takes to copy this, or to look over it once.
pub fn Packing.bulk(self) -> Int {
  claim result >= 0
  claim never panics except [add_work]

  var work = 2 * (@waiting.size + @spare.size)
  for draft in @drafts { add_work(edit work, 2 * (draft.node_count() + fit_work)) }
  work
}

pub fn Packing.leftover_worth(self, job: Job) -> F64 {
  var total = 0.0
  for draft in @drafts {
    for node in 0..draft.node_count() {
      if draft.space(node) is some(space) { total += worth(job, space.room, space.breadth) }
    }
  }

  total
}
