// Drafts for some sheets, and the greedy rule that adds pieces to them.
import ./draft { Draft, Fit, Space, most_part_area, whole_space }
import ./fitting { Candidate, best_fit, worth }
import ./footprint { Footprint }
import ./geometry { Direction, max_length }
import ./job { Job }
import ./plan { layout_of }
import ./rules
import ./start { Start, best_start }
import ./stock { can_ever_place, can_start, can_start_unswung }
import ./style { Style }

part proofs/packing

// Some of one piece, by its index in the job.
pub data Batch { piece: Size, count: Size }

pub data Packing {
  drafts: List<Draft> = [],
  waiting: List<Batch>,  // The pieces that aren't placed. One may be in several batches.
  spare: List<Size>,     // How many of each sheet haven't been started.
  part_area: i128 = 0,   // This and sheet_area are totals over the drafts.
  sheet_area: i128 = 0,
}

// A space, and the index of the draft that it's in.
data Opening { draft: Size, space: Space }

type Openings {
  list: List<Opening> = [],
  narrowest: Int,       // No piece is narrower than this, so a space that is can be left out.
  ruled_out: Size = 0,  // This many at the front are known not to fit the current piece.
}

// In a large job, comparing every opening that a piece fits would take long and gain little.
const most_compared = 200

// Work is counted rather than timed, so that a job always gets the same plan. One unit is a glance
// at a space, and this is about what it takes to judge how a piece fits one.
const fit_work = 20

pub const no_limit: i128 = i128.max_value()

// This would only overflow after centuries of searching. It's the one panic that isn't ruled out.
pub inline fn add_work(edit work: Int, amount: i128) { work = Int(work + amount) }

// Each draft is valid and in use, the totals are right, and it has no more than the job does of any
// piece or sheet. An excerpt may have less.
pub spec fn Packing.is_valid(self, job: Job) -> Bool {
  claim if result {
    0 <= @part_area <= most_part_area * @drafts.size
      and 0 <= @sheet_area <= max_length * max_length * @drafts.size
  } by {
    totals_are_bounded(@drafts, job)
  }

  @is_consistent(job)
    and (every draft in @drafts { draft.node_count() > 1 })
    and (every piece in 0..job.pieces.size { @pieces_held(piece) <= job.pieces[piece].quantity })
    and every sheet in 0..job.sheets.size { @sheets_held(sheet) <= job.sheets[sheet].quantity }
}

// It has all of the stock, and all of each piece that some sheet could give.
pub spec fn Packing.is_complete(self, job: Job) -> Bool {
  @is_valid(job)
    and (every piece in 0..job.pieces.size {
      if rules.is_possible(job.pieces[piece], job) {
        @pieces_held(piece) == job.pieces[piece].quantity
      }
    })
    and every sheet in 0..job.sheets.size { @sheets_held(sheet) == job.sheets[sheet].quantity }
}

// How many are placed or waiting.
pub spec fn Packing.pieces_held(self, piece: Int) -> Int {
  parts_placed(@drafts, piece) + count_of_piece(@waiting, piece)
}

// How many are started or spare.
pub spec fn Packing.sheets_held(self, sheet: Int) -> Int {
  sheets_started(@drafts, sheet) + (@spare.get(sheet) else 0)
}

pub spec fn parts_placed(drafts: [Draft], piece: Int) -> Int {
  drafts.sum(draft => draft.parts_for(piece))
}

pub spec fn sheets_started(drafts: [Draft], sheet: Int) -> Int {
  drafts.sum(draft => Int(draft.sheet == sheet))
}

pub spec fn count_of_piece(batches: [Batch], piece: Int) -> Int {
  batches.sum(batch => if batch.piece == piece { batch.count } else { 0 })
}

pub spec fn Packing.holds_the_same_as(self, other: Packing) -> Bool {
  (every piece: Size { @pieces_held(piece) == other.pieces_held(piece) })
    and every sheet: Size { @sheets_held(sheet) == other.sheets_held(sheet) }
}

pub spec fn Packing.is_no_worse_than(self, other: Packing) -> Bool {
  @part_area > other.part_area
    or (@part_area == other.part_area and @sheet_area <= other.sheet_area)
}

// It has started more sheets, or else no more area of them.
pub spec fn Packing.has_only_added_to(self, other: Packing) -> Bool {
  @drafts.size > other.drafts.size
    or (@drafts.size == other.drafts.size and @sheet_area == other.sheet_area)
}

// They're different indexes into a list of this size.
pub spec fn is_group(group: [Size], size: Int) -> Bool {
  every j in 0..group.size {
    group[j] < size and every i in 0..j { group[i] != group[j] }
  }
}

pub spec fn picked(drafts: [Draft], group: [Size]) -> [Draft] {
  require every index in group { index < drafts.size }

  group.map(index => drafts[index])
}

// It holds what the whole does, apart from the drafts that aren't in the group.
pub spec fn Packing.can_replace(self, group: [Size], whole: Packing) -> Bool {
  is_group(group, whole.drafts.size)
    and (every piece: Size {
      @pieces_held(piece)
        == parts_placed(picked(whole.drafts, group), piece) + count_of_piece(whole.waiting, piece)
    })
    and every sheet: Size {
      @sheets_held(sheet)
        == sheets_started(picked(whole.drafts, group), sheet) + (whole.spare.get(sheet) else 0)
    }
}

// No spare sheet could give the piece.
pub spec fn is_out_of_stock(piece: Int, spare: [Size], job: Job) -> Bool {
  order = job.pieces.get(piece) else return false
  spare.size == job.sheets.size and every sheet in 0..spare.size {
    spare[sheet] == 0
      or not rules.can_give(job.sheets[sheet], order, rules.may_change_direction(job))
  }
}

// Nothing stops a fill from starting any spare sheet that could give a piece.
spec fn may_start_any(job: Job, style: Style, area_limit: i128) -> Bool {
  area_limit == no_limit and (style.may_swing or job.first_cut is none)
}

// The sheet is smaller than a draft's own, but suits its footprint.
pub spec fn could_hold(sheet: Int, footprint: Footprint, job: Job) -> Bool {
  job.sheets.get(sheet) is some(smaller)
    and job.sheets.get(footprint.sheet) is some(larger)
    and rules.is_smaller(smaller, larger)
    and footprint.suits(smaller, job)
}

pub spec fn can_take_over(sheet: Int, footprint: Footprint, spare: [Size], job: Job) -> Bool {
  (spare.get(sheet) else 0) > 0 and could_hold(sheet, footprint, job)
}

// A spare sheet would do for the draft's layout. Only one that holds its extent could.
pub spec fn is_oversized(draft: Draft, spare: [Size], job: Job) -> Bool {
  draft.is_fit_to_cut(job) and any index, sheet in job.sheets {
    (spare.get(index) else 0) > 0
      and draft.extent(job).fits(sheet)
      and rules.would_do(sheet, layout_of(draft, job), job.sheets[draft.sheet], job)
  }
}

pub spec fn Packing.has_no_oversized_sheet(self, job: Job) -> Bool {
  every draft in @drafts { not is_oversized(draft, @spare, job) }
}

// Nothing is placed yet.
pub fn Packing.new(job: Job) -> Packing {
  claim result.is_complete(job)
  claim never panics

  Packing.by_repeating(job, [], most_copies: 0)
}

// Uses each of the drafts in turn, as many times as the limit and the remaining pieces and stock
// allow.
pub fn Packing.by_repeating(job: Job, drafts: [Draft], most_copies: Size) -> Packing {
  proved require every draft in drafts { draft.is_fit_to_cut(job) }
  claim result.is_complete(job)
  claim never panics

  var packing = Packing { waiting: [], spare: job.sheets.map(sheet => sheet.quantity) }
  var left: List<Size> = job.pieces.map(piece => piece.quantity)
  for draft in drafts { packing.repeat(draft, most_copies, edit left, job) }

  packing.waiting = batches_of(left, job)
  packing
}

fn Packing.repeat(edit self, draft: Draft, most_copies: Size, edit left: List<Size>, job: Job) {
  proved require @lacks_only(left, job) and draft.is_fit_to_cut(job)
  claim @lacks_only(left, job)
  claim never panics

  pieces = draft.pieces()
  proof draft.has_real_pieces(job)
  var needed = Map<Size, Int>()
  for done, piece in pieces {
    invariant every each: Size {
      (needed.get(each) else 0) == pieces[..done].count(other => other == each)
    }

    invariant every each, count in needed { each < left.size and 1 <= count <= done }

    needed.increment(piece)
  }

  var times = min(most_copies, @spare[draft.sheet])
  for piece, count in needed {
    invariant times <= @spare[draft.sheet]
    invariant every each, number in needed { _rest.has(each) or times * number <= left[each] }

    times = min(times, left[piece] / count)
  }

  for piece, count in needed {
    invariant left.size == old left.size
    invariant every each in 0..left.size {
      left[each]
        == (old left)[each] - if _rest.has(each) { 0 } else { times * draft.parts_for(each) }
    }

    left[piece] -= times * count
  }

  @spare[draft.sheet] -= times
  for copies in 0..times {
    invariant @is_consistent(job) and every each in @drafts { each.node_count() > 1 }
    invariant every piece: Size {
      parts_placed(@drafts, piece)
        == parts_placed(old @drafts, piece) + copies * draft.parts_for(piece)
    }

    invariant every sheet: Size {
      sheets_started(@drafts, sheet)
        == sheets_started(old @drafts, sheet) + if sheet == draft.sheet { copies } else { 0 }
    }

    @add(draft, job)
  }
}

// Pieces that no sheet could yield are left out.
fn batches_of(counts: [Size], job: Job) -> List<Batch> {
  proved require counts.size == job.pieces.size
  claim are_for_real_pieces(result, job)
  claim every piece in 0..counts.size {
    count_of_piece(result, piece)
      == if rules.is_possible(job.pieces[piece], job) { counts[piece] } else { 0 }
  }

  claim never panics

  var batches = List<Batch>()
  for piece, count in counts {
    invariant every i in 0..counts.size {
      count_of_piece(batches, i)
        == if i < piece and rules.is_possible(job.pieces[i], job) { counts[i] } else { 0 }
    }

    if count > 0 and can_ever_place(job, piece) { batches.push(Batch { piece, count }) }
  }

  batches
}

fn Packing.add(edit self, take draft: Draft, job: Job) {
  proved require @is_consistent(job) and draft.is_valid(job) and draft.obeys_first_cut_rule(job)
  claim @is_consistent(job) and @drafts == old @drafts + [old draft]
  claim never panics

  proof totals_are_bounded(@drafts, job)
  @part_area += draft.part_area
  @sheet_area += job.sheets[draft.sheet].area()
  @drafts.push(draft)
}

pub fn Packing.fullest_first(self, job: Job) -> List<Draft> {
  proved require @is_valid(job)
  claim is_permutation(result, @drafts)
  claim every i in 1..result.size { not fills_more(result[i], result[i - 1], job) }
  claim never panics

  var drafts = copy @drafts
  proof fullness_is_an_order(drafts, job)
  drafts.sort_with((a, b) => is_fuller(a, b, job))
  drafts
}

// Floats would round the shares of two large sheets to a tie.
fn is_fuller(a: Draft, b: Draft, job: Job) -> Bool {
  require a.sheet < job.sheets.size and b.sheet < job.sheets.size
  claim result == fills_more(a, b, job)

  i128(a.part_area) * job.sheets[b.sheet].area() > i128(b.part_area) * job.sheets[a.sheet].area()
}

pub spec fn fills_more(a: Draft, b: Draft, job: Job) -> Bool {
  a.part_area * sheet_area_of(b, job) > b.part_area * sheet_area_of(a, job)
}

// Higher is better: the most placed, then the fewest sheets swung, and then the least stock
// started.
pub fn Packing.rank(self, job: Job) -> (i128, Int, i128) {
  proved require @is_valid(job)
  claim result.0 == @part_area
  claim never panics

  (@part_area, -@swung_count(job), -@sheet_area)
}

// How many of its sheets begin against the job's choice of first cut.
pub fn Packing.swung_count(self, job: Job) -> Int {
  proved require @is_valid(job)
  claim never panics

  if job.first_cut is none { 0 } else { @drafts.count(draft => draft.is_swung(job)) }
}

// Places all of the waiting pieces that it can, largest first, each where it does the least harm.
// It starts a sheet only for a piece that fits nowhere else, and only while the total area of the
// sheets stays within the limit. Returns the work that this took.
pub fn Packing.fill(edit self, job: Job, style: Style, area_limit: i128 = no_limit) -> Int {
  proved require @is_valid(job)
  claim @is_valid(job) and @holds_the_same_as(old self) and result >= 0
  claim @is_no_worse_than(old self) and @has_only_added_to(old self)
  claim if may_start_any(job, style, area_limit) {
    every batch in @waiting { is_out_of_stock(batch.piece, @spare, job) }
  }

  claim never panics except [add_work]

  batches = in_order(replace(edit @waiting, []), job, style)
  narrowest = batches.map(batch => job.pieces[batch.piece].short_side()).min() else return 0
  var openings = Openings { narrowest }
  for index, draft in @drafts {
    invariant are_open(openings.list, @drafts)
    invariant every opening in openings.list { opening.draft < index }

    openings.add_from(index, draft, 0)
  }

  var work = batches.size * fit_work
  for done, batch in batches {
    invariant @is_ready_for(openings, job) and work >= 0
    invariant @is_no_worse_than(old self) and @has_only_added_to(old self)
    invariant every piece: Size {
      @pieces_held(piece) + count_of_piece(batches[done..], piece) == (old self).pieces_held(piece)
    }

    invariant every sheet: Size { @sheets_held(sheet) == (old self).sheets_held(sheet) }

    placed = @place_batch(batch, edit openings, job, style, area_limit, edit work)
    if placed < batch.count {
      @waiting.push(Batch { piece: batch.piece, count: batch.count - placed })
    }
  }

  work
}

// Leaves no piece waiting that a spare sheet could give. A sheet is only swung once every piece has
// had the chance to start it as the job chose.
pub fn Packing.fill_up(edit self, job: Job) {
  proved require @is_valid(job)
  claim @is_valid(job)
    and @holds_the_same_as(old self)
    and @is_no_worse_than(old self)
    and @has_only_added_to(old self)
  claim every batch in @waiting { is_out_of_stock(batch.piece, @spare, job) }
  claim never panics except [add_work]

  _ = @fill(job, Style {})
  if job.first_cut is not none { _ = @fill(job, Style { may_swing: true }) }
}

// Returns how many of the batch it found room for.
inline fn Packing.place_batch(
  edit self,
  batch: Batch,
  edit openings: Openings,
  job: Job,
  style: Style,
  area_limit: i128,
  edit work: Int,
) -> Size {
  proved require @is_ready_for(openings, job) and batch.piece < job.pieces.size
  claim @is_ready_for(openings, job) and work >= old work
  claim @is_no_worse_than(old self) and @has_only_added_to(old self)
  claim result <= batch.count and @has_gained(batch.piece, result, old self)
  claim if may_start_any(job, style, area_limit) and result < batch.count {
    is_out_of_stock(batch.piece, @spare, job)
  }

  claim never panics except [add_work]

  openings.ruled_out = 0
  var size: Size? = none  // The best size of sheet to start stays the best for as long as it lasts.
  for placed in 0..batch.count {
    invariant @is_ready_for(openings, job) and work >= old work
    invariant @has_gained(batch.piece, placed, old self)  // Each pass places exactly one.

    (opening, fit) = openings.take_best(job, style, batch.piece, edit work) else {
      proof totals_are_bounded(@drafts, job)
      if not (size is some(sheet) and @may_start(job, style, batch.piece, sheet, area_limit)) {
        size = @best_sheet(job, style, batch.piece, area_limit)
        add_work(edit work, @spare.size * fit_work)
      }

      @start_sheet(job, style, batch.piece, size else return placed)
    }

    @place(opening, fit, edit openings, job)
  }

  batch.count
}

// Puts a piece in an opening that's been taken off the list, and lists the spaces that it leaves.
inline fn Packing.place(edit self, opening: Opening, fit: Fit, edit openings: Openings, job: Job) {
  proved require @is_consistent(job) and fit.suits(opening.space, job)
  proved require every i, draft in @drafts { i == opening.draft or draft.node_count() > 1 }
  proved require are_open(openings.list, @drafts) and opening.is_in(@drafts)
  proved require @drafts[opening.draft].may_take(fit, job)
  proved require times_listed(openings.list, opening.draft, opening.space.node) == 0
  claim @is_ready_for(openings, job) and @has_gained(fit.piece, 1, old self)
  claim @part_area > old @part_area
  claim never panics

  proof totals_are_bounded(@drafts, job)
  @part_area += job.pieces[fit.piece].area()
  index = opening.draft
  first_new = @drafts[index].node_count()
  @drafts[index].place(opening.space.node, fit, job)
  proof others_stay_open(openings.list, old @drafts, @drafts, opening)
  openings.add(index, @drafts[index].space(opening.space.node))
  spec listed = openings.list
  openings.add_from(index, @drafts[index], first_new)
  proof new_nodes_are_open(openings.list, listed, @drafts, index, first_new)
}

// One batch for each piece, with the highest priority first.
fn in_order(batches: [Batch], job: Job, style: Style) -> List<Batch> {
  proved require are_for_real_pieces(batches, job)
  proved require every piece in 0..job.pieces.size {
    count_of_piece(batches, piece) <= job.pieces[piece].quantity
  }

  claim are_for_real_pieces(result, job)
  claim every piece: Size {
    count_of_piece(result, piece) == count_of_piece(batches, piece)
  }

  claim never panics

  var ranked = batches.map(batch => (-style.priority(job, batch.piece), batch))
  ranked.sort_by(((rank, batch)) => (rank, batch.piece))
  var merged = List<Batch>()
  for done, (_, batch) in ranked {
    invariant are_for_real_pieces(merged, job)
    invariant every piece: Size {
      count_of_piece(merged, piece) + count_among(ranked[done..], piece)
        == count_of_piece(batches, piece)
    }

    if merged.last()?.piece == batch.piece {
      prove count_of_piece(merged, batch.piece) >= merged[merged.size - 1].count
      prove count_among(ranked[done..], batch.piece) >= batch.count
      merged[merged.size - 1].count += batch.count
    } else {
      merged.push(batch)
    }
  }

  merged
}

// One of this size is spare, could give the piece, and wouldn't take the stock over the limit. It
// wouldn't have to be swung either, unless the style allows that.
inline fn Packing.may_start(
  self,
  job: Job,
  style: Style,
  piece: Size,
  sheet: Size,
  area_limit: i128,
) -> Bool {
  could_start = @spare[sheet] > 0
    and can_start(job, job.pieces[piece], job.sheets[sheet])
    and @sheet_area + job.sheets[sheet].area() <= area_limit
  if not could_start { return false }
  chosen = job.first_cut else return true
  style.may_swing or can_start_unswung(job, job.pieces[piece], job.sheets[sheet], chosen)
}

// The size that the style likes best, of those that may be started for the piece.
fn Packing.best_sheet(self, job: Job, style: Style, piece: Size, area_limit: i128) -> Size? {
  proved require @is_consistent(job) and piece < job.pieces.size
  claim if result is some(sheet) {
    sheet < job.sheets.size and @may_start(job, style, piece, sheet, area_limit)
  } else {
    not may_start_any(job, style, area_limit) or is_out_of_stock(piece, @spare, job)
  }

  claim never panics

  proof totals_are_bounded(@drafts, job)
  var best: Size? = none, best_priority = 0.0
  for sheet in 0..job.sheets.size {
    invariant if best is some(found) {
      found < sheet and @may_start(job, style, piece, found, area_limit)
    } else {
      every i in 0..sheet { not @may_start(job, style, piece, i, area_limit) }
    }

    if not @may_start(job, style, piece, sheet, area_limit) { continue }
    priority = style.sheet_priority(job, sheet, piece)
    if best is none or priority > best_priority { (best, best_priority) = (sheet, priority) }
  }

  best
}

fn Packing.start_sheet(
  edit self,
  job: Job,
  style: Style,
  piece: Size,
  sheet: Size,
) -> (Opening, Fit) {
  proved require @is_consistent(job) and piece < job.pieces.size and sheet < job.sheets.size
  proved require @spare[sheet] > 0 and can_start(job, job.pieces[piece], job.sheets[sheet])
  claim @is_consistent(job) and @has_gained(piece, 0, old self) and @part_area == old @part_area
  claim result.0.draft == old @drafts.size and result.0.is_in(@drafts)
  claim @drafts == old @drafts + [@drafts[result.0.draft]]
  claim result.1.piece == piece and result.1.suits(result.0.space, job)
  claim @drafts[result.0.draft].may_take(result.1, job)
  claim never panics

  Start { direction, candidate } =
    best_start(job, style, piece, sheet) else panic("the piece doesn't fit")
  @spare[sheet] -= 1
  @add(Draft.new(job, sheet, direction), job)
  (Opening { draft: @drafts.size - 1, space: whole_space(job, sheet, direction) }, candidate.fit)
}

// Takes a node off one of the drafts, and has its pieces wait. If that empties the draft, its sheet
// goes back to the stock, and the last draft takes its index. A swung sheet is emptied once it has
// lost the parts that it was swung for.
pub fn Packing.remove(edit self, job: Job, index: Size, node: Size) {
  proved require @is_valid(job) and index < @drafts.size and node < @drafts[index].node_count()
  claim @is_valid(job) and @holds_the_same_as(old self)
  claim @drafts.size == old @drafts.size - 1 or (node > 0 and @drafts.size == old @drafts.size)
  claim never panics
  claim terminates

  proof totals_are_bounded(@drafts, job)
  @part_area -= @drafts[index].part_area
  var pieces = @drafts[index].remove(node, job)
  if job.first_cut is not none
      and @drafts[index].node_count() > 0
      and not @drafts[index].has_allowed_first_cut(job) {
    pieces.append(@drafts[index].remove(0, job))
  }

  @part_area += @drafts[index].part_area
  put_back(pieces, edit @waiting, proof_only(job))
  if @drafts[index].node_count() == 0 {
    sheet = @drafts.swap_remove(index).sheet
    @spare[sheet] += 1
    @sheet_area -= job.sheets[sheet].area()
  }
}

fn put_back(pieces: [Size], edit waiting: List<Batch>, job: ProofOnly<Job>) {
  proved require are_for_real_pieces(waiting, job)
    and every piece in pieces { piece < job.pieces.size }
  claim are_for_real_pieces(waiting, job)
  claim every other: Size {
    count_of_piece(waiting, other)
      == count_of_piece(old waiting, other) + pieces.count(each => each == other)
  }

  for piece in pieces { waiting.push(Batch { piece, count: 1 }) }
}

// Moves each draft that a smaller spare sheet suits to the smallest one that does. Returns whether
// any was moved.
pub fn Packing.downsize(edit self, job: Job) -> Bool {
  proved require @is_valid(job)
  claim @is_valid(job) and @holds_the_same_as(old self) and @drafts.size == old @drafts.size
  claim job.first_cut is not none or @part_area == old @part_area
  claim if result {
    @sheet_area < old @sheet_area
  } else {
    self == old self and @has_no_oversized_sheet(job)
  }

  claim never panics
  claim terminates

  // A sheet that's freed only helps drafts on larger ones, so those come later.
  var order = List.filled_by(@drafts.size, index => Size(index))
  order.sort_by_int(index => job.sheets[@drafts[index].sheet].area())

  // A long run has few different drafts, so the stock is only looked through a few times.
  by_area = stock_by_area(job)
  var targets = Map<Footprint, Size?>(), has_moved = false
  for done, index in order {
    invariant @is_valid(job) and @holds_the_same_as(old self) and @drafts.size == old @drafts.size
    invariant if has_moved { @sheet_area < old @sheet_area } else { self == old self }
    invariant every key, found in targets {
      if found is some(sheet) {
        could_hold(sheet, key, job)
      } else {
        has_moved or every sheet in 0..@spare.size { not can_take_over(sheet, key, @spare, job) }
      }
    }

    invariant has_moved
      or every at in 0..done { not is_oversized((old @drafts)[order[at]], old @spare, job) }

    footprint = Footprint.of(@drafts[index], job)
    edit target =
      targets.get_or_insert_by(footprint, () => @smallest_spare(by_area, footprint, job))
    if target is some(sheet) and @spare[sheet] == 0 {
      target = @smallest_spare(by_area, footprint, job)
    }

    @move(job, index, target else continue)
    has_moved = true
  }

  has_moved
}

// The smallest spare sheet that could take the place of this one, for a draft with this footprint.
fn Packing.smallest_spare(self, by_area: [Size], footprint: Footprint, job: Job) -> Size? {
  proved require @spare.size == job.sheets.size and footprint.sheet < job.sheets.size
  proved require is_stock_by_area(by_area, job)
  claim if result is some(sheet) {
    can_take_over(sheet, footprint, @spare, job)
  } else {
    every sheet in 0..@spare.size { not can_take_over(sheet, footprint, @spare, job) }
  }

  claim never panics

  // Only sizes with an area between the extent's and this one's could do.
  (larger, extent) = (job.sheets[footprint.sheet], footprint.extent)
  first = by_area.partition_point(index => job.sheets[index].area() < extent.width * extent.height)
  for at in first..by_area.size {
    invariant every i in 0..at { not can_take_over(by_area[i], footprint, @spare, job) }

    sheet = job.sheets[by_area[at]]
    if sheet.area() >= larger.area() { break }
    is_inside = sheet.width <= larger.width and sheet.height <= larger.height
    if is_inside and footprint.suits(sheet, job) and @spare[by_area[at]] > 0 { return by_area[at] }
  }

  none
}

// The indexes of the job's sheets, smallest first.
fn stock_by_area(job: Job) -> List<Size> {
  claim is_stock_by_area(result, job)
  claim never panics

  List.filled_by(job.sheets.size, index => Size(index)).sorted_by(index => job.sheets[index].area())
}

fn Packing.move(edit self, job: Job, index: Size, sheet: Size) {
  proved require @is_valid(job) and index < @drafts.size
  proved require sheet < job.sheets.size and @spare[sheet] > 0
  proved require rules.is_smaller(job.sheets[sheet], job.sheets[@drafts[index].sheet])
  proved require @drafts[index].extent(job).fits(job.sheets[sheet])
  claim @is_valid(job) and @holds_the_same_as(old self) and @drafts.size == old @drafts.size
  claim @sheet_area < old @sheet_area
  claim job.first_cut is not none or @part_area == old @part_area
  claim never panics
  claim terminates

  own = @drafts[index].sheet
  var moved = @drafts[index].moved_to(sheet, job)
  if not moved.has_allowed_first_cut(job)
      and recut_as_chosen(@drafts[index], sheet, job) is some(recut) {
    moved = recut
  }

  if not moved.has_allowed_first_cut(job) {
    // A sheet that suits the footprint should never lead here, but that's only tested. Starting it
    // afresh would keep every rule.
    pieces = moved.pieces()
    proof moved.sheet_can_give(pieces, job)
    Start { direction, candidate } =
      best_start(job, Style {}, pieces[0], sheet) else panic("the piece doesn't fit")
    moved = Draft.new(job, sheet, direction)
    moved.place(0, candidate.fit, job)
    put_back(pieces[1..], edit @waiting, proof_only(job))
  }

  @part_area += moved.part_area - @drafts[index].part_area
  @drafts[index] = moved
  @spare[own] += 1
  @spare[sheet] -= 1
  @sheet_area -= job.sheets[own].area() - job.sheets[sheet].area()
}

// The draft's parts on this sheet, with the chosen first cut running between them.
fn recut_as_chosen(draft: Draft, sheet: Size, job: Job) -> Draft? {
  proved require draft.is_fit_to_cut(job)
  proved require sheet < job.sheets.size and draft.extent(job).fits(job.sheets[sheet])
  claim if result is some(recut) {
    recut.is_in_use(job)
      and recut.sheet == sheet
      and every piece: Size { recut.parts_for(piece) == draft.parts_for(piece) }
  }

  claim never panics
  claim terminates

  if not job.may_change_direction() { return none }
  recut = try Draft.recut(layout_of(draft, job).parts, job, sheet, try job.first_cut)
  (before, after) = (draft.pieces().sorted(), recut.pieces().sorted())
  prove every piece: Size {
    before.count(each => each == piece) == draft.parts_for(piece)
  }

  // So equal lists mean that both drafts have as many parts for each piece.
  prove every piece: Size { after.count(each => each == piece) == recut.parts_for(piece) }
  if after == before { recut } else { none }
}

// A copy that has only some of the drafts, so that a change to those is cheap to try.
pub fn Packing.excerpt(self, group: [Size], job: Job) -> Packing {
  proved require @is_valid(job) and is_group(group, @drafts.size)
  claim result.is_valid(job) and result.can_replace(group, self)
  claim result.drafts.size == group.size and result.sheet_area <= @sheet_area
  claim never panics

  var excerpt = Packing { waiting: @waiting, spare: @spare }
  for done, index in group {
    invariant excerpt.is_consistent(job) and excerpt.drafts == picked(@drafts, group[..done])

    excerpt.add(@drafts[index], job)
  }

  proof group_has_no_more(@drafts, group, job)
  excerpt
}

// Takes on the changes that were made to an excerpt of this group.
pub fn Packing.adopt(edit self, group: [Size], take excerpt: Packing, job: Job) {
  proved require @is_valid(job) and excerpt.is_valid(job) and excerpt.can_replace(group, self)
  claim @is_valid(job) and @holds_the_same_as(old self)
  claim never panics

  sorted = group.sorted()
  for at, index in reverse sorted {
    invariant @is_consistent(job) and every each in @drafts { each.node_count() > 1 }
    invariant @drafts.size == old @drafts.size - (sorted.size - at)
    invariant at == 0
      or every i in 0..sorted[at - 1] + 1 { i < @drafts.size and @drafts[i] == (old @drafts)[i] }
    invariant add_up_to(@drafts, picked(old @drafts, sorted[at..]), old @drafts)

    proof totals_are_bounded(@drafts, job)
    draft = @drafts.swap_remove(index)
    @part_area -= draft.part_area
    @sheet_area -= job.sheets[draft.sheet].area()
  }

  spec others = @drafts
  prove add_up_to(others, picked(old @drafts, group), old @drafts) by {
    order_is_ignored(old @drafts, sorted, group)
  }

  Packing { drafts, waiting, spare, .. } = take excerpt
  for done, draft in take drafts {
    invariant @is_consistent(job) and @drafts == others + (old excerpt).drafts[..done]

    @add(draft, job)
  }

  prove @drafts == others + (old excerpt).drafts
  (@waiting, @spare) = (waiting, spare)
}

// The work that it takes to copy this, or to look over it once.
pub fn Packing.bulk(self) -> Int {
  claim result >= 0
  claim never panics except [add_work]

  var work = 2 * (@waiting.size + @spare.size)
  for draft in @drafts { add_work(edit work, 2 * (draft.node_count() + fit_work)) }
  work
}

pub fn Packing.leftover_worth(self, job: Job) -> F64 {
  var total = 0.0
  for draft in @drafts {
    for node in 0..draft.node_count() {
      if draft.space(node) is some(space) { total += worth(job, space.room, space.breadth) }
    }
  }

  total
}

fn Openings.add(edit self, draft: Size, found: Space?) {
  if found is some(space) and min(space.room, space.breadth) >= @narrowest {
    @list.push(Opening { draft, space })
  }
}

fn Openings.add_from(edit self, index: Size, draft: Draft, first_node: Size) {
  claim is_extended(@list, old @list, index, draft, first_node, draft.node_count())
  claim never panics

  for node in first_node..draft.node_count() {
    invariant is_extended(@list, old @list, index, draft, first_node, node)

    @add(index, draft.space(node))
  }
}

fn Openings.take_best(
  edit self,
  job: Job,
  style: Style,
  piece: Size,
  edit work: Int,
) -> (Opening, Fit)? {
  proved require piece < job.pieces.size
  claim if result is some((opening, fit)) {
    (old @list).has(opening) and fit.piece == piece and fit.suits(opening.space, job)
  }

  claim every opening in @list { (old @list).has(opening) }
  claim every draft: Size, node: Size {
    times_listed(@list, draft, node)
        + Int(result is some((opening, _)) and opening.is_at(draft, node))
      == times_listed(old @list, draft, node)
  }

  claim work >= old work
  claim never panics except [add_work]

  short_side = job.pieces[piece].short_side()
  long_side = job.pieces[piece].long_side()
  var best: Candidate? = none
  var best_at = 0
  var first_fit = @list.size
  var first_seen = @list.size
  var spent = 0
  for at in reverse @ruled_out..@list.size {
    invariant is_permutation(@list, old @list) and 0 <= spent <= (@list.size - at) * (1 + fit_work)
    invariant if best is some(candidate) {
      first_fit <= best_at < @list.size
        and candidate.fit.piece == piece
        and candidate.fit.suits(@list[best_at].space, job)
    }

    first_seen = at
    space = @list[at].space
    might_fit =
      (min(space.room, space.breadth) >= short_side) & (max(space.room, space.breadth) >= long_side)
    spent += 1
    if not might_fit { continue }
    spent += fit_work
    candidate = best_fit(job, style, piece, space) else continue

    // Gather those that fit at the back.
    first_fit -= 1
    @list.swap(at, first_fit)
    if candidate.beats(best) { (best, best_at) = (candidate, first_fit) }
    if @list.size - first_fit == most_compared { break }
  }

  add_work(edit work, spent)
  @rule_out(first_seen, first_fit)

  fit = try best?.fit
  (@list.swap_remove(best_at), fit)
}

// Moves these openings in front of any that haven't been seen, so that they aren't looked at again.
inline fn Openings.rule_out(edit self, from: Size, to: Size) {
  for i in 0..min(from - @ruled_out, to - from) {
    invariant is_permutation(@list, old @list)

    @list.swap(@ruled_out + i, to - 1 - i)
  }

  @ruled_out += to - from
}
