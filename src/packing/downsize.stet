// Moves drafts to smaller spare sheets. A draft's footprint says which sheets suit it, the smallest
// of those is picked, and draft/move.stet puts the parts on it.
part of packing

// All that decides which smaller sheets suit a draft.
data Footprint { sheet: Size, extent: Extent, if_spanned: FateOfCut = :not_at_stake }

// A draft's chosen first cut may only take off the edge beyond its parts. A sheet that those parts
// just span has no such edge, and this is what becomes of the cut there.
type FateOfCut =
  | not_at_stake  // The draft doesn't begin with one, or has one between two strips.
  | lost  // It would go through a part, wherever it ran.
  | lost_unless_sheet_is(Dimensions)  // The only part needs no cut if it's the whole sheet.
  | kept_if_sheet_holds(Dimensions)  // It can run between the parts, which reach this far.

data Dimensions { width: Int, height: Int }

// The sheet is smaller than a draft's own, but suits its footprint.
spec fn could_hold(sheet: Int, footprint: Footprint, job: Job) -> Bool {
  job.sheets.get(sheet) is some(smaller)
    and job.sheets.get(footprint.sheet) is some(larger)
    and rules.is_smaller(smaller, larger)
    and footprint.suits(smaller, job)
}

spec fn can_take_over(sheet: Int, footprint: Footprint, spare: [Size], job: Job) -> Bool {
  (spare.get(sheet) else 0) > 0 and could_hold(sheet, footprint, job)
}

// Moves each draft that a smaller spare sheet suits to the smallest one that does. Returns whether
// any was moved.
pub fn Packing.downsize(edit self, job: Job) -> Bool {
  proved require @is_valid(job)
  claim @is_valid(job) and @holds_the_same_as(old self) and @drafts.size == old @drafts.size
  claim job.first_cut is not none or @part_area == old @part_area
  claim if result {
    @sheet_area < old @sheet_area
  } else {
    self == old self and @has_no_oversized_sheet(job)
  }

  claim never panics
  claim terminates

  // A sheet that's freed only helps drafts on larger ones, so those come later.
  var order = List.filled_by(@drafts.size, index => Size(index))
  order.sort_by_int(index => job.sheets[@drafts[index].sheet].area())

  // A long run has few different drafts, so the stock is only looked through a few times.
  by_area = stock_by_area(job)
  var targets = Map<Footprint, Size?>(), has_moved = false
  for done, index in order {
    invariant @is_valid(job) and @holds_the_same_as(old self) and @drafts.size == old @drafts.size
    invariant if has_moved { @sheet_area < old @sheet_area } else { self == old self }
    invariant every key, found in targets {
      if found is some(sheet) {
        could_hold(sheet, key, job)
      } else {
        has_moved or every sheet in 0..@spare.size { not can_take_over(sheet, key, @spare, job) }
      }
    }

    invariant has_moved
      or every at in 0..done { not is_oversized((old @drafts)[order[at]], old @spare, job) }

    footprint = Footprint.of(@drafts[index], job)
    edit target =
      targets.get_or_insert_by(footprint, () => @smallest_spare(by_area, footprint, job))
    if target is some(sheet) and @spare[sheet] == 0 {
      target = @smallest_spare(by_area, footprint, job)
    }

    @move(job, index, target else continue)
    has_moved = true
  }

  has_moved
}

// The smallest spare sheet that could take the place of this one, for a draft with this footprint.
fn Packing.smallest_spare(self, by_area: [Size], footprint: Footprint, job: Job) -> Size? {
  proved require @spare.size == job.sheets.size and footprint.sheet < job.sheets.size
  proved require is_stock_by_area(by_area, job)
  claim if result is some(sheet) {
    can_take_over(sheet, footprint, @spare, job)
  } else {
    every sheet in 0..@spare.size { not can_take_over(sheet, footprint, @spare, job) }
  }

  claim never panics

  // Only sizes with an area between the extent's and this one's could do.
  (larger, extent) = (job.sheets[footprint.sheet], footprint.extent)
  first = by_area.partition_point(index => job.sheets[index].area() < extent.width * extent.height)
  for at in first..by_area.size {
    invariant every i in 0..at { not can_take_over(by_area[i], footprint, @spare, job) }

    sheet = job.sheets[by_area[at]]
    if sheet.area() >= larger.area() { break }
    is_inside = sheet.width <= larger.width and sheet.height <= larger.height
    if is_inside and footprint.suits(sheet, job) and @spare[by_area[at]] > 0 { return by_area[at] }
  }

  none
}

// The indexes of the job's sheets, smallest first.
fn stock_by_area(job: Job) -> List<Size> {
  claim is_stock_by_area(result, job)
  claim never panics

  List.filled_by(job.sheets.size, index => Size(index)).sorted_by(index => job.sheets[index].area())
}

// Moves one draft to a smaller spare sheet, and gives its own back to the stock.
fn Packing.move(edit self, job: Job, index: Size, sheet: Size) {
  proved require @is_valid(job) and index < @drafts.size
  proved require sheet < job.sheets.size and @spare[sheet] > 0
  proved require rules.is_smaller(job.sheets[sheet], job.sheets[@drafts[index].sheet])
  proved require @drafts[index].extent(job).fits(job.sheets[sheet])
  claim @is_valid(job) and @holds_the_same_as(old self) and @drafts.size == old @drafts.size
  claim @sheet_area < old @sheet_area
  claim job.first_cut is not none or @part_area == old @part_area
  claim never panics
  claim terminates

  own = @drafts[index].sheet
  var moved = @drafts[index].moved_to(sheet, job)
  if not moved.has_allowed_first_cut(job) { moved = restarted(moved, edit @waiting, job) }
  @part_area += moved.part_area - @drafts[index].part_area
  @drafts[index] = moved
  @spare[own] += 1
  @spare[sheet] -= 1
  @sheet_area -= job.sheets[own].area() - job.sheets[sheet].area()
}

// Starts the draft's sheet afresh with one of its pieces, and has the others wait.
//
// No known job gets here, since a sheet that suits a draft's footprint leaves it an allowed first
// cut. But that's only tested, and this is what lets the rules be proved without it.
fn restarted(draft: Draft, edit waiting: List<Batch>, job: Job) -> Draft {
  proved require draft.is_in_use(job) and are_for_real_pieces(waiting, job)
  claim result.is_fit_to_cut(job) and result.sheet == draft.sheet
  claim are_for_real_pieces(waiting, job)
  claim every piece: Size {
    result.parts_for(piece) + count_of_piece(waiting, piece)
      == draft.parts_for(piece) + count_of_piece(old waiting, piece)
  }

  claim never panics
  claim terminates

  pieces = draft.pieces()
  proof draft.sheet_can_give(pieces, job)
  Start { direction, candidate } =
    best_start(job, Style {}, pieces[0], draft.sheet) else panic("the piece doesn't fit")
  var fresh = Draft.new(job, draft.sheet, direction)
  fresh.place(0, candidate.fit, job)
  put_back(pieces[1..], edit waiting, proof_only(job))
  fresh
}

// It suits each sheet that holds its extent and the layout's parts, unless they'd lose the chosen
// first cut there.
spec fn Footprint.is_true_of(self, layout: Layout, job: Job) -> Bool {
  job.sheets.get(@sheet) is some(own) and every sheet in job.sheets {
    if @extent.fits(sheet) and rules.are_inside(layout.parts, own, sheet) {
      @suits(sheet, job) or rules.would_lose_chosen_cut(layout, own, sheet, job)
    }
  }
}

fn Footprint.of(draft: Draft, job: Job) -> Footprint {
  proved require draft.is_fit_to_cut(job)
  claim result.sheet == draft.sheet and result.extent == draft.extent(job)
  claim result.is_true_of(layout_of(draft, job), job)
  claim never panics
  claim terminates

  var footprint = Footprint { sheet: draft.sheet, extent: draft.extent(job) }
  if job.first_cut is some(direction) and draft.has_one_strip() {
    footprint.if_spanned = fate_of_cut(layout_of(draft, job), footprint.extent, direction, job)
  }

  footprint
}

fn fate_of_cut(layout: Layout, extent: Extent, direction: Direction, job: Job) -> FateOfCut {
  proved require layout.sheet < job.sheets.size and job.first_cut == direction
  claim Footprint { sheet: layout.sheet, extent, if_spanned: result }.is_true_of(layout, job)

  if layout.cuts.first()?.direction != direction { return :not_at_stake }
  own = job.sheets[layout.sheet]
  if first_gap(layout.parts, own, direction, job.blade_width) < extent.span(direction) {
    return :kept_if_sheet_holds(Dimensions {
      width: reach(layout.parts, own, :vertical),
      height: reach(layout.parts, own, :horizontal),
    })
  }

  [part] = layout.parts else return :lost
  :lost_unless_sheet_is(Dimensions { width: part.rect.width, height: part.rect.height })
}

// Whether the sheet holds the parts, without costing them the chosen first cut.
fn Footprint.suits(self, sheet: Sheet, job: Job) -> Bool {
  if not @extent.fits(sheet) { return false }
  direction = job.first_cut else return true
  sheet.rect().span(direction) > @extent.span(direction) or match @if_spanned {
    :not_at_stake => true
    :lost => false
    :lost_unless_sheet_is(size) => sheet.width == size.width and sheet.height == size.height
    :kept_if_sheet_holds(size) => sheet.holds(size.width, size.height)
  }
}

// The least offset from the clean area's edge at which the blade would miss every part.
fn first_gap(parts: [Part], sheet: Sheet, direction: Direction, blade_width: Distance) -> Int {
  claim every earlier in 1 - blade_width..result {
    any part in parts {
      rules.is_in_the_way(part, sheet, direction, earlier, blade_width)
    }
  }

  var offset = 1 - blade_width
  for part in parts.sorted_by(part => part.rect.start(direction)) {
    start = part.rect.start(direction) - sheet.trim.near(direction)
    if start >= offset + blade_width { break }
    offset = max(offset, start + part.rect.span(direction))
  }

  offset
}

// How much of the clean area the parts take, on the side that cuts in this direction divide up.
fn reach(parts: [Part], sheet: Sheet, direction: Direction) -> Int {
  var end = 0
  for part in parts { end = max(end, part.rect.end(direction)) }
  end - sheet.trim.near(direction)
}
