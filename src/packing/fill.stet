// The greedy rule that adds waiting pieces to a packing.
part of packing

// It places more area, or else as much on no more stock. Unlike `rank`, this ignores swung sheets.
pub spec fn Packing.places_more_or_costs_no_more_than(self, other: Packing) -> Bool {
  @part_area > other.part_area
    or (@part_area == other.part_area and @sheet_area <= other.sheet_area)
}

// It has started more sheets, or else no more area of them.
pub spec fn Packing.has_only_added_to(self, other: Packing) -> Bool {
  @drafts.size > other.drafts.size
    or (@drafts.size == other.drafts.size and @sheet_area == other.sheet_area)
}

// Nothing stops a fill from starting any spare sheet that could give a piece.
spec fn may_start_any(job: Job, style: Style, area_limit: i128) -> Bool {
  area_limit == no_limit and (style.may_swing or job.first_cut is none)
}

// Places all of the waiting pieces that it can, in the style's order, each where it does the least
// harm. It starts a sheet only for a piece that fits nowhere else, and only while the total area of
// the sheets stays within the limit. Returns the work that this took.
pub fn Packing.fill(edit self, job: Job, style: Style, area_limit: i128 = no_limit) -> Int {
  proved require @is_valid(job)
  claim @is_valid(job) and @holds_the_same_as(old self) and result >= 0
  claim @places_more_or_costs_no_more_than(old self) and @has_only_added_to(old self)
  claim if may_start_any(job, style, area_limit) {
    every batch in @waiting { is_out_of_stock(batch.piece, @spare, job) }
  }

  claim never panics except [add_work]

  batches = in_order(replace(edit @waiting, []), job, style)
  narrowest = batches.map(batch => job.pieces[batch.piece].short_side()).min() else return 0
  var openings = Openings { narrowest }
  for index, draft in @drafts {
    invariant are_open(openings.list, @drafts)
    invariant every opening in openings.list { opening.draft < index }

    openings.add_from(index, draft, 0)
  }

  var work = batches.size * fit_work
  for done, batch in batches {
    invariant @is_ready_for(openings, job) and work >= 0
    invariant @places_more_or_costs_no_more_than(old self) and @has_only_added_to(old self)
    invariant every piece: Size {
      @pieces_held(piece) + count_of_piece(batches[done..], piece) == (old self).pieces_held(piece)
    }

    invariant every sheet: Size { @sheets_held(sheet) == (old self).sheets_held(sheet) }

    placed = @place_batch(batch, edit openings, job, style, area_limit, edit work)
    if placed < batch.count {
      @waiting.push(Batch { piece: batch.piece, count: batch.count - placed })
    }
  }

  work
}

// Leaves no piece waiting that a spare sheet could give. A sheet is only swung once every piece has
// had the chance to start it as the job chose.
pub fn Packing.fill_up(edit self, job: Job) {
  proved require @is_valid(job)
  claim @is_valid(job)
    and @holds_the_same_as(old self)
    and @places_more_or_costs_no_more_than(old self)
    and @has_only_added_to(old self)
  claim every batch in @waiting { is_out_of_stock(batch.piece, @spare, job) }
  claim never panics except [add_work]

  _ = @fill(job, Style {})
  if job.first_cut is not none { _ = @fill(job, Style { may_swing: true }) }
}

// Returns how many of the batch it found room for.
inline fn Packing.place_batch(
  edit self,
  batch: Batch,
  edit openings: Openings,
  job: Job,
  style: Style,
  area_limit: i128,
  edit work: Int,
) -> Size {
  proved require @is_ready_for(openings, job) and batch.piece < job.pieces.size
  claim @is_ready_for(openings, job) and work >= old work
  claim @places_more_or_costs_no_more_than(old self) and @has_only_added_to(old self)
  claim result <= batch.count and @has_gained(batch.piece, result, old self)
  claim if may_start_any(job, style, area_limit) and result < batch.count {
    is_out_of_stock(batch.piece, @spare, job)
  }

  claim never panics except [add_work]

  openings.ruled_out = 0
  var size: Size? = none  // The best size of sheet to start stays the best for as long as it lasts.
  for placed in 0..batch.count {
    invariant @is_ready_for(openings, job) and work >= old work
    invariant @has_gained(batch.piece, placed, old self)  // Each pass places exactly one.

    (opening, fit) = openings.take_best(job, style, batch.piece, edit work) else {
      proof totals_are_bounded(@drafts, job)
      if not (size is some(sheet) and @may_start(job, style, batch.piece, sheet, area_limit)) {
        size = @best_sheet(job, style, batch.piece, area_limit)
        add_work(edit work, @spare.size * fit_work)
      }

      @start_sheet(job, style, batch.piece, size else return placed)
    }

    @place(opening, fit, edit openings, job)
  }

  batch.count
}

// Puts a piece in an opening that's been taken off the list, and lists the spaces that it leaves.
inline fn Packing.place(edit self, opening: Opening, fit: Fit, edit openings: Openings, job: Job) {
  proved require @is_consistent(job) and fit.suits(opening.space, job)
  proved require every i, draft in @drafts { i == opening.draft or draft.node_count() > 1 }
  proved require are_open(openings.list, @drafts) and opening.is_in(@drafts)
  proved require @drafts[opening.draft].may_take(fit, job)
  proved require times_listed(openings.list, opening.draft, opening.space.node) == 0
  claim @is_ready_for(openings, job) and @has_gained(fit.piece, 1, old self)
  claim @part_area > old @part_area
  claim never panics

  proof totals_are_bounded(@drafts, job)
  @part_area += job.pieces[fit.piece].area()
  index = opening.draft
  first_new = @drafts[index].node_count()
  @drafts[index].place(opening.space.node, fit, job)
  proof others_stay_open(openings.list, old @drafts, @drafts, opening)
  openings.add(index, @drafts[index].space(opening.space.node))
  spec listed = openings.list
  openings.add_from(index, @drafts[index], first_new)
  proof new_nodes_are_open(openings.list, listed, @drafts, index, first_new)
}

// One batch for each piece, with the highest priority first.
fn in_order(batches: [Batch], job: Job, style: Style) -> List<Batch> {
  proved require are_for_real_pieces(batches, job)
  proved require every piece in 0..job.pieces.size {
    count_of_piece(batches, piece) <= job.pieces[piece].quantity
  }

  claim are_for_real_pieces(result, job)
  claim every piece: Size {
    count_of_piece(result, piece) == count_of_piece(batches, piece)
  }

  claim never panics

  var ranked = batches.map(batch => (-style.priority(job, batch.piece), batch))
  ranked.sort_by(((rank, batch)) => (rank, batch.piece))
  var merged = List<Batch>()
  for done, (_, batch) in ranked {
    invariant are_for_real_pieces(merged, job)
    invariant every piece: Size {
      count_of_piece(merged, piece) + count_among(ranked[done..], piece)
        == count_of_piece(batches, piece)
    }

    if merged.last()?.piece == batch.piece {
      prove count_of_piece(merged, batch.piece) >= merged[merged.size - 1].count
      prove count_among(ranked[done..], batch.piece) >= batch.count
      merged[merged.size - 1].count += batch.count
    } else {
      merged.push(batch)
    }
  }

  merged
}

// One of this size is spare, could give the piece, and wouldn't take the stock over the limit. It
// wouldn't have to be swung either, unless the style allows that.
inline fn Packing.may_start(
  self,
  job: Job,
  style: Style,
  piece: Size,
  sheet: Size,
  area_limit: i128,
) -> Bool {
  could_start = @spare[sheet] > 0
    and can_start(job, job.pieces[piece], job.sheets[sheet])
    and @sheet_area + job.sheets[sheet].area() <= area_limit
  if not could_start { return false }
  chosen = job.first_cut else return true
  style.may_swing or can_start_unswung(job, job.pieces[piece], job.sheets[sheet], chosen)
}

// The size that the style likes best, of those that may be started for the piece.
fn Packing.best_sheet(self, job: Job, style: Style, piece: Size, area_limit: i128) -> Size? {
  proved require @is_consistent(job) and piece < job.pieces.size
  claim if result is some(sheet) {
    sheet < job.sheets.size and @may_start(job, style, piece, sheet, area_limit)
  } else {
    not may_start_any(job, style, area_limit) or is_out_of_stock(piece, @spare, job)
  }

  claim never panics

  proof totals_are_bounded(@drafts, job)
  var best: Size? = none, best_priority = 0.0
  for sheet in 0..job.sheets.size {
    invariant if best is some(found) {
      found < sheet and @may_start(job, style, piece, found, area_limit)
    } else {
      every i in 0..sheet { not @may_start(job, style, piece, i, area_limit) }
    }

    if not @may_start(job, style, piece, sheet, area_limit) { continue }
    priority = style.sheet_priority(job, sheet, piece)
    if best is none or priority > best_priority { (best, best_priority) = (sheet, priority) }
  }

  best
}

fn Packing.start_sheet(
  edit self,
  job: Job,
  style: Style,
  piece: Size,
  sheet: Size,
) -> (Opening, Fit) {
  proved require @is_consistent(job) and piece < job.pieces.size and sheet < job.sheets.size
  proved require @spare[sheet] > 0 and can_start(job, job.pieces[piece], job.sheets[sheet])
  claim @is_consistent(job) and @has_gained(piece, 0, old self) and @part_area == old @part_area
  claim result.0.draft == old @drafts.size and result.0.is_in(@drafts)
  claim @drafts == old @drafts + [@drafts[result.0.draft]]
  claim result.1.piece == piece and result.1.suits(result.0.space, job)
  claim @drafts[result.0.draft].may_take(result.1, job)
  claim never panics

  Start { direction, candidate } =
    best_start(job, style, piece, sheet) else panic("the piece doesn't fit")
  @spare[sheet] -= 1
  @add(Draft.new(job, sheet, direction), job)
  (Opening { draft: @drafts.size - 1, space: whole_space(job, sheet, direction) }, candidate.fit)
}
