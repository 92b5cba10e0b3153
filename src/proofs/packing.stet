// What stays true of a packing while it's being changed, and lemmas about that.
part of packing

spec fn area_placed(drafts: [Draft]) -> Int { drafts.sum(draft => draft.part_area) }

spec fn area_started(drafts: [Draft], job: Job) -> Int {
  drafts.sum(draft => sheet_area_of(draft, job))
}

spec fn sheet_area_of(draft: Draft, job: Job) -> Int {
  claim 0 <= result <= max_length * max_length

  sheet = job.sheets.get(draft.sheet) else return 0
  sheet.width * sheet.height
}

spec fn are_for_real_pieces(batches: [Batch], job: Job) -> Bool {
  every batch in batches { batch.piece < job.pieces.size }
}

// This holds even while a sheet has been started, and has no part yet.
spec fn Packing.is_consistent(self, job: Job) -> Bool {
  (every draft in @drafts { draft.is_valid(job) and draft.obeys_first_cut_rule(job) })
    and are_for_real_pieces(@waiting, job)
    and @spare.size == job.sheets.size
    and @part_area == area_placed(@drafts)
    and @sheet_area == area_started(@drafts, job)
}

proof fn totals_are_bounded(drafts: [Draft], job: Job) {
  require every draft in drafts { draft.is_valid(job) }
  claim 0 <= area_placed(drafts) <= most_part_area * drafts.size
  claim 0 <= area_started(drafts, job) <= max_length * max_length * drafts.size
}

// This many of the piece have been placed, and all that it's taken is spare sheets.
spec fn Packing.has_gained(self, piece: Int, count: Int, before: Packing) -> Bool {
  @waiting == before.waiting
    and (every other: Size {
      parts_placed(@drafts, other)
        == parts_placed(before.drafts, other) + if other == piece { count } else { 0 }
    })
    and (every sheet: Size { @sheets_held(sheet) == before.sheets_held(sheet) })
    and @spare.size == before.spare.size
    and every sheet in 0..@spare.size { @spare[sheet] <= before.spare[sheet] }
}

spec fn count_among(ranked: [(F64, Batch)], piece: Int) -> Int {
  ranked.sum(((_, batch)) => if batch.piece == piece { batch.count } else { 0 })
}

spec fn Opening.is_at(self, draft: Int, node: Int) -> Bool {
  @draft == draft and @space.node == node
}

spec fn Opening.is_of(self, draft: Draft) -> Bool {
  @space.node < draft.node_count() and draft.space(@space.node) == @space
}

spec fn Opening.is_in(self, drafts: [Draft]) -> Bool {
  @draft < drafts.size and @is_of(drafts[@draft])
}

spec fn times_listed(list: [Opening], draft: Int, node: Int) -> Int {
  list.count(opening => opening.is_at(draft, node))
}

// Each opening is up to date. It's only listed once, so using one leaves the others up to date.
spec fn are_open(list: [Opening], drafts: [Draft]) -> Bool {
  (every opening in list { opening.is_in(drafts) })
    and every draft: Size, node: Size { times_listed(list, draft, node) <= 1 }
}

spec fn Packing.is_ready_for(self, openings: Openings, job: Job) -> Bool {
  @is_consistent(job)
    and (every draft in @drafts { draft.node_count() > 1 })
    and are_open(openings.list, @drafts)
}

// The list has gained some of the spaces of the draft's nodes from `first` up to `end`, once each.
spec fn is_extended(
  list: [Opening],
  before: [Opening],
  index: Int,
  draft: Draft,
  first: Int,
  end: Int,
) -> Bool {
  before.size <= list.size
    and (every i in 0..list.size {
      if i < before.size {
        list[i] == before[i]
      } else {
        list[i].draft == index and list[i].is_of(draft)
      }
    })
    and every other: Size, node: Size {
      times_listed(list, other, node)
        <= times_listed(before, other, node) + Int(other == index and first <= node < end)
    }
}

// Placing a piece only changes the space that it's put in.
proof fn others_stay_open(list: [Opening], before: [Draft], after: [Draft], used: Opening) {
  require are_open(list, before) and used.is_in(before) and after.size == before.size
  require times_listed(list, used.draft, used.space.node) == 0
  require every i in 0..after.size { i == used.draft or after[i] == before[i] }
  require after[used.draft].node_count() >= before[used.draft].node_count()
  require every node in 0..before[used.draft].node_count() {
    node == used.space.node or after[used.draft].space(node) == before[used.draft].space(node)
  }

  claim are_open(list, after)
}

proof fn new_nodes_are_open(
  list: [Opening],
  before: [Opening],
  drafts: [Draft],
  index: Int,
  first: Int,
) {
  require 0 <= index < drafts.size and are_open(before, drafts)
  require every opening in before { opening.draft != index or opening.space.node < first }
  require is_extended(list, before, index, drafts[index], first, drafts[index].node_count())
  claim are_open(list, drafts)
}

// Nothing is waiting yet. It would be complete if this many of each piece were.
spec fn Packing.lacks_only(self, left: [Size], job: Job) -> Bool {
  @is_consistent(job)
    and (every draft in @drafts { draft.node_count() > 1 })
    and left.size == job.pieces.size
    and (every piece in 0..left.size {
      parts_placed(@drafts, piece) + left[piece] == job.pieces[piece].quantity
    })
    and every sheet in 0..job.sheets.size { @sheets_held(sheet) == job.sheets[sheet].quantity }
}

// Between them, the first two have the parts and the sheets of the third.
spec fn add_up_to(first: [Draft], second: [Draft], all: [Draft]) -> Bool {
  (every piece: Size {
    parts_placed(first, piece) + parts_placed(second, piece) == parts_placed(all, piece)
  })
    and every sheet: Size {
      sheets_started(first, sheet) + sheets_started(second, sheet) == sheets_started(all, sheet)
    }
}

proof fn order_is_ignored(drafts: [Draft], a: [Size], b: [Size]) {
  require is_permutation(a, b) and every index in b { index < drafts.size }
  claim every piece: Size {
    parts_placed(picked(drafts, a), piece) == parts_placed(picked(drafts, b), piece)
  }

  claim every sheet: Size {
    sheets_started(picked(drafts, a), sheet) == sheets_started(picked(drafts, b), sheet)
  }
}

proof fn group_has_no_more(drafts: [Draft], group: [Size], job: Job) {
  require is_group(group, drafts.size)

  spec chosen = picked(drafts, group)
  claim every piece: Size { parts_placed(chosen, piece) <= parts_placed(drafts, piece) } by {
    group_sum(drafts.map(draft => draft.parts_for(piece)), group)
  }

  claim every sheet: Size {
    sheets_started(chosen, sheet) <= sheets_started(drafts, sheet)
  } by {
    group_sum(drafts.map(draft => Int(draft.sheet == sheet)), group)
  }

  claim area_started(chosen, job) <= area_started(drafts, job) by {
    group_sum(drafts.map(draft => sheet_area_of(draft, job)), group)
  }
}

proof fn group_sum(amounts: [Int], group: [Size]) {
  require is_group(group, amounts.size) and every amount in amounts { amount >= 0 }
  claim group.sum(index => amounts[index]) <= amounts.sum()
  decreases group.size

  if group.last() is some(last) {
    spec rest = group[..group.size - 1]
    spec others = amounts.with_item_at(last, 0)
    group_sum(others, rest)
  }
}

// It has the index of each of the job's sheets, smallest first.
spec fn is_stock_by_area(indexes: [Size], job: Job) -> Bool {
  (every index in indexes { index < job.sheets.size })
    and (every index in 0..job.sheets.size {
      any listed in indexes { listed == index }
    })
    and every j in 0..indexes.size {
      every i in 0..j {
        job.sheets[indexes[i]].area() <= job.sheets[indexes[j]].area()
      }
    }
}

proof fn fullness_is_an_order(drafts: [Draft], job: Job) {
  require every draft in drafts { draft.sheet < job.sheets.size }
  claim is_strict_weak_order(drafts, (a, b) => fills_more(a, b, job))

  // Comparing cross products is comparing fractions, since no sheet's area is 0.
  prove every a in drafts {
    every b in drafts {
      every c in drafts {
        not fills_more(a, c, job) or fills_more(a, b, job) or fills_more(b, c, job)
      }
    }
  } by {
    // Fullness is a fraction, which is compared by cross-multiplying.
    fractions_are_ordered(
      a.part_area,
      sheet_area_of(a, job),
      b.part_area,
      sheet_area_of(b, job),
      c.part_area,
      sheet_area_of(c, job),
    )
  }
}

// If a/x <= b/y <= c/z, then a/x <= c/z.
proof fn fractions_are_ordered(a: Int, x: Int, b: Int, y: Int, c: Int, z: Int) {
  require x > 0 and y > 0 and z > 0
  claim if a * y <= b * x and b * z <= c * y { a * z <= c * x }

  // Put all three over the common denominator x * y * z.
  scaling_keeps_order(a * y, b * x, z)  // a/x <= b/y
  scaling_keeps_order(b * z, c * y, x)  // b/y <= c/z
  scaling_keeps_order(a * z, c * x, y)  // a/x <= c/z
}
