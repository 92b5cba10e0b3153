// An excerpt is a copy of a packing that has only a group of its drafts, so that a change to those
// is cheap to try.
part of packing

// They're different indexes into a list of this size.
pub spec fn is_group(group: [Size], size: Int) -> Bool {
  every j in 0..group.size {
    group[j] < size and every i in 0..j { group[i] != group[j] }
  }
}

pub spec fn picked(drafts: [Draft], group: [Size]) -> [Draft] {
  require every index in group { index < drafts.size }

  group.map(index => drafts[index])
}

// It holds what the whole does, apart from the drafts that aren't in the group.
pub spec fn Packing.can_replace(self, group: [Size], whole: Packing) -> Bool {
  is_group(group, whole.drafts.size)
    and (every piece: Size {
      @pieces_held(piece)
        == parts_placed(picked(whole.drafts, group), piece) + count_of_piece(whole.waiting, piece)
    })
    and every sheet: Size {
      @sheets_held(sheet)
        == sheets_started(picked(whole.drafts, group), sheet) + (whole.spare.get(sheet) else 0)
    }
}

pub fn Packing.excerpt(self, group: [Size], job: Job) -> Packing {
  proved require @is_valid(job) and is_group(group, @drafts.size)
  claim result.is_valid(job) and result.can_replace(group, self)
  claim result.drafts.size == group.size and result.sheet_area <= @sheet_area
  claim never panics

  var excerpt = Packing { waiting: @waiting, spare: @spare }
  for done, index in group {
    invariant excerpt.is_consistent(job) and excerpt.drafts == picked(@drafts, group[..done])

    excerpt.add(@drafts[index], job)
  }

  proof group_has_no_more(@drafts, group, job)
  excerpt
}

// Takes on the changes that were made to an excerpt of this group.
pub fn Packing.adopt(edit self, group: [Size], take excerpt: Packing, job: Job) {
  proved require @is_valid(job) and excerpt.is_valid(job) and excerpt.can_replace(group, self)
  claim @is_valid(job) and @holds_the_same_as(old self)
  claim never panics

  sorted = group.sorted()
  for at, index in reverse sorted {
    invariant @is_consistent(job) and every each in @drafts { each.node_count() > 1 }
    invariant @drafts.size == old @drafts.size - (sorted.size - at)
    invariant at == 0
      or every i in 0..sorted[at - 1] + 1 { i < @drafts.size and @drafts[i] == (old @drafts)[i] }
    invariant add_up_to(@drafts, picked(old @drafts, sorted[at..]), old @drafts)

    proof totals_are_bounded(@drafts, job)
    draft = @drafts.swap_remove(index)
    @part_area -= draft.part_area
    @sheet_area -= job.sheets[draft.sheet].area()
  }

  spec others = @drafts
  prove add_up_to(others, picked(old @drafts, group), old @drafts) by {
    order_is_ignored(old @drafts, sorted, group)
  }

  Packing { drafts, waiting, spare, .. } = take excerpt
  for done, draft in take drafts {
    invariant @is_consistent(job) and @drafts == others + (old excerpt).drafts[..done]

    @add(draft, job)
  }

  prove @drafts == others + (old excerpt).drafts
  (@waiting, @spare) = (waiting, spare)
}
