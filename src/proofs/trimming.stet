// Trimming leaves each part where its tree had it in the clean area.
part of trimming

// Both trees have the same parts, in the same places.
pub spec fn keep_the_same(
  a: Tree,
  a_panel: Region,
  b: Tree,
  b_panel: Region,
  blade_width: Int,
) -> Bool {
  every action: Action {
    if action is :keep(_, _) {
      calls_for(a, a_panel, blade_width, action) == calls_for(b, b_panel, blade_width, action)
    }
  }
}

// What's left of a panel that runs from edge to edge, without the bands at those edges.
spec fn between_bands(panel: Region, direction: Direction, sheet: Sheet) -> Region {
  panel.beyond(direction, sheet.trim.near(direction)).up_to(direction, sheet.clean_span(direction))
}

// If the panel runs from edge to edge, the trimmed tree has the parts that the other has between
// the bands.
spec fn is_trimmed_at(
  panel: Region,
  after: Tree,
  before: Tree,
  direction: Direction,
  job: Job,
  sheet: Sheet,
) -> Bool {
  if panel.span(direction) == rules.whole(sheet).span(direction) {
    keep_the_same(after, panel, before, between_bands(panel, direction, sheet), job.blade_width)
  }
}

// It can be carried out on the whole sheet, and gives the parts of the tree for the clean area.
pub spec fn is_for_whole_sheet(tree: Tree, clean: Tree, job: Job, sheet: Sheet) -> Bool {
  fits_whole_sheet(tree, job, sheet)
    and rules.is_widest_first(tree)
    and (every piece: Int { parts_for(tree, piece) == parts_for(clean, piece) })
    and keep_the_same(tree, rules.whole(sheet), clean, rules.clean(sheet), job.blade_width)
}

// The tree can be carried out between the bands that run along its cuts, and those can come off.
spec fn can_be_trimmed(
  tree: Tree,
  job: Job,
  sheet: Sheet,
  direction: Direction,
  breadth: Int,
  level: Int,
) -> Bool {
  can_be_cut(tree, job, direction, sheet.clean_span(direction), breadth, level)
    and (rules.allows_changes(job, level) or not sheet.trim.runs(direction))
}

// The new strip takes the old one's place, and reaches over the bands at its ends.
spec fn stands_for(
  after: Strip,
  before: Strip,
  direction: Direction,
  job: Job,
  sheet: Sheet,
) -> Bool {
  after.size == before.size and every panel: Region {
    is_trimmed_at(panel, after.tree, before.tree, direction.other(), job, sheet)
  }
}

// Strips are measured from the top or left edge, so it doesn't matter where their panel ends.
proof fn far_edge_is_ignored(
  strips: [Strip],
  first: Int,
  direction: Direction,
  rest: Region,
  span: Int,
  blade_width: Int,
) {
  require 0 <= first <= strips.size
  claim every action: Action {
    if action is :keep(_, _) {
      strips_call_for(strips, first, direction, rest, blade_width, action) == strips_call_for(
        strips,
        first,
        direction,
        rest.up_to(direction, span),
        blade_width,
        action,
      )
    }
  }

  decreases strips.size - first

  if first < strips.size {
    spec step = strips[first].size + blade_width
    far_edge_is_ignored(
      strips,
      first + 1,
      direction,
      rest.beyond(direction, step),
      span - step,
      blade_width,
    )
  }
}

proof fn strips_keep_their_parts(
  after: [Strip],
  before: [Strip],
  first: Int,
  direction: Direction,
  rest: Region,
  job: Job,
  sheet: Sheet,
) {
  require 0 <= first <= after.size == before.size
  require every i in 0..after.size { stands_for(after[i], before[i], direction, job, sheet) }
  require rest.span(direction.other()) == rules.whole(sheet).span(direction.other())

  spec clean = between_bands(rest, direction.other(), sheet)
  claim every action: Action {
    if action is :keep(_, _) {
      strips_call_for(after, first, direction, rest, job.blade_width, action)
        == strips_call_for(before, first, direction, clean, job.blade_width, action)
    }
  }

  decreases after.size - first

  if first < after.size {
    spec beyond = rest.beyond(direction, after[first].size + job.blade_width)
    strips_keep_their_parts(after, before, first + 1, direction, beyond, job, sheet)
  }
}
