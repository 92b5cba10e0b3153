// A tree that obeys the first-cut rule gives a sequence that does: it begins with the chosen cut,
// or has a part that runs right across the sheet.
import ../geometry { Cut, Direction }
import ../job { Job, Sheet }
import ../layout { Layout, Strip, Tree }
import ../rules { Action, Region, calls_for, strips_call_for }
import ../tree { room_taken }
import ./reach { has_the_parts_of }

// The tree's first cut runs this way, in a panel with this span.
pub spec fn cuts_first(tree: Tree, direction: Direction, span: Int) -> Bool {
  match tree {
    :part(_) => false
    :strips(way, strips) => way == direction and strips.size > 0 and strips[0].size != span
    :trim(way, _, _) => way == direction
  }
}

// This tree for the clean area will begin with a cut in this direction, once it's trimmed.
pub spec fn will_cut_first(tree: Tree, direction: Direction, sheet: Sheet) -> Bool {
  if tree is :part(_) { return sheet.trim.runs(direction) }
  cuts_first(tree, direction, rules.whole(sheet).span(direction))
}

// The tree for the clean area is a part with the sheet's whole span, or one of its first strips is.
pub spec fn has_part_across(tree: Tree, direction: Direction, sheet: Sheet) -> Bool {
  span = rules.whole(sheet).span(direction)
  clean = rules.clean(sheet)
  match tree {
    :part(_) => clean.span(direction) == span
    :strips(way, strips) => any strip in strips {
      strip.tree is :part(_) and clean.up_to(way, strip.size).span(direction) == span
    }
    :trim(_, _, _) => false
  }
}

pub spec fn will_obey_first_cut_rule(tree: Tree, job: Job, sheet: Sheet) -> Bool {
  direction = job.first_cut else return true
  will_cut_first(tree, direction, sheet) or has_part_across(tree, direction, sheet)
}

// Trimming has put the chosen cut first, if the tree for the clean area called for that.
pub spec fn keeps_first_cut(tree: Tree, clean: Tree, job: Job, sheet: Sheet) -> Bool {
  direction = job.first_cut else return true
  if will_cut_first(clean, direction, sheet) {
    cuts_first(tree, direction, rules.whole(sheet).span(direction))
  }
}

pub proof fn layout_begins_as_chosen(layout: Layout, tree: Tree, job: Job) {
  require has_the_parts_of(layout, tree, job)

  spec sheet = job.sheets[layout.sheet]

  require will_obey_first_cut_rule(tree, job, sheet)
    and keeps_first_cut(layout.tree, tree, job, sheet)

  claim rules.begins_as_chosen(layout, job)

  if job.first_cut is some(direction) {
    if will_cut_first(tree, direction, sheet) {
      first_cut_is_the_trees(layout, direction, sheet, job.blade_width)
    } else {
      part_is_across(layout, tree, direction, job)
    }
  }
}

proof fn first_cut_is_the_trees(
  layout: Layout,
  direction: Direction,
  sheet: Sheet,
  blade_width: Int,
) {
  require rules.can_be_followed(sheet, layout.cuts, blade_width)
  require rules.matches_its_tree(sheet, layout, blade_width)
  require cuts_first(layout.tree, direction, rules.whole(sheet).span(direction))
  claim layout.cuts.size > 0 and layout.cuts[0].direction == direction

  spec offset: Int = match layout.tree {
    :part(_) => 0
    :strips(_, strips) => strips[0].size
    :trim(_, at, _) => at
  }

  spec action: Action = :cut(rules.whole(sheet), direction, offset)
  prove calls_for(layout.tree, rules.whole(sheet), blade_width, action) >= 1
  prove any cut in layout.cuts { rules.is_cut(action, cut) }
  sheet_is_cut_once(sheet, layout.cuts, layout.cuts.size, blade_width)
}

// The first cut is in the whole sheet, and each of the others is in something smaller.
proof fn sheet_is_cut_once(sheet: Sheet, cuts: [Cut], end: Int, blade_width: Int) {
  require rules.can_be_followed(sheet, cuts, blade_width) and 1 <= end <= cuts.size
  claim rules.region_of(cuts[0].panel) == rules.whole(sheet)
  claim every i in 1..end {
    cuts[i].panel.width + cuts[i].panel.height < sheet.width + sheet.height
  }

  decreases end

  if end > 1 {
    sheet_is_cut_once(sheet, cuts, end - 1, blade_width)
    spec panel = cuts[end - 1].panel
    prove any cut in cuts[..end - 1] { cut.near == some(panel) or cut.far == some(panel) }
  }
}

// A strip that's a part is kept, at a place that depends on the strips before it.
proof fn strip_is_kept(
  strips: [Strip],
  first: Int,
  at: Int,
  way: Direction,
  rest: Region,
  blade_width: Int,
) {
  require 0 <= first <= at < strips.size
  claim if strips[at].tree is :part(piece) {
    strips_call_for(
      strips,
      first,
      way,
      rest,
      blade_width,
      :keep(strip_region(strips, first, at, way, rest, blade_width), piece),
    ) >= 1
  }

  decreases at - first

  if first < at {
    strip_is_kept(
      strips,
      first + 1,
      at,
      way,
      rest.beyond(way, strips[first].size + blade_width),
      blade_width,
    )
  }
}

spec fn strip_region(
  strips: [Strip],
  first: Int,
  at: Int,
  way: Direction,
  rest: Region,
  blade_width: Int,
) -> Region {
  require 0 <= first <= at < strips.size

  rest.beyond(way, room_taken(strips[first..at], blade_width)).up_to(way, strips[at].size)
}

proof fn part_is_across(layout: Layout, tree: Tree, direction: Direction, job: Job) {
  require has_the_parts_of(layout, tree, job)

  spec sheet = job.sheets[layout.sheet]
  spec clean = rules.clean(sheet)
  spec span = rules.whole(sheet).span(direction)

  require has_part_across(tree, direction, sheet)

  claim any part in layout.parts { rules.region_of(part.rect).span(direction) == span }

  if tree is :part(piece) { part_is_listed(layout, tree, clean, piece, job) }
  if tree is :strips(way, strips)
      and strips.find_where(
        strip => strip.tree is :part(_) and clean.up_to(way, strip.size).span(direction) == span
      ) is some(at)
      and strips[at].tree is :part(piece) {
    strip_is_kept(strips, 0, at, way, clean, job.blade_width)
    part_is_listed(
      layout,
      tree,
      strip_region(strips, 0, at, way, clean, job.blade_width),
      piece,
      job,
    )
  }
}

proof fn part_is_listed(layout: Layout, tree: Tree, region: Region, piece: Int, job: Job) {
  require has_the_parts_of(layout, tree, job)

  spec sheet = job.sheets[layout.sheet]

  require calls_for(tree, rules.clean(sheet), job.blade_width, :keep(region, piece)) >= 1

  claim any part in layout.parts { rules.region_of(part.rect) == region }

  prove calls_for(layout.tree, rules.whole(sheet), job.blade_width, :keep(region, piece)) >= 1
}
