// How far a tree's parts have to reach, however its strips are ordered or narrowed. So a layout's
// parts are only inside a sheet that holds its draft's extent.
import ../geometry { Direction }
import ../job { Job, Sheet }
import ../layout { Layout, Strip, Tree }
import ../rules { Action, Region, calls_for, strips_call_for }
import ../trimming { keep_the_same }

// The least that the parts could take of the side that cuts along `axis` divide up. The tree's
// panel has that side `span` long. It's only used for trees that take off no bands.
pub spec fn reach(tree: Tree, axis: Direction, span: Int, blade_width: Int) -> Int {
  if tree is :part(_) { return span }
  :strips(direction, strips) = tree else return 0
  if direction == axis {
    strips.sum(
      strip => room_for(reach(strip.tree, axis, strip.size, blade_width), strip.size, blade_width)
    ) - blade_width
  } else {
    furthest(strips, 0, axis, span, blade_width)
  }
}

// The greatest reach of the strips from `first` on, which lie side by side.
pub spec fn furthest(
  strips: [Strip],
  first: Int,
  axis: Direction,
  span: Int,
  blade_width: Int,
) -> Int {
  if not 0 <= first < strips.size { return 0 }
  max(
    reach(strips[first].tree, axis, span, blade_width),
    furthest(strips, first + 1, axis, span, blade_width),
  )
}

pub proof fn none_reaches_further(
  strips: [Strip],
  first: Int,
  axis: Direction,
  span: Int,
  blade_width: Int,
) {
  require 0 <= first <= strips.size
  claim every i in first..strips.size {
    reach(strips[i].tree, axis, span, blade_width)
      <= furthest(strips, first, axis, span, blade_width)
  }

  decreases strips.size - first

  if first < strips.size {
    none_reaches_further(strips, first + 1, axis, span, blade_width)
  }
}

pub spec fn room_for(reach: Int, size: Int, blade_width: Int) -> Int {
  if reach > 0 { min(reach, size) + blade_width } else { 0 }
}

// The least room that these strips could take from their panel.
pub spec fn least_room(strips: [Strip], axis: Direction, blade_width: Int) -> Int {
  strips.sum(
    strip => room_for(reach(strip.tree, axis, strip.size, blade_width), strip.size, blade_width)
  )
}

// The tree's parts reach at least this far across and down a sheet's clean area.
pub spec fn reaches(tree: Tree, width: Int, height: Int, sheet: Sheet, blade_width: Int) -> Bool {
  1 <= width <= reach(tree, :vertical, rules.clean(sheet).width, blade_width)
    and 1 <= height <= reach(tree, :horizontal, rules.clean(sheet).height, blade_width)
}

// The layout's parts are those that the tree has in the clean area.
pub spec fn has_the_parts_of(layout: Layout, tree: Tree, job: Job) -> Bool {
  sheet = job.sheets.get(layout.sheet) else return false
  rules.is_sound(layout, job)
    and keep_the_same(layout.tree, rules.whole(sheet), tree, rules.clean(sheet), job.blade_width)
}

pub proof fn parts_are_not_inside_less(
  layout: Layout,
  tree: Tree,
  job: Job,
  width: Int,
  height: Int,
) {
  require has_the_parts_of(layout, tree, job)

  spec started = job.sheets[layout.sheet]

  require reaches(tree, width, height, started, job.blade_width)

  claim every sheet in job.sheets {
    if rules.are_inside(layout.parts, started, sheet) {
      width <= rules.clean(sheet).width and height <= rules.clean(sheet).height
    }
  } by {
    if rules.are_inside(layout.parts, started, sheet) {
      spec clean = rules.clean(started)
      spec room = rules.clean(sheet)

      prove every action: Action {
        calls_for(tree, clean, job.blade_width, action) <= 0
          or (ends_by(action, :vertical, clean.x + room.width)
            and ends_by(action, :horizontal, clean.y + room.height))
      }

      reach_is_within(tree, clean, :vertical, clean.x + room.width, job.blade_width)
      reach_is_within(tree, clean, :horizontal, clean.y + room.height, job.blade_width)
    }
  }
}

spec fn start_of(region: Region, axis: Direction) -> Int {
  if axis == :vertical { region.x } else { region.y }
}

// If the action keeps a part, that part doesn't go past the limit.
spec fn ends_by(action: Action, axis: Direction, limit: Int) -> Bool {
  :keep(region, _) = action else return true
  start_of(region, axis) + region.span(axis) <= limit
}

proof fn reach_is_within(tree: Tree, panel: Region, axis: Direction, limit: Int, blade_width: Int) {
  require blade_width >= 0 and every action: Action {
    calls_for(tree, panel, blade_width, action) <= 0 or ends_by(action, axis, limit)
  }

  spec least = reach(tree, axis, panel.span(axis), blade_width)
  claim least <= 0 or start_of(panel, axis) + least <= limit

  match tree {
    :part(piece) => {
      prove calls_for(tree, panel, blade_width, :keep(panel, piece)) == 1
    }
    :strips(direction, strips) => {
      strips_are_within(strips, 0, direction, panel, axis, limit, blade_width)
    }
    :trim(_, _, _) => {}
  }
}

proof fn strips_are_within(
  strips: [Strip],
  first: Int,
  direction: Direction,
  rest: Region,
  axis: Direction,
  limit: Int,
  blade_width: Int,
) {
  require 0 <= first <= strips.size and blade_width >= 0 and every action: Action {
    strips_call_for(strips, first, direction, rest, blade_width, action) <= 0
      or ends_by(action, axis, limit)
  }

  claim if direction == axis {
    room = least_room(strips[first..], axis, blade_width)
    room == 0 or start_of(rest, axis) + room - blade_width <= limit
  } else {
    least = furthest(strips, first, axis, rest.span(axis), blade_width)
    least <= 0 or start_of(rest, axis) + least <= limit
  }

  if first < strips.size {
    spec size = strips[first].size
    spec beyond = rest.beyond(direction, size + blade_width)
    reach_is_within(strips[first].tree, rest.up_to(direction, size), axis, limit, blade_width)
    strips_are_within(strips, first + 1, direction, beyond, axis, limit, blade_width)
  }
}
