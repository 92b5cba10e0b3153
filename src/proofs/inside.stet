// A tree's parts are inside its panel. So those of a tree for the clean area keep off the bands.
import ../geometry { Direction }
import ../job { Job }
import ../layout { Layout, Strip, Tree }
import ../rules { Action, Region, calls_for, strips_call_for }
import ../tree { can_be_cut, fits_clean_area, room_taken, suits_clean_area }
import ./reach { has_the_parts_of }

pub proof fn parts_are_clean(layout: Layout, tree: Tree, job: Job) {
  require has_the_parts_of(layout, tree, job)

  spec sheet = job.sheets[layout.sheet]

  require fits_clean_area(tree, job, sheet)

  claim rules.keeps_off_the_bands(layout, job)

  spec direction: Direction = if suits_clean_area(tree, job, sheet, :vertical) {
    :vertical
  } else {
    :horizontal
  }

  parts_are_inside(tree, rules.clean(sheet), direction, 0, job)
  prove every part in layout.parts {
    stays_inside(:keep(rules.region_of(part.rect), part.piece), rules.clean(sheet))
  } by {
    spec action: Action = :keep(rules.region_of(part.rect), part.piece)
    prove calls_for(layout.tree, rules.whole(sheet), job.blade_width, action) >= 1
  }
}

// If the action keeps a part, that part is inside the panel.
spec fn stays_inside(action: Action, panel: Region) -> Bool {
  :keep(region, _) = action else return true
  panel.x <= region.x
    and panel.y <= region.y
    and region.x + region.width <= panel.x + panel.width
    and region.y + region.height <= panel.y + panel.height
}

proof fn parts_are_inside(tree: Tree, panel: Region, direction: Direction, level: Int, job: Job) {
  require can_be_cut(
    tree,
    job,
    direction,
    panel.span(direction),
    panel.span(direction.other()),
    level,
  )
  claim every action: Action {
    calls_for(tree, panel, job.blade_width, action) == 0 or stays_inside(action, panel)
  }

  match tree {
    :part(_) => {}
    :strips(_, strips) => strips_are_inside(strips, 0, panel, direction, level, job)
    :trim(_, offset, rest) => parts_are_inside(
      rest,
      panel.beyond(direction, offset + job.blade_width),
      direction,
      level,
      job,
    )
  }
}

proof fn strips_are_inside(
  strips: [Strip],
  first: Int,
  rest: Region,
  direction: Direction,
  level: Int,
  job: Job,
) {
  require 0 <= first <= strips.size
  require room_taken(strips[first..], job.blade_width) <= rest.span(direction) + job.blade_width
  require every strip in strips {
    can_be_cut(
      strip.tree,
      job,
      direction.other(),
      rest.span(direction.other()),
      strip.size,
      level + 1,
    )
  }

  claim every action: Action {
    strips_call_for(strips, first, direction, rest, job.blade_width, action) == 0
      or stays_inside(action, rest)
  }

  if first < strips.size {
    Strip { size, tree } = strips[first]
    parts_are_inside(tree, rest.up_to(direction, size), direction.other(), level + 1, job)
    strips_are_inside(
      strips,
      first + 1,
      rest.beyond(direction, size + job.blade_width),
      direction,
      level,
      job,
    )
  }
}
