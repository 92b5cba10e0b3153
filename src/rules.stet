// The definitions that the package's claims are written in. They're never compiled, and they call
// none of the code that they judge.
import ./geometry { Cut, Direction, Rect }
import ./job { Job, Piece, Sheet, Trim, UsefulSize }
import ./layout { Layout, Part, Remnant, Strip, Tree }
import ./plan { Plan, Reason, Unplaced }

pub spec fn area(rect: Rect) -> Int { rect.width * rect.height }

spec fn is_at(rect: Rect, x: Int, y: Int, width: Int, height: Int) -> Bool {
  rect.x == x and rect.y == y and rect.width == width and rect.height == height
}

// Whether the rectangle includes the unit square whose top left corner is (x, y).
pub spec fn covers(rect: Rect, x: Int, y: Int) -> Bool {
  rect.x <= x < rect.x + rect.width and rect.y <= y < rect.y + rect.height
}

// One side of a cut, which is only there if the blade leaves it some size.
spec fn is_left_at(side: Rect?, size: Int, x: Int, y: Int, width: Int, height: Int) -> Bool {
  if side is some(rect) { size > 0 and is_at(rect, x, y, width, height) } else { size <= 0 }
}

// The cut goes from edge to edge, and removes as much of the blade's width as is over the panel.
pub spec fn runs_across(cut: Cut, blade_width: Int) -> Bool {
  Rect { x, y, width, height } = cut.panel
  start = max(cut.offset, 0)
  end = cut.offset + blade_width
  end > 0 and match cut.direction {
    :horizontal => cut.offset < height
      and is_left_at(cut.near, start, x, y, width, start)
      and is_at(cut.loss, x, y + start, width, min(end, height) - start)
      and is_left_at(cut.far, height - end, x, y + end, width, height - end)
    :vertical => cut.offset < width
      and is_left_at(cut.near, start, x, y, start, height)
      and is_at(cut.loss, x + start, y, min(end, width) - start, height)
      and is_left_at(cut.far, width - end, x + end, y, width - end, height)
  }
}

// How many loose panels are exactly this rectangle, once these cuts have been made in the sheet.
pub spec fn on_hand(sheet: Sheet, cuts: [Cut], rect: Rect) -> Int {
  (if is_at(rect, 0, 0, sheet.width, sheet.height) { 1 } else { 0 })
    + cuts.count(cut => cut.near == some(rect))
    + cuts.count(cut => cut.far == some(rect))
    - cuts.count(cut => cut.panel == rect)
}

// Each cut runs across a panel that's loose when its turn comes.
pub spec fn can_be_followed(sheet: Sheet, cuts: [Cut], blade_width: Int) -> Bool {
  every i in 0..cuts.size {
    runs_across(cuts[i], blade_width) and on_hand(sheet, cuts[..i], cuts[i].panel) >= 1
  }
}

// What's loose after the last cut is just the parts and the remnants.
pub spec fn yields_what_it_lists(sheet: Sheet, layout: Layout) -> Bool {
  every rect: Rect {
    on_hand(sheet, layout.cuts, rect)
      == layout.parts.count(part => part.rect == rect)
        + layout.remnants.count(remnant => remnant.rect == rect)
  }
}

pub spec fn adds_up(sheet: Sheet, layout: Layout) -> Bool {
  sheet.width * sheet.height
    == layout.parts.sum(part => area(part.rect))
      + layout.remnants.sum(remnant => area(remnant.rect))
      + layout.cuts.sum(cut => area(cut.loss))
}

// Each spot on the sheet is in exactly one part, remnant or blade loss, and no other spot is in
// any.
pub spec fn tiles(sheet: Sheet, layout: Layout) -> Bool {
  every x: Int, y: Int {
    layout.parts.count(part => covers(part.rect, x, y))
        + layout.remnants.count(remnant => covers(remnant.rect, x, y))
        + layout.cuts.count(cut => covers(cut.loss, x, y))
      == if 0 <= x < sheet.width and 0 <= y < sheet.height { 1 } else { 0 }
  }
}

// The part has its piece's exact size, and is only turned if the piece may be and isn't square.
pub spec fn is_as_ordered(part: Part, pieces: [Piece]) -> Bool {
  piece = pieces.get(part.piece) else return false
  if part.is_turned {
    piece.may_turn
      and piece.width != piece.height
      and part.rect.width == piece.height
      and part.rect.height == piece.width
  } else {
    part.rect.width == piece.width and part.rect.height == piece.height
  }
}

// Whether a panel of this size could be a part for the piece.
pub spec fn is_size_of(job: Job, index: Int, width: Int, height: Int) -> Bool {
  piece = job.pieces.get(index) else return false
  (width == piece.width and height == piece.height)
    or (piece.may_turn and width == piece.height and height == piece.width)
}

pub spec fn allows_changes(job: Job, changes: Int) -> Bool {
  if job.max_direction_changes is some(limit) { changes <= limit }
}

pub spec fn is_marked_rightly(remnant: Remnant, useful: UsefulSize) -> Bool {
  Region { width, height, .. } = inside_bands(remnant.trim, remnant.rect.width, remnant.rect.height)
  remnant.is_useful
    == (min(width, height) >= max(min(useful.width, useful.height), 1)
      and max(width, height) >= max(useful.width, useful.height))
}

// Whether the unit square at (x, y) is on stock of this size, and in none of its bands.
pub spec fn is_clean_spot(width: Int, height: Int, trim: Trim, x: Int, y: Int) -> Bool {
  trim.left <= x < width - trim.right and trim.top <= y < height - trim.bottom
}

// How much of a stretch is in a band, if it begins this far from the band's edge of the sheet.
spec fn length_in_band(band: Int, distance: Int, length: Int) -> Int {
  if band <= distance { 0 } else { min(band - distance, length) }
}

// Each trim is how far that band reaches into the remnant. As stock with those, it would be clean
// just where the sheet was.
pub spec fn has_true_trim(remnant: Remnant, sheet: Sheet) -> Bool {
  Remnant { rect, trim, .. } = remnant
  trim.top == length_in_band(sheet.trim.top, rect.y, rect.height)
    and trim.left == length_in_band(sheet.trim.left, rect.x, rect.width)
    and trim.bottom
      == length_in_band(sheet.trim.bottom, sheet.height - rect.y - rect.height, rect.height)
    and trim.right
      == length_in_band(sheet.trim.right, sheet.width - rect.x - rect.width, rect.width)
    and every x: Int, y: Int {
      is_clean_spot(rect.width, rect.height, trim, x - rect.x, y - rect.y)
        == (covers(rect, x, y) and is_clean_spot(sheet.width, sheet.height, sheet.trim, x, y))
    }
}

spec fn is_largest_first(remnants: [Remnant]) -> Bool {
  every i in 1..remnants.size { area(remnants[i - 1].rect) >= area(remnants[i].rect) }
}

pub spec fn direction_changes(cuts: [Cut]) -> Int {
  if cuts.size < 2 { return 0 }
  last = cuts.size - 1
  direction_changes(cuts[..last])
    + if cuts[last].direction != cuts[last - 1].direction { 1 } else { 0 }
}

// Like a Rect, but it can also be where a tree that doesn't fit its sheet would put a strip.
pub spec data Region { x: Int, y: Int, width: Int, height: Int }

pub spec fn region_of(rect: Rect) -> Region {
  Region { x: rect.x, y: rect.y, width: rect.width, height: rect.height }
}

pub spec fn whole(sheet: Sheet) -> Region {
  Region { x: 0, y: 0, width: sheet.width, height: sheet.height }
}

// Its width or its height is 0 or less if opposite bands meet or overlap.
spec fn inside_bands(trim: Trim, width: Int, height: Int) -> Region {
  Region {
    x: trim.left,
    y: trim.top,
    width: width - trim.left - trim.right,
    height: height - trim.top - trim.bottom,
  }
}

pub spec fn clean(sheet: Sheet) -> Region { inside_bands(sheet.trim, sheet.width, sheet.height) }

pub spec fn Region.span(self, direction: Direction) -> Int {
  if direction == :vertical { @width } else { @height }
}

pub spec fn Region.up_to(self, direction: Direction, offset: Int) -> Region {
  if direction == :vertical {
    Region { ..self, width: offset }
  } else {
    Region { ..self, height: offset }
  }
}

pub spec fn Region.beyond(self, direction: Direction, offset: Int) -> Region {
  if direction == :vertical {
    Region { ..self, x: @x + offset, width: @width - offset }
  } else {
    Region { ..self, y: @y + offset, height: @height - offset }
  }
}

// Something to do with a panel: cut it at an offset, or keep it as a part for a piece.
pub spec type Action = cut(Region, Direction, Int) | keep(Region, Int)

pub spec fn is_cut(action: Action, cut: Cut) -> Bool {
  action == :cut(region_of(cut.panel), cut.direction, cut.offset)
}

pub spec fn is_keeping(action: Action, rect: Rect, piece: Int) -> Bool {
  action == :keep(region_of(rect), piece)
}

// How many times a tree for this panel calls for the action.
pub spec fn calls_for(tree: Tree, panel: Region, blade_width: Int, action: Action) -> Int {
  claim result >= 0

  match tree {
    :part(piece) => Int(action == :keep(panel, piece))
    :strips(direction, strips) => strips_call_for(strips, 0, direction, panel, blade_width, action)
    :trim(direction, offset, rest) => Int(action == :cut(panel, direction, offset))
      + calls_for(rest, panel.beyond(direction, offset + blade_width), blade_width, action)
  }
}

// The same for the strips from `first` on, which are cut from `rest`. One that takes all of it
// needs no cut.
pub spec fn strips_call_for(
  strips: [Strip],
  first: Int,
  direction: Direction,
  rest: Region,
  blade_width: Int,
  action: Action,
) -> Int {
  claim result >= 0

  if not 0 <= first < strips.size { return 0 }
  size = strips[first].size
  beyond = rest.beyond(direction, size + blade_width)
  Int(size != rest.span(direction) and action == :cut(rest, direction, size))
    + calls_for(strips[first].tree, rest.up_to(direction, size), blade_width, action)
    + strips_call_for(strips, first + 1, direction, beyond, blade_width, action)
}

// The tree has just the sequence's cuts, and just the listed parts, each in its place.
pub spec fn matches_its_tree(sheet: Sheet, layout: Layout, blade_width: Int) -> Bool {
  every action: Action {
    calls_for(layout.tree, whole(sheet), blade_width, action)
      == layout.cuts.count(cut => is_cut(action, cut))
        + layout.parts.count(part => is_keeping(action, part.rect, part.piece))
  }
}

pub spec fn is_widest_first(tree: Tree) -> Bool {
  match tree {
    :part(_) => true
    :strips(_, strips) => (every i in 1..strips.size { strips[i - 1].size >= strips[i].size })
      and every strip in strips { is_widest_first(strip.tree) }
    :trim(_, _, rest) => is_widest_first(rest)
  }
}

// No part includes any of a rough band.
pub spec fn keeps_off_the_bands(layout: Layout, job: Job) -> Bool {
  sheet = job.sheets.get(layout.sheet) else return false
  every part in layout.parts {
    every x: Int, y: Int {
      if covers(part.rect, x, y) { is_clean_spot(sheet.width, sheet.height, sheet.trim, x, y) }
    }
  }
}

// If the job chose a direction, the first cut runs that way, unless a part runs from edge to edge
// across it. Any cut of the whole sheet in that direction would go through such a part.
pub spec fn begins_as_chosen(layout: Layout, job: Job) -> Bool {
  direction = job.first_cut else return true
  sheet = job.sheets.get(layout.sheet) else return false
  (layout.cuts.size > 0 and layout.cuts[0].direction == direction) or any part in layout.parts {
    region_of(part.rect).span(direction) == whole(sheet).span(direction)
  }
}

// Every rule about following one sheet's cuts.
pub spec fn is_sound(layout: Layout, job: Job) -> Bool {
  sheet = job.sheets.get(layout.sheet) else return false
  can_be_followed(sheet, layout.cuts, job.blade_width)
    and yields_what_it_lists(sheet, layout)
    and matches_its_tree(sheet, layout, job.blade_width)
    and adds_up(sheet, layout)
    and tiles(sheet, layout)
    and (every part in layout.parts { is_as_ordered(part, job.pieces) })
    and (every remnant in layout.remnants { is_marked_rightly(remnant, job.useful_size) })
    and (every remnant in layout.remnants { has_true_trim(remnant, sheet) })
    and is_largest_first(layout.remnants)
    and if job.max_direction_changes is some(limit) { direction_changes(layout.cuts) <= limit }
}

pub spec fn made(layouts: [Layout], piece: Int) -> Int {
  layouts.sum(layout => layout.parts.count(part => part.piece == piece))
}

pub spec fn left_out(unplaced: [Unplaced], piece: Int) -> Int {
  unplaced.sum(entry => if entry.piece == piece { entry.quantity } else { 0 })
}

pub spec fn accounts_for_every_piece(plan: Plan, job: Job) -> Bool {
  every i in 0..job.pieces.size {
    made(plan.layouts, i) + left_out(plan.unplaced, i) == job.pieces[i].quantity
  }
}

pub spec fn stays_within_stock(plan: Plan, job: Job) -> Bool {
  every i in 0..job.sheets.size {
    plan.layouts.count(layout => layout.sheet == i) <= job.sheets[i].quantity
  }
}

// Whether the piece could be cut from the sheet, if it were the only one. With no change of
// direction, it has to span the whole sheet, so only the bands along the cuts can come off.
pub spec fn can_give(sheet: Sheet, piece: Piece, may_change_direction: Bool) -> Bool {
  can_give_size(sheet, piece.width, piece.height, may_change_direction)
    or (piece.may_turn and can_give_size(sheet, piece.height, piece.width, may_change_direction))
}

spec fn can_give_size(sheet: Sheet, width: Int, height: Int, may_change_direction: Bool) -> Bool {
  width <= clean(sheet).width
    and height <= clean(sheet).height
    and (may_change_direction or width == sheet.width or height == sheet.height)
}

pub spec fn may_change_direction(job: Job) -> Bool { job.max_direction_changes != some(0) }

// Whether a fresh sheet of any of the job's sizes could give the piece.
pub spec fn is_possible(piece: Piece, job: Job) -> Bool {
  any sheet in job.sheets { can_give(sheet, piece, may_change_direction(job)) }
}

pub spec fn is_true_reason(reason: Reason, piece: Piece, job: Job) -> Bool {
  fits = any sheet in job.sheets { can_give(sheet, piece, true) }
  match reason {
    :too_large => not fits
    :needs_direction_change => fits and not is_possible(piece, job)
    :out_of_stock => is_possible(piece, job)
  }
}

// Each entry is for some of a real piece, with a true reason. They're in the order of the job's
// pieces, and none is listed twice.
pub spec fn explains_each_entry(unplaced: [Unplaced], job: Job) -> Bool {
  every i, entry in unplaced {
    job.pieces.get(entry.piece) is some(piece)
      and entry.quantity > 0
      and is_true_reason(entry.reason, piece, job)
      and every earlier in 0..i { unplaced[earlier].piece < entry.piece }
  }
}

// A piece is only left out if no sheet that's still in stock could give it.
pub spec fn withholds_nothing(plan: Plan, job: Job) -> Bool {
  every entry in plan.unplaced {
    job.pieces.get(entry.piece) is some(piece) and every i, sheet in job.sheets {
      plan.layouts.count(layout => layout.sheet == i) == sheet.quantity
        or not can_give(sheet, piece, may_change_direction(job))
    }
  }
}

// As a whole, it's smaller in area, and neither wider nor taller.
pub spec fn is_smaller(sheet: Sheet, other: Sheet) -> Bool {
  sheet.width * sheet.height < other.width * other.height
    and sheet.width <= other.width
    and sheet.height <= other.height
}

// The parts of the started sheet would all be in this one's clean area, with their positions
// measured from each clean area's top left corner.
pub spec fn are_inside(parts: [Part], started: Sheet, sheet: Sheet) -> Bool {
  every part in parts {
    part.rect.x - clean(started).x + part.rect.width <= clean(sheet).width
      and part.rect.y - clean(started).y + part.rect.height <= clean(sheet).height
  }
}

// The blade would touch the part, at this offset from the edge of the started sheet's clean area.
pub spec fn is_in_the_way(
  part: Part,
  started: Sheet,
  direction: Direction,
  offset: Int,
  blade_width: Int,
) -> Bool {
  start = if direction == :vertical {
    part.rect.x - clean(started).x
  } else {
    part.rect.y - clean(started).y
  }

  start < offset + blade_width and offset < start + region_of(part.rect).span(direction)
}

// The layout begins with the chosen cut, but its parts couldn't on this sheet. There's no band to
// take off that way, they aren't one part that needs no cut, and every such cut would touch one.
pub spec fn would_lose_chosen_cut(layout: Layout, started: Sheet, sheet: Sheet, job: Job) -> Bool {
  direction = job.first_cut else return false
  span = whole(sheet).span(direction)
  layout.cuts.size > 0
    and layout.cuts[0].direction == direction
    and clean(sheet).span(direction) == span
    and not (layout.parts is [part]
      and part.rect.width == sheet.width
      and part.rect.height == sheet.height)
    and every offset in 1 - job.blade_width..span {
      any part in layout.parts {
        is_in_the_way(part, started, direction, offset, job.blade_width)
      }
    }
}

// The sheet is smaller than the started one, and could take over its parts just as they lie.
pub spec fn would_do(sheet: Sheet, layout: Layout, started: Sheet, job: Job) -> Bool {
  is_smaller(sheet, started)
    and are_inside(layout.parts, started, sheet)
    and not would_lose_chosen_cut(layout, started, sheet, job)
}

// No smaller sheet that's still in stock would do for any layout.
pub spec fn starts_no_oversized_sheet(plan: Plan, job: Job) -> Bool {
  every layout in plan.layouts {
    job.sheets.get(layout.sheet) is some(started) and every i, sheet in job.sheets {
      plan.layouts.count(other => other.sheet == i) == sheet.quantity
        or not would_do(sheet, layout, started, job)
    }
  }
}

pub spec fn area_of_parts(layout: Layout) -> Int { layout.parts.sum(part => area(part.rect)) }

// Parts cover no larger a share of any sheet than they do of the one before.
pub spec fn is_fullest_first(layouts: [Layout], job: Job) -> Bool {
  every i in 1..layouts.size {
    job.sheets.get(layouts[i - 1].sheet) is some(earlier)
      and job.sheets.get(layouts[i].sheet) is some(later)
      and area_of_parts(layouts[i]) * (earlier.width * earlier.height)
        <= area_of_parts(layouts[i - 1]) * (later.width * later.height)
  }
}

// The area of one of this piece.
pub spec fn piece_area(job: Job, index: Int) -> Int {
  piece = job.pieces.get(index) else return 0
  piece.width * piece.height
}
