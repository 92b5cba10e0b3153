// Which way to put a piece in a space, judged by the leftovers that it would leave.
import ./draft { Fit, Space, whole_space, widest_first_strip }
import ./geometry { Direction }
import ./job { Job, Piece, Sheet }
import ./rules
import ./style { Style }
import ./tree { can_cut_first }

pub data Choice {
  fit: Fit,
  is_last_resort: Bool,
  loss: F64,  // How much less the leftovers are worth once the piece is in.
}

pub fn Choice.beats(self, rival: Choice?) -> Bool {
  other = rival else return true
  if @is_last_resort == other.is_last_resort { @loss < other.loss } else { other.is_last_resort }
}

// What scrap is worth, as a share of what a useful remnant with its area would be.
const scrap_share = 1.0 / 16.0

// Squaring the area makes one large remnant worth more than any small ones that add up to it.
pub fn worth(job: Job, width: Int, height: Int) -> F64 {
  if width <= 0 or height <= 0 { return 0.0 }
  area = F64(width) * F64(height)
  area * area * if job.useful_size.is_met_by(width, height) { 1.0 } else { scrap_share }
}

// Whether the piece could be cut from a fresh sheet of any of the job's sizes.
pub fn can_ever_place(job: Job, piece: Size) -> Bool {
  require piece < job.pieces.size
  claim result == rules.is_possible(job.pieces[piece], job)

  job.sheets.any(sheet => can_start(job, job.pieces[piece], sheet))
}

// Whether the piece could be cut from this sheet, which is much quicker to tell than how.
pub fn can_start(job: Job, piece: Piece, sheet: Sheet) -> Bool {
  claim result == rules.can_give(sheet, piece, rules.may_change_direction(job))

  can_give_size(job, sheet, piece.width, piece.height)
    or (piece.may_turn and can_give_size(job, sheet, piece.height, piece.width))
}

// Whether a part of this size could be cut from the sheet. With no change of direction it has to
// span the whole sheet, which it only can between two edges that have no bands.
pub fn can_give_size(job: Job, sheet: Sheet, width: Int, height: Int) -> Bool {
  // In a rack of offcuts of all sizes, this one branch is much easier to predict than two.
  if (width > sheet.width) | (height > sheet.height) { return false }
  spans = width == sheet.width or height == sheet.height
  sheet.holds(width, height) & (spans or job.may_change_direction())
}

// Whether the piece could be cut from this sheet if any first cut has to run in this direction.
pub fn can_start_as_chosen(job: Job, piece: Piece, sheet: Sheet, direction: Direction) -> Bool {
  holds_as_chosen(job, sheet, piece.width, piece.height, direction)
    or (piece.may_turn and holds_as_chosen(job, sheet, piece.height, piece.width, direction))
}

// The part either leaves a cut to make in this direction, or is the whole sheet and needs none.
fn holds_as_chosen(job: Job, sheet: Sheet, width: Int, height: Int, direction: Direction) -> Bool {
  leaves_a_cut = if direction == :vertical { width < sheet.width } else { height < sheet.height }
  can_give_size(job, sheet, width, height)
    and (leaves_a_cut or (width == sheet.width and height == sheet.height))
}

// Whether some piece could run right across some sheet, which is the only reason to swing one.
pub fn could_swing(job: Job) -> Bool {
  direction = job.first_cut else return false
  spans = Set.of(job.sheets.map(sheet => sheet.rect().span(direction)))
  job.pieces.any(piece => {
    ((direction == :vertical or piece.may_turn) and spans.has(piece.width))
      or ((direction == :horizontal or piece.may_turn) and spans.has(piece.height))
  })
}

// The best way to start a sheet with this piece, and the direction of that sheet's first cuts.
// That's the one that the job chose, unless the piece has to run right across it. A style that may
// swing the sheet also does so if that's how it likes the piece to lie.
pub inline fn best_start(job: Job, style: Style, piece: Size, sheet: Size) -> (Direction, Choice)? {
  require piece < job.pieces.size and sheet < job.sheets.size
  claim (result is not none)
    == rules.can_give(job.sheets[sheet], job.pieces[piece], rules.may_change_direction(job))
  claim if result is some((direction, choice)) {
    choice.fit.piece == piece
      and choice.fit.suits(whole_space(job, sheet, direction), job)
      and can_cut_first(job, job.sheets[sheet], direction)
      and choice.fit.can_open(job, job.sheets[sheet], direction)
  }

  if job.first_cut is some(chosen)
      and start_with_cut(job, style, piece, sheet, chosen) is some(choice) {
    if style.may_swing
        and choice.is_last_resort
        and start_across(job, style, piece, sheet, chosen) is some(across) {
      return (chosen.other(), across)
    }

    return (chosen, choice)
  }

  var best: (Direction, Choice)? = none
  for direction in Direction.all {
    if not may_cut_first(job, sheet, direction) { continue }

    // A crosswise fit would only be the other direction's, with a level wasted.
    space = whole_space(job, sheet, direction)
    choice = best_fit(job, style, piece, space, may_cross: false) else continue
    if choice.beats(best?.1) { best = from_first_cut(job, sheet, space, choice) }
  }

  best
}

// The best way to start the sheet that makes a cut in this direction first.
fn start_with_cut(
  job: Job,
  style: Style,
  piece: Size,
  sheet: Size,
  direction: Direction,
) -> Choice? {
  if not may_cut_first(job, sheet, direction) { return none }

  space = Space {
    ..whole_space(job, sheet, direction),
    room: widest_first_strip(job, sheet, direction),
  }

  best_fit(job, style, piece, space, style.may_start_crosswise)
}

// The best way to start the sheet with the other cut, if the piece then leaves none to make this
// way.
fn start_across(job: Job, style: Style, piece: Size, sheet: Size, direction: Direction) -> Choice? {
  if not may_cut_first(job, sheet, direction.other()) { return none }

  space = whole_space(job, sheet, direction.other())
  choice = try best_fit(job, style, piece, space, may_cross: false)
  is_across = choice.fit.breadth == job.sheets[sheet].rect().span(direction)
  if is_across and choice.fit.length < space.room { choice } else { none }
}

// It takes a change of direction to trim the bands that run across the first cuts.
fn may_cut_first(job: Job, sheet: Size, direction: Direction) -> Bool {
  job.may_change_direction() or not job.sheets[sheet].trim.runs(direction.other())
}

// A strip that's the whole clean area would use up a change of direction without a cut. So if the
// piece spans that area, the first cuts run the way of the one that frees it.
fn from_first_cut(job: Job, sheet: Size, space: Space, choice: Choice) -> (Direction, Choice) {
  Fit { length, breadth, .. } = choice.fit
  if length < space.room or not may_cut_first(job, sheet, space.direction.other()) {
    return (space.direction, choice)
  }

  fit = Fit { ..choice.fit, length: breadth, breadth: length }
  (space.direction.other(), Choice { ..choice, fit })
}

pub fn best_fit(
  job: Job,
  style: Style,
  piece: Size,
  space: Space,
  may_cross: Bool = true,
) -> Choice? {
  require piece < job.pieces.size
  claim if result is some(choice) { choice.fit.piece == piece and choice.fit.suits(space, job) }

  order = job.pieces[piece]
  var best: Choice? = none
  for is_turned in [false, true] {
    if is_turned and not order.may_turn { break }
    is_width_divided = (space.direction == :vertical) != is_turned
    length = if is_width_divided { order.width } else { order.height }
    breadth = if is_width_divided { order.height } else { order.width }
    if length > space.room or breadth > space.breadth { continue }

    // If the piece spans the space, the crosswise fit is the same cut, with levels wasted.
    can_cross = may_cross and style.may_cross and length < space.room and breadth < space.breadth
    for is_crosswise in [false, true] {
      fit = Fit { piece, length, breadth, is_crosswise }
      if (is_crosswise and not can_cross) or not is_within_limit(job, space, fit) { continue }
      is_last_resort = style.dislikes(order, is_turned) or style.overlooks(space, fit)
      choice = Choice { fit, is_last_resort, loss: loss(job, space, fit) }
      if choice.beats(best) { best = choice }
    }
  }

  best
}

fn is_within_limit(job: Job, space: Space, fit: Fit) -> Bool {
  limit = job.max_direction_changes else return true
  space.level + fit.levels(space) <= limit
}

fn loss(job: Job, space: Space, fit: Fit) -> F64 {
  beyond = space.room - fit.length - job.blade_width
  beside = space.breadth - fit.breadth - job.blade_width
  left = if fit.is_crosswise {
    worth(job, beyond, fit.breadth) + worth(job, space.room, beside)
  } else {
    worth(job, beyond, space.breadth) + worth(job, fit.length, beside)
  }

  worth(job, space.room, space.breadth) - left
}
