// Which pieces a fresh sheet can give. That's much quicker to tell than how, which is left to
// start.stet.
import ./geometry { Direction }
import ./job { Job, Piece, Sheet }
import ./rules

// Whether the piece could be cut from a fresh sheet of any of the job's sizes.
pub fn can_ever_place(job: Job, piece: Size) -> Bool {
  require piece < job.pieces.size
  claim result == rules.is_possible(job.pieces[piece], job)

  job.sheets.any(sheet => can_start(job, job.pieces[piece], sheet))
}

// Whether the piece could be cut from this sheet, swung or not.
pub fn can_start(job: Job, piece: Piece, sheet: Sheet) -> Bool {
  claim result == rules.can_give(sheet, piece, rules.may_change_direction(job))

  can_give_size(job, sheet, piece.width, piece.height)
    or (piece.may_turn and can_give_size(job, sheet, piece.height, piece.width))
}

// Whether a part of this size could be cut from the sheet. With no change of direction it has to
// span the whole sheet, which it only can between two edges that have no bands.
pub fn can_give_size(job: Job, sheet: Sheet, width: Int, height: Int) -> Bool {
  // In a rack of offcuts of all sizes, this one branch is much easier to predict than two.
  if (width > sheet.width) | (height > sheet.height) { return false }
  sheet.holds(width, height)
    and (job.may_change_direction() or width == sheet.width or height == sheet.height)
}

// Whether the piece could be cut from this sheet without swinging it, if the job chose this
// direction.
pub fn can_start_unswung(job: Job, piece: Piece, sheet: Sheet, direction: Direction) -> Bool {
  can_give_size_unswung(job, sheet, piece.width, piece.height, direction)
    or (piece.may_turn and can_give_size_unswung(job, sheet, piece.height, piece.width, direction))
}

// The part either leaves a cut to make in this direction, or is the whole sheet and needs none.
fn can_give_size_unswung(
  job: Job,
  sheet: Sheet,
  width: Int,
  height: Int,
  direction: Direction,
) -> Bool {
  leaves_a_cut = if direction == :vertical { width < sheet.width } else { height < sheet.height }
  can_give_size(job, sheet, width, height)
    and (leaves_a_cut or (width == sheet.width and height == sheet.height))
}

// Whether some piece could run right across some sheet, which is the only reason to swing one.
pub fn could_swing(job: Job) -> Bool {
  direction = job.first_cut else return false
  spans = Set.of(job.sheets.map(sheet => sheet.rect().span(direction)))
  job.pieces.any(piece => {
    ((direction == :vertical or piece.may_turn) and spans.has(piece.width))
      or ((direction == :horizontal or piece.may_turn) and spans.has(piece.height))
  })
}
