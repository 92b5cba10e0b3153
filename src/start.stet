// How to start a fresh sheet: which way its first cuts run, and how its first piece lies.
import ./draft { Fit, Space, whole_space, widest_first_strip }
import ./fitting { Candidate, best_fit }
import ./geometry { Direction }
import ./job { Job }
import ./rules
import ./style { Style }
import ./tree { can_cut_first }

// The direction of a sheet's first cuts, and the way that its first piece fits between those.
pub data Start { direction: Direction, candidate: Candidate }

// The way to start the sheet with this piece that the style likes best, of those that obey the
// first-cut rule. It's none if the sheet can't give the piece.
pub inline fn best_start(job: Job, style: Style, piece: Size, sheet: Size) -> Start? {
  require piece < job.pieces.size and sheet < job.sheets.size
  claim (result is not none)
    == rules.can_give(job.sheets[sheet], job.pieces[piece], rules.may_change_direction(job))
  claim if result is some(Start { direction, candidate }) {
    candidate.fit.piece == piece
      and candidate.fit.suits(whole_space(job, sheet, direction), job)
      and can_cut_first(job, job.sheets[sheet], direction)
      and candidate.fit.can_open(job, job.sheets[sheet], direction)
  }

  // If a piece leaves no chosen cut to make, it runs right across, so the rule allows either way.
  start_for_choice(job, style, piece, sheet) else start_either_way(job, style, piece, sheet)
}

// Begins with the chosen cut, unless the style may swing the sheet and dislikes how the piece would
// lie. It's none if the job made no choice, or if the piece leaves no such cut to make.
fn start_for_choice(job: Job, style: Style, piece: Size, sheet: Size) -> Start? {
  proved require piece < job.pieces.size and sheet < job.sheets.size

  chosen = try job.first_cut
  unswung = try start_unswung(job, style, piece, sheet, chosen)
  if not (style.may_swing and unswung.candidate.is_last_resort) { return unswung }
  start_swung(job, style, piece, sheet, chosen) else unswung
}

fn start_unswung(job: Job, style: Style, piece: Size, sheet: Size, chosen: Direction) -> Start? {
  proved require piece < job.pieces.size and sheet < job.sheets.size

  if not may_cut_first(job, sheet, chosen) { return none }

  space = Space { ..whole_space(job, sheet, chosen), room: widest_first_strip(job, sheet, chosen) }
  candidate = try best_fit(job, style, piece, space, style.may_start_crosswise)
  Start { direction: chosen, candidate }
}

// The rule only allows this if the piece then runs right across the sheet.
fn start_swung(job: Job, style: Style, piece: Size, sheet: Size, chosen: Direction) -> Start? {
  proved require piece < job.pieces.size and sheet < job.sheets.size

  direction = chosen.other()
  if not may_cut_first(job, sheet, direction) { return none }

  space = whole_space(job, sheet, direction)
  candidate = try best_fit(job, style, piece, space, may_cross: false)
  is_across = candidate.fit.breadth == job.sheets[sheet].rect().span(chosen)
  if is_across and candidate.fit.length < space.room {
    Start { direction, candidate }
  } else {
    none
  }
}

fn start_either_way(job: Job, style: Style, piece: Size, sheet: Size) -> Start? {
  proved require piece < job.pieces.size and sheet < job.sheets.size

  var best: Start? = none
  for direction in Direction.all {
    if not may_cut_first(job, sheet, direction) { continue }

    // A crosswise fit would only be the other direction's, with a level wasted.
    space = whole_space(job, sheet, direction)
    candidate = best_fit(job, style, piece, space, may_cross: false) else continue
    if candidate.beats(best?.candidate) { best = from_first_cut(job, sheet, space, candidate) }
  }

  best
}

// It takes a change of direction to trim the bands that run across the first cuts.
fn may_cut_first(job: Job, sheet: Size, direction: Direction) -> Bool {
  job.may_change_direction() or not job.sheets[sheet].trim.runs(direction.other())
}

// A strip that's the whole clean area would use up a change of direction without a cut. So if the
// piece spans that area, the first cuts run the way of the one that frees it.
fn from_first_cut(job: Job, sheet: Size, space: Space, candidate: Candidate) -> Start {
  Fit { length, breadth, .. } = candidate.fit
  if length < space.room or not may_cut_first(job, sheet, space.direction.other()) {
    return Start { direction: space.direction, candidate }
  }

  fit = Fit { ..candidate.fit, length: breadth, breadth: length }
  Start { direction: space.direction.other(), candidate: Candidate { ..candidate, fit } }
}
