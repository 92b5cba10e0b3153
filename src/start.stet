// How to start a fresh sheet: which way its first cuts run, and how its first piece lies.
import ./draft { Fit, Space, whole_space, widest_first_strip }
import ./fitting { Candidate, best_fit }
import ./geometry { Direction }
import ./job { Job }
import ./rules
import ./style { Style }
import ./tree { can_cut_first }

// The best way to start a sheet with this piece, and the direction of that sheet's first cuts.
// That's the one that the job chose, unless the piece has to run right across it. A style that may
// swing the sheet also does so if that's how it likes the piece to lie.
pub inline fn best_start(
  job: Job,
  style: Style,
  piece: Size,
  sheet: Size,
) -> (Direction, Candidate)? {
  require piece < job.pieces.size and sheet < job.sheets.size
  claim (result is not none)
    == rules.can_give(job.sheets[sheet], job.pieces[piece], rules.may_change_direction(job))
  claim if result is some((direction, candidate)) {
    candidate.fit.piece == piece
      and candidate.fit.suits(whole_space(job, sheet, direction), job)
      and can_cut_first(job, job.sheets[sheet], direction)
      and candidate.fit.can_open(job, job.sheets[sheet], direction)
  }

  if job.first_cut is some(chosen)
      and start_with_cut(job, style, piece, sheet, chosen) is some(candidate) {
    if style.may_swing
        and candidate.is_last_resort
        and start_across(job, style, piece, sheet, chosen) is some(across) {
      return (chosen.other(), across)
    }

    return (chosen, candidate)
  }

  var best: (Direction, Candidate)? = none
  for direction in Direction.all {
    if not may_cut_first(job, sheet, direction) { continue }

    // A crosswise fit would only be the other direction's, with a level wasted.
    space = whole_space(job, sheet, direction)
    candidate = best_fit(job, style, piece, space, may_cross: false) else continue
    if candidate.beats(best?.1) { best = from_first_cut(job, sheet, space, candidate) }
  }

  best
}

// The best way to start the sheet that makes a cut in this direction first.
fn start_with_cut(
  job: Job,
  style: Style,
  piece: Size,
  sheet: Size,
  direction: Direction,
) -> Candidate? {
  if not may_cut_first(job, sheet, direction) { return none }

  space = Space {
    ..whole_space(job, sheet, direction),
    room: widest_first_strip(job, sheet, direction),
  }

  best_fit(job, style, piece, space, style.may_start_crosswise)
}

// The best way to start the sheet with the other cut, if the piece then leaves none to make this
// way.
fn start_across(
  job: Job,
  style: Style,
  piece: Size,
  sheet: Size,
  direction: Direction,
) -> Candidate? {
  if not may_cut_first(job, sheet, direction.other()) { return none }

  space = whole_space(job, sheet, direction.other())
  candidate = try best_fit(job, style, piece, space, may_cross: false)
  is_across = candidate.fit.breadth == job.sheets[sheet].rect().span(direction)
  if is_across and candidate.fit.length < space.room { candidate } else { none }
}

// It takes a change of direction to trim the bands that run across the first cuts.
fn may_cut_first(job: Job, sheet: Size, direction: Direction) -> Bool {
  job.may_change_direction() or not job.sheets[sheet].trim.runs(direction.other())
}

// A strip that's the whole clean area would use up a change of direction without a cut. So if the
// piece spans that area, the first cuts run the way of the one that frees it.
fn from_first_cut(
  job: Job,
  sheet: Size,
  space: Space,
  candidate: Candidate,
) -> (Direction, Candidate) {
  Fit { length, breadth, .. } = candidate.fit
  if length < space.room or not may_cut_first(job, sheet, space.direction.other()) {
    return (space.direction, candidate)
  }

  fit = Fit { ..candidate.fit, length: breadth, breadth: length }
  (space.direction.other(), Candidate { ..candidate, fit })
}
