// Which way to put a piece in a space, judged by the leftovers that it would leave.
import ./draft { Fit, Space }
import ./job { Job }
import ./style { Style }

// A fit, and what it's judged by.
pub data Candidate {
  fit: Fit,
  is_last_resort: Bool,  // The style would rather have any other.
  loss: F64,             // How much less the leftovers are worth once the piece is in.
}

pub fn Candidate.beats(self, rival: Candidate?) -> Bool {
  other = rival else return true
  if @is_last_resort == other.is_last_resort { @loss < other.loss } else { other.is_last_resort }
}

// What scrap is worth, as a share of what a useful remnant with its area would be.
const scrap_share = 1.0 / 16.0

// Squaring the area makes one large remnant worth more than any small ones that add up to it.
pub fn worth(job: Job, width: Int, height: Int) -> F64 {
  if width <= 0 or height <= 0 { return 0.0 }
  area = F64(width) * F64(height)
  area * area * if job.useful_size.is_met_by(width, height) { 1.0 } else { scrap_share }
}

// The way to put the piece in the space that the style likes best, or none if there's no way.
pub fn best_fit(
  job: Job,
  style: Style,
  piece: Size,
  space: Space,
  may_cross: Bool = true,
) -> Candidate? {
  require piece < job.pieces.size
  claim if result is some(candidate) {
    candidate.fit.piece == piece and candidate.fit.suits(space, job)
  }

  order = job.pieces[piece]
  var best: Candidate? = none
  for is_turned in [false, true] {
    if is_turned and not order.may_turn { break }
    is_width_divided = (space.direction == :vertical) != is_turned
    length = if is_width_divided { order.width } else { order.height }
    breadth = if is_width_divided { order.height } else { order.width }
    if length > space.room or breadth > space.breadth { continue }

    // If the piece spans the space, the crosswise fit is the same cut, with levels wasted.
    can_cross = may_cross and style.may_cross and length < space.room and breadth < space.breadth
    for is_crosswise in [false, true] {
      fit = Fit { piece, length, breadth, is_crosswise }
      if (is_crosswise and not can_cross) or not is_within_limit(job, space, fit) { continue }
      is_last_resort = style.dislikes(order, is_turned) or style.overlooks(space, fit)
      candidate = Candidate { fit, is_last_resort, loss: loss(job, space, fit) }
      if candidate.beats(best) { best = candidate }
    }
  }

  best
}

fn is_within_limit(job: Job, space: Space, fit: Fit) -> Bool {
  limit = job.max_direction_changes else return true
  space.level + fit.levels(space) <= limit
}

fn loss(job: Job, space: Space, fit: Fit) -> F64 {
  beyond = space.room - fit.length - job.blade_width
  beside = space.breadth - fit.breadth - job.blade_width
  left = if fit.is_crosswise {
    worth(job, beyond, fit.breadth) + worth(job, space.room, beside)
  } else {
    worth(job, beyond, space.breadth) + worth(job, fit.length, beside)
  }

  worth(job, space.room, space.breadth) - left
}
