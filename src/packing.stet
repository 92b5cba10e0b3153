// Drafts for some sheets, and the greedy rule that adds pieces to them.
import ./draft { Draft, Fit, Space, whole_space }
import ./geometry { Direction }
import ./job { Job }

// Some of one piece, by its index in the job.
pub data Batch { piece: Size, count: Size }

pub data Packing {
  drafts: List<Draft> = [],
  waiting: List<Batch>,  // The pieces that aren't placed.
  spare: List<Size>,     // How many of each sheet haven't been started.
}

// A space, and the index of the draft that it's in.
data Opening { draft: Size, space: Space }

// `loss` is how much less the leftovers are worth once the piece is in.
data Choice { fit: Fit, loss: F64 }

// What scrap is worth, as a share of what a useful remnant with its area would be.
const scrap_share = 1.0 / 16.0

// Squaring the area makes one large remnant worth more than any small ones that add up to it.
pub fn worth(job: Job, width: Int, height: Int) -> F64 {
  if width <= 0 or height <= 0 { return 0.0 }
  area = F64(width) * F64(height)
  area * area * if job.useful_size.is_met_by(width, height) { 1.0 } else { scrap_share }
}

// Nothing is placed yet. Pieces that no sheet could yield are left out.
pub fn Packing.new(job: Job) -> Packing {
  var waiting = List<Batch>()
  for piece, order in job.pieces {
    if order.quantity > 0 and can_ever_place(job, piece) {
      waiting.push(Batch { piece, count: order.quantity })
    }
  }

  Packing { waiting, spare: job.sheets.map(sheet => sheet.quantity) }
}

// Whether the piece could be cut from a fresh sheet of any of the job's sizes.
pub fn can_ever_place(job: Job, piece: Size) -> Bool {
  for sheet in 0..job.sheets.size {
    if first_direction(job, piece, sheet) is not none { return true }
  }

  false
}

// Places all of the waiting pieces that it can, largest first, each where it does the least harm.
// It starts a sheet only for a piece that fits nowhere else.
pub fn Packing.fill(edit self, job: Job) {
  var batches = replace(edit @waiting, [])
  batches.sort_by(batch => -job.pieces[batch.piece].area())

  // A space that's narrower than every piece needn't be looked at.
  narrowest = batches.map(batch => job.pieces[batch.piece].short_side()).min() else return
  var openings = List<Opening>()
  for index, draft in @drafts { add_openings(edit openings, index, draft, 0, narrowest) }

  for Batch { piece, count } in batches {
    for placed in 0..count {
      (at, fit) = (best_opening(job, piece, openings)
          else @start_sheet(job, piece, edit openings)) else {
        @waiting.push(Batch { piece, count: count - placed })
        break
      }

      opening = openings.swap_remove(at)
      edit draft = @drafts[opening.draft]
      first_new = draft.node_count()
      draft.place(opening.space.node, fit, job.blade_width)
      add_opening(edit openings, opening.draft, draft.space(opening.space.node), narrowest)
      add_openings(edit openings, opening.draft, draft, first_new, narrowest)
    }
  }
}

fn add_openings(
  edit openings: List<Opening>,
  index: Size,
  draft: Draft,
  from: Size,
  narrowest: Int,
) {
  for node in from..draft.node_count() {
    add_opening(edit openings, index, draft.space(node), narrowest)
  }
}

fn add_opening(edit openings: List<Opening>, draft: Size, found: Space?, narrowest: Int) {
  if found is some(space) and min(space.room, space.breadth) >= narrowest {
    openings.push(Opening { draft, space })
  }
}

// Starts the largest spare sheet that the piece fits, and returns its opening.
fn Packing.start_sheet(
  edit self,
  job: Job,
  piece: Size,
  edit openings: List<Opening>,
) -> (Size, Fit)? {
  var best: (Size, Direction, Fit)? = none, best_area = 0
  for sheet, count in @spare {
    area = job.sheets[sheet].area()
    if count > 0
        and area > best_area
        and first_direction(job, piece, sheet) is some((direction, fit)) {
      best = (sheet, direction, fit)
      best_area = area
    }
  }

  (sheet, direction, fit) = try best
  @spare[sheet] -= 1
  openings.push(Opening { draft: @drafts.size, space: whole_space(job, sheet, direction) })
  @drafts.push(Draft.new(job, sheet, direction))
  (openings.size - 1, fit)
}

// The best way to start a sheet with this piece.
fn first_direction(job: Job, piece: Size, sheet: Size) -> (Direction, Fit)? {
  var best: (Direction, Fit)? = none, least_loss = F64.infinity()
  for direction in Direction.all {
    // A crosswise fit would only be the other direction's, with a level wasted.
    choice =
      best_fit(job, piece, whole_space(job, sheet, direction), may_cross: false) else continue
    if choice.loss < least_loss {
      best = (direction, choice.fit)
      least_loss = choice.loss
    }
  }

  best
}

fn best_opening(job: Job, piece: Size, openings: [Opening]) -> (Size, Fit)? {
  var best: (Size, Fit)? = none, least_loss = F64.infinity()
  for at, opening in openings {
    choice = best_fit(job, piece, opening.space, may_cross: true) else continue
    if choice.loss < least_loss {
      best = (at, choice.fit)
      least_loss = choice.loss
    }
  }

  best
}

fn best_fit(job: Job, piece: Size, space: Space, may_cross: Bool) -> Choice? {
  order = job.pieces[piece]
  var best: Choice? = none
  for is_turned in [false, true] {
    if is_turned and not order.may_turn { break }
    is_width_divided = (space.direction == :vertical) != is_turned
    (length, breadth) = if is_width_divided {
      (order.width, order.height)
    } else {
      (order.height, order.width)
    }

    if length > space.room or breadth > space.breadth { continue }

    for is_crosswise in [false, true] {
      if is_crosswise and not (may_cross and length < space.room and breadth < space.breadth) {
        break
      }

      fit = Fit { piece, length, breadth, is_crosswise }
      if job.max_direction_changes is some(limit) and space.level + fit.levels(space) > limit {
        break
      }

      loss = loss_of(job, space, fit)
      if loss < (best?.loss else F64.infinity()) { best = Choice { fit, loss } }
    }
  }

  best
}

fn loss_of(job: Job, space: Space, fit: Fit) -> F64 {
  beyond = space.room - fit.length - job.blade_width
  beside = space.breadth - fit.breadth - job.blade_width
  left = if fit.is_crosswise {
    worth(job, beyond, fit.breadth) + worth(job, space.room, beside)
  } else {
    worth(job, beyond, space.breadth) + worth(job, fit.length, beside)
  }

  worth(job, space.room, space.breadth) - left
}
