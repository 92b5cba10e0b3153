// Drafts for some sheets, and the greedy rule that adds pieces to them.
import ./draft { Draft, Fit, Space, whole_space }
import ./geometry { Direction }
import ./job { Job }

// Some of one piece, by its index in the job.
pub data Batch { piece: Size, count: Size }

pub data Packing {
  drafts: List<Draft> = [],
  waiting: List<Batch>,  // The pieces that aren't placed.
  spare: List<Size>,     // How many of each sheet haven't been started.
}

// A space, and the index of the draft that it's in.
data Opening { draft: Size, space: Space }

type Openings {
  list: List<Opening> = [],
  narrowest: Int,       // No piece is narrower than this, so a space that is can be left out.
  ruled_out: Size = 0,  // This many at the front are known not to fit the current piece.
}

// In a large job, comparing every opening that a piece fits would take long and gain little.
const most_compared = 200

// `loss` is how much less the leftovers are worth once the piece is in.
data Choice { fit: Fit, loss: F64 }

// What scrap is worth, as a share of what a useful remnant with its area would be.
const scrap_share = 1.0 / 16.0

// Squaring the area makes one large remnant worth more than any small ones that add up to it.
pub fn worth(job: Job, width: Int, height: Int) -> F64 {
  if width <= 0 or height <= 0 { return 0.0 }
  area = F64(width) * F64(height)
  area * area * if job.useful_size.is_met_by(width, height) { 1.0 } else { scrap_share }
}

// Nothing is placed yet. Pieces that no sheet could yield are left out.
pub fn Packing.new(job: Job) -> Packing {
  var waiting = List<Batch>()
  for piece, order in job.pieces {
    if order.quantity > 0 and can_ever_place(job, piece) {
      waiting.push(Batch { piece, count: order.quantity })
    }
  }

  Packing { waiting, spare: job.sheets.map(sheet => sheet.quantity) }
}

// Whether the piece could be cut from a fresh sheet of any of the job's sizes.
pub fn can_ever_place(job: Job, piece: Size) -> Bool {
  for sheet in 0..job.sheets.size {
    if first_direction(job, piece, sheet) is not none { return true }
  }

  false
}

// Places all of the waiting pieces that it can, largest first, each where it does the least harm.
// It starts a sheet only for a piece that fits nowhere else.
pub fn Packing.fill(edit self, job: Job) {
  var batches = replace(edit @waiting, [])
  batches.sort_by(batch => -job.pieces[batch.piece].area())

  narrowest = batches.map(batch => job.pieces[batch.piece].short_side()).min() else return
  var openings = Openings { narrowest }
  for index, draft in @drafts { openings.add_from(index, draft, 0) }

  for Batch { piece, count } in batches {
    openings.ruled_out = 0
    for placed in 0..count {
      found = openings.take_best(job, piece) else @start_sheet(job, piece)
      (Opening { draft: index, space }, fit) = found else {
        @waiting.push(Batch { piece, count: count - placed })
        break
      }

      edit draft = @drafts[index]
      first_new = draft.node_count()
      draft.place(space.node, fit, job.blade_width)
      openings.add(index, draft.space(space.node))
      openings.add_from(index, draft, first_new)
    }
  }
}

fn Openings.add(edit self, draft: Size, found: Space?) {
  if found is some(space) and min(space.room, space.breadth) >= @narrowest {
    @list.push(Opening { draft, space })
  }
}

fn Openings.add_from(edit self, index: Size, draft: Draft, first_node: Size) {
  for node in first_node..draft.node_count() { @add(index, draft.space(node)) }
}

fn Openings.take_best(edit self, job: Job, piece: Size) -> (Opening, Fit)? {
  short_side = job.pieces[piece].short_side()
  long_side = job.pieces[piece].long_side()
  var best: (Size, Fit)? = none, least_loss = F64.infinity(), first_fit = @list.size
  for at in reverse @ruled_out..@list.size {
    space = @list[at].space
    might_fit =
      (min(space.room, space.breadth) >= short_side) & (max(space.room, space.breadth) >= long_side)
    if not might_fit { continue }
    choice = best_fit(job, piece, space, may_cross: true) else continue

    // Gather those that fit at the back.
    first_fit -= 1
    @list.swap(at, first_fit)
    if choice.loss < least_loss {
      best = (first_fit, choice.fit)
      least_loss = choice.loss
    }

    if @list.size - first_fit == most_compared { break }
  }

  if @list.size - first_fit < most_compared { @ruled_out = first_fit }

  (at, fit) = try best
  (@list.swap_remove(at), fit)
}

// Starts the largest spare sheet that the piece fits.
fn Packing.start_sheet(edit self, job: Job, piece: Size) -> (Opening, Fit)? {
  var best: (Size, Direction, Fit)? = none, best_area = 0
  for sheet, count in @spare {
    area = job.sheets[sheet].area()
    if count > 0
        and area > best_area
        and first_direction(job, piece, sheet) is some((direction, fit)) {
      best = (sheet, direction, fit)
      best_area = area
    }
  }

  (sheet, direction, fit) = try best
  @spare[sheet] -= 1
  @drafts.push(Draft.new(job, sheet, direction))
  (Opening { draft: @drafts.size - 1, space: whole_space(job, sheet, direction) }, fit)
}

// The best way to start a sheet with this piece.
fn first_direction(job: Job, piece: Size, sheet: Size) -> (Direction, Fit)? {
  var best: (Direction, Fit)? = none, least_loss = F64.infinity()
  for direction in Direction.all {
    // A crosswise fit would only be the other direction's, with a level wasted.
    choice =
      best_fit(job, piece, whole_space(job, sheet, direction), may_cross: false) else continue
    if choice.loss < least_loss {
      best = (direction, choice.fit)
      least_loss = choice.loss
    }
  }

  best
}

fn best_fit(job: Job, piece: Size, space: Space, may_cross: Bool) -> Choice? {
  order = job.pieces[piece]
  var best: Choice? = none
  for is_turned in [false, true] {
    if is_turned and not order.may_turn { break }
    is_width_divided = (space.direction == :vertical) != is_turned
    (length, breadth) = if is_width_divided {
      (order.width, order.height)
    } else {
      (order.height, order.width)
    }

    if length > space.room or breadth > space.breadth { continue }

    for is_crosswise in [false, true] {
      if is_crosswise and not (may_cross and length < space.room and breadth < space.breadth) {
        break
      }

      fit = Fit { piece, length, breadth, is_crosswise }
      if job.max_direction_changes is some(limit) and space.level + fit.levels(space) > limit {
        break
      }

      loss = loss_of(job, space, fit)
      if loss < (best?.loss else F64.infinity()) { best = Choice { fit, loss } }
    }
  }

  best
}

fn loss_of(job: Job, space: Space, fit: Fit) -> F64 {
  beyond = space.room - fit.length - job.blade_width
  beside = space.breadth - fit.breadth - job.blade_width
  left = if fit.is_crosswise {
    worth(job, beyond, fit.breadth) + worth(job, space.room, beside)
  } else {
    worth(job, beyond, space.breadth) + worth(job, fit.length, beside)
  }

  worth(job, space.room, space.breadth) - left
}
