// The answer to a job, and the count of what it makes and uses.
import ./choice { can_ever_place }
import ./job { Job, Piece }
import ./layout { Layout }
import ./rules

pub type Reason =
  | too_large               // It's larger than every sheet, in each way that it may lie.
  | needs_direction_change  // It fits a sheet, but only if the job allows a change of direction.
  | out_of_stock            // No room was found for it on the sheets that there are.

pub data Unplaced {
  piece: Size,  // Its index in the job's pieces.
  quantity: Size,
  reason: Reason,
}

pub data Plan {
  layouts: List<Layout>,     // One for each sheet to be cut, fullest first.
  unplaced: List<Unplaced>,  // In the order of the job's pieces.
}

// Lists what the layouts leave out. It panics if they make too many of a piece or use too many of a
// sheet, which only a bug in the search could cause.
pub fn account_for(job: Job, take layouts: List<Layout>) -> Plan {
  claim result.layouts == old layouts
  claim rules.accounts_for_every_piece(result, job) and rules.stays_within_stock(result, job)
  claim rules.explains_each_entry(result.unplaced, job)

  for sheet, used in sheets_used(job, layouts) {
    if used > job.sheets[sheet].quantity { panic("a sheet is used too many times") }
  }

  var unplaced = List<Unplaced>()
  made = parts_made(job, layouts)
  for piece, order in job.pieces {
    invariant every i in 0..job.pieces.size {
      rules.left_out(unplaced, i) == if i < piece { job.pieces[i].quantity - made[i] } else { 0 }
    }

    invariant rules.explains_each_entry(unplaced, job)
    invariant every entry in unplaced { entry.piece < piece }

    quantity = Size.of(order.quantity - made[piece]) else panic("a piece is made too many times")
    if quantity > 0 {
      unplaced.push(Unplaced { piece, quantity, reason: reason(job, piece) })
    }
  }

  Plan { layouts, unplaced }
}

fn sheets_used(job: Job, layouts: [Layout]) -> List<Int> {
  claim result.size == job.sheets.size
  claim every i in 0..result.size { result[i] == layouts.count(layout => layout.sheet == i) }

  var used = List.filled(job.sheets.size, 0)
  for layout in layouts { used[layout.sheet] += 1 }
  used
}

fn parts_made(job: Job, layouts: [Layout]) -> List<Int> {
  claim result.size == job.pieces.size
  claim every i in 0..result.size { result[i] == rules.made(layouts, i) }

  var made = List.filled(job.pieces.size, 0)
  for done, layout in layouts {
    for at, part in layout.parts {
      invariant every i in 0..made.size {
        made[i]
          == rules.made(layouts[..done], i) + layout.parts[..at].count(each => each.piece == i)
      }

      made[part.piece] += 1
    }
  }

  made
}

fn reason(job: Job, piece: Size) -> Reason {
  require piece < job.pieces.size
  claim rules.is_true_reason(result, job.pieces[piece], job)

  if can_ever_place(job, piece) { return :out_of_stock }
  Piece { width, height, may_turn, .. } = job.pieces[piece]
  fits = job.sheets.any(sheet => {
    (width <= sheet.width and height <= sheet.height)
      or (may_turn and height <= sheet.width and width <= sheet.height)
  })

  if fits { :needs_direction_change } else { :too_large }
}
