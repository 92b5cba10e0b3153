// The answer to a job, and the count of what it makes and uses.
import ./draft { Draft }
import ./job { Job, Piece }
import ./layout { Layout }
import ./packing {
  Packing, count_of_piece, is_out_of_stock, is_oversized, parts_placed, sheets_started,
}
import ./proofs/first_cut { layout_begins_as_chosen }
import ./proofs/inside { parts_are_clean }
import ./proofs/reach { parts_are_not_inside_less }
import ./rules
import ./stock { can_ever_place }
import ./tree { lay_out }
import ./trimming { with_trimming }

pub type Reason =
  | too_large               // It fits no sheet's clean area, in any way that it may lie.
  | needs_direction_change  // It fits one, but can't be freed without a change of direction.
  | out_of_stock            // No room was found for it on the sheets that there are.

pub data Unplaced {
  piece: Size,  // Its index in the job's pieces.
  quantity: Size,
  reason: Reason,
}

pub data Plan {
  layouts: List<Layout>,     // One for each sheet to be cut, fullest first.
  unplaced: List<Unplaced>,  // In the order of the job's pieces.
}

// Lays out the packing's drafts, fullest first, and lists the pieces that they leave out.
pub fn of_packing(job: Job, packing: Packing) -> Plan {
  proved require packing.is_settled(job)
  claim every layout in result.layouts { is_worth_cutting(layout, job) }
  claim rules.is_fullest_first(result.layouts, job)
  claim rules.accounts_for_every_piece(result, job) and rules.stays_within_stock(result, job)
  claim rules.explains_each_entry(result.unplaced, job) and rules.withholds_nothing(result, job)
  claim rules.starts_no_oversized_sheet(result, job)
  claim never panics
  claim terminates

  drafts = packing.fullest_first(job)
  var layouts = List<Layout>()
  for done, draft in drafts {
    invariant every layout in layouts { is_worth_cutting(layout, job) }
    invariant every layout in layouts { needs_its_sheet(layout, packing.spare, job) }
    invariant layouts.size == done
    invariant every i in 0..done {
      layouts[i].sheet == drafts[i].sheet and rules.area_of_parts(layouts[i]) == drafts[i].part_area
    }

    invariant every piece: Size {
      rules.made(layouts, piece) == parts_placed(drafts[..done], piece)
    }

    invariant every sheet: Size {
      layouts.count(layout => layout.sheet == sheet) == sheets_started(drafts[..done], sheet)
    }

    prove not is_oversized(draft, packing.spare, job)
    layouts.push(layout_of(draft, job))
  }

  prove every piece: Size {
    rules.made(layouts, piece) == parts_placed(packing.drafts, piece)
  }

  prove every sheet: Size {
    layouts.count(layout => layout.sheet == sheet) == sheets_started(packing.drafts, sheet)
  }

  prove every piece in 0..job.pieces.size {
    count_of_piece(packing.waiting, piece) == 0 or is_out_of_stock(piece, packing.spare, job)
  }

  account_for(job, layouts)
}

pub spec fn is_worth_cutting(layout: Layout, job: Job) -> Bool {
  rules.is_sound(layout, job)
    and rules.keeps_off_the_bands(layout, job)
    and rules.begins_as_chosen(layout, job)
    and layout.parts.size > 0
    and rules.is_widest_first(layout.tree)
}

spec fn needs_its_sheet(layout: Layout, spare: [Size], job: Job) -> Bool {
  job.sheets.get(layout.sheet) is some(started) and every i, sheet in job.sheets {
    (spare.get(i) else 0) == 0 or not rules.would_do(sheet, layout, started, job)
  }
}

pub fn layout_of(draft: Draft, job: Job) -> Layout {
  proved require draft.is_fit_to_cut(job)
  claim is_worth_cutting(result, job) and result.sheet == draft.sheet
  claim rules.area_of_parts(result) == draft.part_area by {
    same_parts_same_area(result, draft, job)
  }

  claim every piece: Int {
    result.parts.count(part => part.piece == piece) == draft.parts_for(piece)
  }

  claim every sheet in job.sheets {
    if rules.are_inside(result.parts, job.sheets[draft.sheet], sheet) {
      draft.extent(job).fits(sheet)
    }
  }

  claim never panics
  claim terminates

  tree = draft.tree(proof_only(job))
  spec clean_tree = tree
  layout = lay_out(job, draft.sheet, with_trimming(tree, job, job.sheets[draft.sheet]))
  proof parts_are_clean(layout, clean_tree, job)
  proof layout_begins_as_chosen(layout, clean_tree, job)
  proof parts_are_not_inside_less(
    layout,
    clean_tree,
    job,
    draft.extent(job).width,
    draft.extent(job).height,
  )
  layout
}

proof fn same_parts_same_area(layout: Layout, draft: Draft, job: Job) {
  require draft.is_in_use(job)
    and every part in layout.parts { rules.is_as_ordered(part, job.pieces) }
  require every piece: Int {
    layout.parts.count(part => part.piece == piece) == draft.parts_for(piece)
  }

  claim rules.area_of_parts(layout) == draft.part_area

  spec pieces = layout.parts.map(part => part.piece)
  draft.area_is_that_of(pieces, job)
}

// Lists what the layouts leave out. It's proved that they don't make too many of a piece or use too
// many of a sheet. A build that skips the proofs panics here if they do.
fn account_for(job: Job, take layouts: List<Layout>) -> Plan {
  proved require every layout in layouts { names_real_things(layout, job) }
  proved require every i, piece in job.pieces { rules.made(layouts, i) <= piece.quantity }
  proved require every i, sheet in job.sheets {
    layouts.count(layout => layout.sheet == i) <= sheet.quantity
  }

  claim result.layouts == old layouts
  claim rules.accounts_for_every_piece(result, job) and rules.stays_within_stock(result, job)
  claim rules.explains_each_entry(result.unplaced, job)
  claim every entry in result.unplaced {
    rules.made(result.layouts, entry.piece) < job.pieces[entry.piece].quantity
  }

  claim never panics

  for sheet, used in sheets_used(job, layouts) {
    if used > job.sheets[sheet].quantity { panic("a sheet is used too many times") }
  }

  var unplaced = List<Unplaced>()
  made = parts_made(job, layouts)
  for piece, order in job.pieces {
    invariant every i in 0..job.pieces.size {
      rules.left_out(unplaced, i) == if i < piece { job.pieces[i].quantity - made[i] } else { 0 }
    }

    quantity = Size.of(order.quantity - made[piece]) else panic("a piece is made too many times")
    if quantity > 0 {
      unplaced.push(Unplaced { piece, quantity, reason: reason(job, piece) })
    }
  }

  Plan { layouts, unplaced }
}

spec fn names_real_things(layout: Layout, job: Job) -> Bool {
  layout.sheet < job.sheets.size and every part in layout.parts { part.piece < job.pieces.size }
}

fn sheets_used(job: Job, layouts: [Layout]) -> List<Int> {
  proved require every layout in layouts { names_real_things(layout, job) }
  claim result.size == job.sheets.size
  claim every i in 0..result.size { result[i] == layouts.count(layout => layout.sheet == i) }
  claim never panics

  var used = List.filled(job.sheets.size, 0)
  for layout in layouts { used[layout.sheet] += 1 }
  used
}

fn parts_made(job: Job, layouts: [Layout]) -> List<Int> {
  proved require every layout in layouts { names_real_things(layout, job) }
  proved require every i, piece in job.pieces { rules.made(layouts, i) <= piece.quantity }
  claim result.size == job.pieces.size
  claim every i in 0..result.size { result[i] == rules.made(layouts, i) }
  claim never panics

  var made = List.filled(job.pieces.size, 0)
  for done, layout in layouts {
    for at, part in layout.parts {
      invariant every i in 0..made.size {
        made[i]
          == rules.made(layouts[..done], i) + layout.parts[..at].count(each => each.piece == i)
      }

      prove made[part.piece]
        <= rules.made(layouts[..done + 1], part.piece)
        <= rules.made(layouts, part.piece)
      made[part.piece] += 1
    }
  }

  made
}

fn reason(job: Job, piece: Size) -> Reason {
  require piece < job.pieces.size
  claim rules.is_true_reason(result, job.pieces[piece], job)

  if can_ever_place(job, piece) { return :out_of_stock }
  if job.may_change_direction() { return :too_large }  // One change frees any that fits.
  Piece { width, height, may_turn, .. } = job.pieces[piece]
  fits = job.sheets.any(sheet => {
    sheet.holds(width, height) or (may_turn and sheet.holds(height, width))
  })

  if fits { :needs_direction_change } else { :too_large }
}
