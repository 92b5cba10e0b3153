// Plain rows and columns of one piece. On short stock those can place more than a greedy pass,
// which may spend each sheet on a larger piece.
import ./draft { Draft }
import ./fitting { best_fit }
import ./geometry { Length }
import ./job { Job, Piece, Sheet }
import ./start { Start, best_start }
import ./stock { can_give_size }
import ./style { Style }

// Drafts for the grid that places the most, or none if no grid places more than this area.
pub fn best_grid(job: Job, area_to_beat: i128) -> List<Draft> {
  claim every draft in result { draft.is_fit_to_cut(job) }
  claim never panics
  claim terminates

  var best: Size? = none, best_area = area_to_beat
  for index, piece in job.pieces {
    // This saves a look at the stock.
    if i128(piece.area()) * piece.quantity <= best_area { continue }
    area = i128(piece.area()) * count_in_stock(job, piece)
    if area > best_area { (best, best_area) = (index, area) }
  }

  piece = best else return []
  var drafts = List<Draft>(), left = job.pieces[piece].quantity
  for sheet, stock in job.sheets {
    for _ in 0..stock.quantity {
      if left == 0 { return drafts }
      (draft, count) = in_rows(job, piece, sheet, most: left) else break
      drafts.push(draft)
      left -= count
    }
  }

  drafts
}

// How many of the piece's quantity all of the stock gives.
fn count_in_stock(job: Job, piece: Piece) -> Size {
  var left: i128 = piece.quantity
  for sheet in job.sheets {
    (count, _) = count_on(job, piece, sheet)
    left -= min(left, i128(count) * sheet.quantity)
  }

  Size(piece.quantity - left)
}

// How many the sheet gives if they all lie the better way, and whether that's turned.
fn count_on(job: Job, piece: Piece, sheet: Sheet) -> (Int, Bool) {
  unturned = count_of_size(job, sheet, piece.width, piece.height)
  turned = if piece.may_turn { count_of_size(job, sheet, piece.height, piece.width) } else { 0 }
  (max(unturned, turned), turned > unturned)
}

fn count_of_size(job: Job, sheet: Sheet, width: Length, height: Length) -> Int {
  if not can_give_size(job, sheet, width, height) { return 0 }
  columns = (sheet.clean_span(:vertical) + job.blade_width) / (width + job.blade_width)
  rows = (sheet.clean_span(:horizontal) + job.blade_width) / (height + job.blade_width)
  columns * rows
}

// Fills one row after another, and returns how many parts that made. A piece only lies the worse
// way in what the grid leaves.
fn in_rows(job: Job, piece: Size, sheet: Size, most: Size) -> (Draft, Size)? {
  proved require piece < job.pieces.size and sheet < job.sheets.size and most >= 1
  claim if result is some((draft, count)) { draft.is_fit_to_cut(job) and count <= most }
  claim never panics
  claim terminates

  order = job.pieces[piece]
  (_, is_turned) = count_on(job, order, job.sheets[sheet])
  is_wide = (order.width > order.height) != is_turned
  style = Style { lie: if is_wide { :wide } else { :tall }, may_cross: false, may_swing: true }
  Start { direction, candidate } = try best_start(job, style, piece, sheet)
  var draft = Draft.new(job, sheet, direction), row = 1
  draft.place(0, candidate.fit, job)
  for count in 1..most {
    if add_part(edit draft, row, job, style, piece) { continue }
    row = draft.node_count()
    if not add_part(edit draft, 0, job, style, piece) { return (draft, count) }
  }

  (draft, most)
}

// Returns whether the node had room for the piece.
fn add_part(edit draft: Draft, node: Size, job: Job, style: Style, piece: Size) -> Bool {
  proved require draft.is_fit_to_cut(job) and node < draft.node_count() and piece < job.pieces.size
  claim draft.is_fit_to_cut(job) and draft.node_count() >= old draft.node_count() + Int(result)
  claim never panics

  space = draft.space(node) else return false
  candidate = best_fit(job, style, piece, space) else return false
  draft.place(node, candidate.fit, job)
  true
}
