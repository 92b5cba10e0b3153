// The stock, the jobs and the views of a plan that several files of tests share.
import sheetcut { Direction, Job, Layout, Piece, Plan, Sheet }

pub const ample = 1_000_000
pub const board = Sheet { width: 2440, height: 1220 }
pub const small_sheet = Sheet { width: 1000, height: 600 }

pub fn boards(quantity: Size) -> Sheet { Sheet { ..board, quantity } }

// A job for a beam saw, which has a blade of 3 and allows one change of direction.
pub fn saw_job(take pieces: List<Piece>, take sheets: List<Sheet>, first_cut: Direction?) -> Job {
  Job { pieces, sheets, blade_width: 3, max_direction_changes: 1, first_cut }
}

// The whole sequence, by direction and offset, such as "h200 v300".
pub fn sequence_of(layout: Layout) -> Text {
  layout.cuts.map(cut => "{cut.direction.name[..1]}{cut.offset}").join(" ")
}

// The top left corner of each part, in order.
pub fn corners(layout: Layout) -> List<(Int, Int)> {
  layout.parts.map(part => (Int(part.rect.x), Int(part.rect.y))).sorted()
}

// The width and height of each remnant, largest first.
pub fn remnant_sizes(layout: Layout) -> List<(Int, Int)> {
  layout.remnants.map(remnant => (Int(remnant.rect.width), Int(remnant.rect.height)))
}

pub fn area_placed(result: Plan) -> Int { result.layouts.sum(layout => layout.part_area()) }

pub fn parts_placed(result: Plan) -> Int { result.layouts.sum(layout => layout.parts.size) }

// The same job with this many times as many of each piece, and of each sheet.
pub fn scaled_up(take job: Job, pieces: Size, sheets: Size) -> Job {
  for edit piece in job.pieces { piece.quantity *= pieces }
  for edit sheet in job.sheets { sheet.quantity *= sheets }
  job
}
