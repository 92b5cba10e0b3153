import ./job { Piece, Sheet, Trim }
import ./tree { lay_out }

const small_job = Job {
  pieces: [Piece { width: 30, height: 20, quantity: 9 }],
  sheets: [Sheet { width: 100, height: 50 }],
  blade_width: 2,
}

// The room and breadth of each space.
fn Draft.space_sizes(self) -> List<(Int, Int)> {
  var sizes = List<(Int, Int)>()
  for node in 0..@node_count() {
    if @space(node) is some(space) { sizes.push((space.room, space.breadth)) }
  }

  sizes
}

fn with_one_part(is_crosswise: Bool) -> Draft {
  var draft = Draft.new(small_job, 0, :vertical)
  draft.place(0, Fit { piece: 0, length: 30, breadth: 20, is_crosswise }, small_job)
  draft
}

test "the first cut decides the shapes of the spaces beside a part" {
  expect with_one_part(false).space_sizes() == [(68, 50), (28, 30)]
  expect with_one_part(true).space_sizes() == [(28, 100), (68, 20)]
}

test "a draft's spaces become its layout's remnants" {
  draft = with_one_part(each(false, true))
  layout = lay_out(small_job, 0, draft.tree(proof_only(small_job)))
  expect layout.part_area() == draft.part_area
  expect layout.remnants.map(remnant => remnant.rect.area())
    == draft.space_sizes().map(((room, breadth)) => room * breadth)
}

test "removing a part gives back its room, and empty panels go with it" {
  var draft = with_one_part(false)
  draft.place(0, Fit { piece: 0, length: 30, breadth: 20, is_crosswise: true }, small_job)
  expect draft.remove(draft.node_count() - 1, small_job) == [0]
  expect draft == with_one_part(false)
  expect draft.remove(2, small_job) == [0] and draft.node_count() == 0 and draft.part_area == 0
}

test "later strips close the gap that a removed one leaves" {
  var draft = Draft.new(small_job, 0, :vertical)
  draft.place(0, Fit { piece: 7, length: 10, breadth: 10, is_crosswise: false }, small_job)
  draft.place(0, Fit { piece: 0, length: 30, breadth: 20, is_crosswise: false }, small_job)
  draft.place(1, Fit { piece: 8, length: 10, breadth: 5, is_crosswise: false }, small_job)
  expect draft.remove(1, small_job) == [7, 8]
  expect draft == with_one_part(false)
}

// Two columns of different heights, in a sheet that's cut vertically first.
fn with_two_columns() -> Draft {
  var draft = with_one_part(false)
  draft.place(0, Fit { piece: 0, length: 68, breadth: 10, is_crosswise: false }, small_job)
  draft
}

test "tightening joins the ends of the strips into one space" {
  var draft = with_two_columns()
  expect draft.space_sizes() == [(28, 30), (38, 68)]
  draft.tighten(small_job, () => true)
  expect draft.space_sizes() == [(28, 100), (8, 68)]
}

test "tightening never takes a change of direction that isn't allowed" {
  var draft = with_two_columns()
  draft.tighten(Job { ..small_job, max_direction_changes: 1 }, () => true)
  expect draft == with_two_columns()
}

test "tightening never spends a change of direction where no cut is made" {
  // A part, and beside it a row of two that's just as high.
  var draft = with_one_part(false)
  draft.place(0, Fit { piece: 0, length: 30, breadth: 20, is_crosswise: true }, small_job)
  row = draft.node_count() - 2
  draft.place(row, Fit { piece: 0, length: 30, breadth: 20, is_crosswise: false }, small_job)

  draft.tighten(Job { ..small_job, max_direction_changes: 3 }, () => true)
  cuts = lay_out(small_job, 0, draft.tree(proof_only(small_job))).cuts
  deepest_part = draft.nodes.map(node => node.level).max()
  expect deepest_part == cuts.chunks_by(cut => cut.direction).size
}

// The job with a second size of sheet.
fn with_offcut(width: Length, height: Length) -> Job {
  Job { ..small_job, sheets: small_job.sheets + [Sheet { width, height }] }
}

// Where the draft's parts are once it's moved to an offcut, and how many levels of cuts it has.
fn Draft.on_offcut(self, width: Length, height: Length) -> (List<(Int, Int)>, Size?) {
  job = with_offcut(width, height)
  moved = @closed_up_on(1, job)
  layout = lay_out(job, moved.sheet, moved.tree(proof_only(job)))
  expect moved.sheet == 1 and moved.part_area == @part_area and layout.part_area() == @part_area
  corners = layout.parts.map(part => (Int(part.rect.x), Int(part.rect.y)))
  (corners.sorted(), moved.nodes.map(node => node.level).max())
}

// A row of two parts, in a column that's as wide as the sheet.
fn with_one_row() -> Draft {
  var draft = with_one_part(true)
  draft.place(2, Fit { piece: 0, length: 30, breadth: 20, is_crosswise: false }, small_job)
  draft
}

test "a draft's extent leaves out the room that its strips don't use" {
  expect with_one_part(each(false, true)).extent(small_job) == Extent { width: 30, height: 20 }
  expect with_one_row().extent(small_job) == Extent { width: 62, height: 20 }
  expect with_two_columns().extent(small_job) == Extent { width: 100, height: 20 }
}

test "a moved draft's strips are narrowed to fit the smaller sheet" {
  expect with_one_row().on_offcut(70, 30) == ([(0, 0), (32, 0)], 3)
  expect with_one_row().closed_up_on(1, with_offcut(70, 30)).space_sizes() == [(6, 30), (8, 62)]
}

test "moving a draft never spends a change of direction where no cut is made" {
  expect with_one_row().on_offcut(62, 30) == ([(0, 0), (32, 0)], 2)
  expect with_one_row().on_offcut(each(62, 70), 20) == ([(0, 0), (32, 0)], 1)
}

// A row of parts that spans a rough sheet's clean area, once it's moved to an offcut with no trim.
fn moved_from_rough_sheet(count: Int, width: Length, height: Length) -> Draft {
  rough = Sheet { width: 100, height: 50, trim: Trim { top: 30 } }
  job = Job { ..small_job, sheets: [rough, Sheet { width, height }], max_direction_changes: 1 }
  var draft = Draft.new(job, 0, :vertical)
  for _ in 0..count {
    draft.place(0, Fit { piece: 0, length: 30, breadth: 20, is_crosswise: false }, job)
  }

  draft.closed_up_on(1, job)
}

test "parts that spanned their clean area are cut to length in a larger one" {
  expect moved_from_rough_sheet(2, 70, 20).space_sizes() == [(6, 20)]
  expect moved_from_rough_sheet(2, 70, 40).space_sizes() == [(6, 40), (18, 30), (18, 30)]
}

test "a part that's moved to a larger clean area spends no change of direction without a cut" {
  expect moved_from_rough_sheet(1, 30, 40).space(0)
    == Space { node: 0, level: 0, direction: :horizontal, room: 18, breadth: 30 }
}
