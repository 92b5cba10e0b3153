import ./job { Piece, Sheet }
import ./tree { lay_out }

const small_job = Job {
  pieces: [Piece { width: 30, height: 20, quantity: 9 }],
  sheets: [Sheet { width: 100, height: 50 }],
  blade_width: 2,
}

// The room and breadth of each space.
fn Draft.space_sizes(self) -> List<(Int, Int)> {
  var sizes = List<(Int, Int)>()
  for node in 0..@node_count() {
    if @space(node) is some(space) { sizes.push((space.room, space.breadth)) }
  }

  sizes
}

fn with_one_part(is_crosswise: Bool) -> Draft {
  var draft = Draft.new(small_job, 0, :vertical)
  draft.place(0, Fit { piece: 0, length: 30, breadth: 20, is_crosswise }, small_job)
  draft
}

test "the first cut decides the shapes of the spaces beside a part" {
  expect with_one_part(false).space_sizes() == [(68, 50), (28, 30)]
  expect with_one_part(true).space_sizes() == [(28, 100), (68, 20)]
}

test "a draft's spaces become its layout's remnants" {
  draft = with_one_part(each(false, true))
  layout = lay_out(small_job, 0, draft.tree(proof_only(small_job)))
  expect layout.part_area() == draft.part_area
  expect layout.remnants.map(remnant => remnant.rect.area())
    == draft.space_sizes().map(((room, breadth)) => room * breadth)
}

test "removing a part gives back its room, and empty panels go with it" {
  var draft = with_one_part(false)
  draft.place(0, Fit { piece: 0, length: 30, breadth: 20, is_crosswise: true }, small_job)
  expect draft.remove(draft.node_count() - 1, small_job) == [0]
  expect draft == with_one_part(false)
  expect draft.remove(2, small_job) == [0] and draft.node_count() == 0 and draft.part_area == 0
}

test "later strips close the gap that a removed one leaves" {
  var draft = Draft.new(small_job, 0, :vertical)
  draft.place(0, Fit { piece: 7, length: 10, breadth: 10, is_crosswise: false }, small_job)
  draft.place(0, Fit { piece: 0, length: 30, breadth: 20, is_crosswise: false }, small_job)
  draft.place(1, Fit { piece: 8, length: 10, breadth: 5, is_crosswise: false }, small_job)
  expect draft.remove(1, small_job) == [7, 8]
  expect draft == with_one_part(false)
}

// Two columns of different heights, in a sheet that's cut vertically first.
fn with_two_columns() -> Draft {
  var draft = with_one_part(false)
  draft.place(0, Fit { piece: 0, length: 68, breadth: 10, is_crosswise: false }, small_job)
  draft
}

test "tightening joins the ends of the strips into one space" {
  var draft = with_two_columns()
  expect draft.space_sizes() == [(28, 30), (38, 68)]
  draft.tighten(small_job, () => true)
  expect draft.space_sizes() == [(28, 100), (8, 68)]
}

test "tightening never takes a change of direction that isn't allowed" {
  var draft = with_two_columns()
  draft.tighten(Job { ..small_job, max_direction_changes: 1 }, () => true)
  expect draft == with_two_columns()
}

test "tightening never spends a change of direction where no cut is made" {
  // A part, and beside it a row of two that's just as high.
  var draft = with_one_part(false)
  draft.place(0, Fit { piece: 0, length: 30, breadth: 20, is_crosswise: true }, small_job)
  row = draft.node_count() - 2
  draft.place(row, Fit { piece: 0, length: 30, breadth: 20, is_crosswise: false }, small_job)

  draft.tighten(Job { ..small_job, max_direction_changes: 3 }, () => true)
  cuts = lay_out(small_job, 0, draft.tree(proof_only(small_job))).cuts
  deepest_part = draft.nodes.map(node => node.level).max()
  expect deepest_part == cuts.chunks_by(cut => cut.direction).size
}
