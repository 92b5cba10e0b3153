import ./geometry { Rect }
import ./job { Piece, Sheet }
import ./layout { Strip }

const small_job = Job {
  pieces: [Piece { width: 30, height: 20 }, Piece { width: 100, height: 50 }],
  sheets: [Sheet { width: 100, height: 50 }],
  blade_width: 5,
  max_direction_changes: 1,
}

test "all of the strips are cut before any of them is cut up" {
  row = Strip { size: 20, tree: :part(0) }
  column = Strip { size: 30, tree: :strips(:horizontal, [row, row]) }
  layout = lay_out(small_job, 0, :strips(:vertical, [column, column, column]))

  // The third column ends at the sheet's edge, so two cuts make all three.
  expect layout.cuts.map(cut => cut.direction.name[..1]).join("") == "vvhhhhhh"
  expect layout.parts.map(part => (part.rect.x, part.rect.y)).sorted()
    == [(0, 0), (0, 25), (35, 0), (35, 25), (70, 0), (70, 25)]
  expect layout.remnants.is_empty()
  expect layout.blade_loss() == 5000 - 6 * 600
}

test "a part that's the whole sheet needs no cuts" {
  layout = lay_out(small_job, 0, :part(1))
  expect layout.cuts.is_empty()
  expect layout.parts.map(part => part.rect) == [Rect { x: 0, y: 0, width: 100, height: 50 }]
}

test "a band comes off just before the strips beside it" {
  // The blade takes all of a band of 4 at the left, and leaves 5 of one of 10 at the top.
  row = Strip { size: 20, tree: :part(0) }
  column = Strip { size: 30, tree: :trim(:horizontal, 5, :strips(:horizontal, [row])) }
  layout = lay_out(small_job, 0, :trim(:vertical, -1, :strips(:vertical, [column, column])))

  expect layout.cuts.map(cut => cut.direction.name[..1]).join("") == "vvvhhhh"
  expect layout.cuts.map(cut => cut.offset) == [-1, 30, 30, 5, 20, 5, 20]
  expect layout.parts.map(part => (part.rect.x, part.rect.y)) == [(4, 10), (39, 10)]
  expect layout.remnants.map(remnant => (remnant.rect.width, remnant.rect.height))
    == [(26, 50), (30, 15), (30, 15), (30, 5), (30, 5)]
  expect layout.blade_loss() == (4 + 5 + 5) * 50 + 4 * 5 * 30
}
