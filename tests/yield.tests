// How good the plans are. A plan that placed nothing would keep every rule.
import sheetcut { Job, Piece, Plan, Sheet, plan }

type Side = Int where 3 <= it <= 40

fn parts_placed(result: Plan) -> Int { result.layouts.sum(layout => layout.parts.size) }

test "equal pieces never do worse than a plain grid" (
  width: Side,
  height: Side,
  may_turn: Bool,
  is_two_stage: Bool,
) {
  result = plan(Job {
    pieces: [Piece { width, height, quantity: 1000, may_turn }],
    sheets: [Sheet { width: 90, height: 64 }],
    blade_width: 1,
    max_direction_changes: if is_two_stage { 1 } else { none },
  })

  expect parts_placed(result) >= (91 / (width + 1)) * (65 / (height + 1))
  if may_turn {
    expect parts_placed(result) >= (91 / (height + 1)) * (65 / (width + 1))
  }
}

test "an offcut is used before a full sheet" {
  result = plan(Job {
    pieces: [Piece { width: 300, height: 200, quantity: 2 }],
    sheets: [Sheet { width: 2440, height: 1220 }, Sheet { width: 650, height: 250 }],
    blade_width: 3,
  })

  expect result.layouts.map(layout => layout.sheet) == [1]
}
