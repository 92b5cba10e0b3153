fn one_sheet(take pieces: List<Piece>, blade_width: Distance = 0, changes: Size? = none) -> Plan {
  sheets: List<Sheet> = [Sheet { width: 100, height: 50 }]
  plan(Job { pieces, sheets, blade_width, max_direction_changes: changes })
}

test "the blade's width decides whether two pieces fit" {
  halves: List<Piece> = [Piece { width: 49, height: 50, quantity: 2 }]
  expect one_sheet(halves, 2).unplaced.is_empty()
  expect one_sheet(halves, 3).unplaced
    == [Unplaced { piece: 0, quantity: 1, reason: :out_of_stock }]
}

test "less than a blade's width is shaved off" {
  layout = one_sheet([Piece { width: 99, height: 50 }], 3).layouts[0]
  expect layout.cuts.size == 1 and layout.blade_loss() == 50 and layout.remnants.is_empty()
}

test "a piece is only turned if it may be" {
  fixed = one_sheet([Piece { width: 40, height: 90 }])
  expect fixed
    == Plan { layouts: [], unplaced: [Unplaced { piece: 0, quantity: 1, reason: :too_large }] }
  expect one_sheet([Piece { width: 40, height: 90, may_turn: true }]).layouts[0].parts[0].is_turned
}

test "a square part is never marked as turned" {
  square = Piece { width: 30, height: 30, may_turn: true }
  expect not one_sheet([square]).layouts[0].parts[0].is_turned
}

test "the widest strips are cut first" {
  strips = [10, 30, 20].map(width => Piece { width, height: 50 })
  expect one_sheet(strips, 1, 0).layouts[0].cuts.map(cut => cut.offset) == [30, 20, 10]
}

test "the sheets are listed by how full they are, and not by how much they hold" {
  result = plan(Job {
    pieces: [Piece { width: 60, height: 60 }, Piece { width: 200, height: 9 }],
    sheets: [Sheet { width: 100, height: 100 }, Sheet { width: 200, height: 10 }],
    blade_width: 0,
  })

  expect result.layouts.map(layout => layout.sheet) == [1, 0]
}

test "of two huge sheets, the fuller comes first even if it's only by one square unit" {
  side = 1_000_000_000
  result = plan(
    Job {
      pieces: [
        Piece { width: side, height: side - 2 },
        Piece { width: side - 1, height: side - 1 },
      ],
      sheets: [Sheet { width: side, height: side, quantity: 2 }],
      blade_width: 0,
    },
    effort: 0,
  )

  expect result.layouts.map(layout => layout.parts[0].piece) == [1, 0]
}

test "with no change of direction, only pieces that span the sheet are placed" {
  result =
    one_sheet([Piece { width: 100, height: 10, quantity: 4 }, Piece { width: 9, height: 9 }], 1, 0)
  expect result.layouts[0].cuts.map(cut => cut.panel.y + cut.offset) == [10, 21, 32, 43]
  expect result.unplaced == [Unplaced { piece: 1, quantity: 1, reason: :needs_direction_change }]
}

// One cut frees the top, which leaves the change of direction for the doors.
test "a piece that spans the sheet, either way, doesn't use up a change of direction" {
  (top, door, board) =
    each(((1300, 1220), (500, 600), (2440, 1220)), ((1220, 1300), (600, 500), (1220, 2440)))

  job = Job {
    pieces: [
      Piece { width: top.0, height: top.1 },
      Piece { width: door.0, height: door.1, quantity: 4 },
    ],
    sheets: [Sheet { width: board.0, height: board.1 }],
    blade_width: 3,
    max_direction_changes: 1,
  }

  expect plan(job, effort: 0).unplaced.is_empty()
}

test "a piece that's the size of the sheet needs no cuts" {
  layout = one_sheet([Piece { width: 100, height: 50 }], 3, 0).layouts[0]
  expect layout.cuts.is_empty() and layout.parts.size == 1
}

test "a job may have no pieces or no sheets" {
  expect one_sheet([]) == Plan { layouts: [], unplaced: [] }
  expect one_sheet([Piece { width: 1, height: 1, quantity: 0 }])
    == Plan { layouts: [], unplaced: [] }
  result = plan(Job { pieces: [Piece { width: 1, height: 1 }], sheets: [], blade_width: 0 })
  expect result.layouts.is_empty() and result.unplaced[0].quantity == 1
}

test "a size with a quantity of 0 makes a piece out of stock, and not too large" {
  effort = each(0, 10)
  job = Job {
    pieces: [(900, 500), (300, 200), (1100, 500)].map(((width, height)) => Piece { width, height }),
    sheets: [Sheet { width: 1000, height: 600, quantity: 0 }, Sheet { width: 400, height: 300 }],
    blade_width: 3,
    max_direction_changes: 1,
  }

  result = plan(job, effort)
  expect result.layouts.flat_map(layout => layout.parts.map(part => part.piece)) == [1]
  expect result.unplaced == [
    Unplaced { piece: 0, quantity: 1, reason: :out_of_stock },
    Unplaced { piece: 2, quantity: 1, reason: :too_large },
  ]

  expect plan(Job { ..job, pieces: [job.pieces[1]], sheets: [] }, effort).unplaced
    == [Unplaced { piece: 0, quantity: 1, reason: :too_large }]
}

test "the largest lengths and quantities don't overflow" {
  most = 1 << 56
  result = plan(Job {
    pieces: [Piece { width: 499_999_999, height: 1_000_000_000, quantity: most, may_turn: true }],
    sheets: [Sheet { width: 1_000_000_000, height: 1_000_000_000, quantity: 20 }],
    blade_width: each(2, 1_000_000_000),
    max_direction_changes: most,
  })

  expect result.layouts.size == 20
  expect result.unplaced[0].quantity == most - result.layouts.sum(layout => layout.parts.size)
}

// Each sheet leaves a space that no card fits. Looking at all of those for each card took minutes.
test "the time for many equal pieces grows in step with their number" {
  result = plan(Job {
    pieces: [Piece { width: 90, height: 50, quantity: 20_000 }],
    sheets: [Sheet { width: 170, height: 50, quantity: 20_000 }],
    blade_width: 0,
  })

  expect result.layouts.size == 20_000
}

test "a rack of offcuts doesn't slow down a long run of pieces that fit none of them" {
  offcuts = List.filled_by(50_000, i => Sheet { width: 100 + i % 1400, height: 100 + i % 701 })
  result = plan(Job {
    pieces: [Piece { width: 1600, height: 900, quantity: 50_000, may_turn: true }],
    sheets: offcuts + [Sheet { width: 2440, height: 1220, quantity: 50_000 }],
    blade_width: 3,
  })

  expect result.layouts.size == 50_000
}

// Looking at every size for every sheet that's started would run out of steps.
test "a long run of equal pieces isn't slowed by sizes that it passes over, for whatever reason" {
  passed_over = each(
    Sheet { width: 50, height: 50 },               // Too small.
    Sheet { width: 50, height: 170 },              // Across the grain.
    Sheet { width: 95, height: 55 },               // Needs a change of direction.
    Sheet { width: 90, height: 50, quantity: 0 },  // None in stock.
    Sheet { width: 120, height: 50 },              // Neither the largest nor the smallest.
  )

  count = 100_000
  job = Job {
    pieces: [Piece { width: 90, height: 50, quantity: count }],
    sheets: List.filled(count, passed_over)
      + [100, 170].map(width => Sheet { width, height: 50, quantity: count }),
    blade_width: 0,
    max_direction_changes: 0,
  }

  expect plan(job, effort: 0).layouts.count(layout => layout.sheet == count) == count
}

// Each top leaves a space for a door, and each door a space that only the label fits.
test "the time for a few kinds of piece grows in step with their number" {
  count = 200_000
  job = Job {
    pieces: [
      Piece { name: "top", width: 1300, height: 1220, quantity: count },
      Piece { name: "door", width: 1000, height: 700, quantity: count },
      Piece { name: "label", width: 90, height: 50 },
    ],
    sheets: [Sheet { width: 2440, height: 1220, quantity: count }],
    blade_width: 3,
  }

  expect plan(job, effort: 0).unplaced.is_empty()
}
