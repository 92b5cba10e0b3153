import ./job { Piece, Sheet, UsefulSize }

fn filled(job: Job) -> Packing {
  var packing = Packing.new(job)
  packing.fill(job)
  packing
}

test "pieces share a sheet while they fit, and wait once the stock runs out" {
  packing = filled(Job {
    pieces: [Piece { width: 49, height: 49, quantity: 11 }],
    sheets: [Sheet { width: 100, height: 100, quantity: 2 }],
    blade_width: 2,
  })

  expect packing.drafts.map(draft => draft.part_area) == [4 * 49 * 49, 4 * 49 * 49]
  expect packing.waiting == [Batch { piece: 0, count: 3 }] and packing.spare == [0]
}

test "one large remnant is worth more than two halves, and scrap is worth less" {
  job = Job {
    pieces: [],
    sheets: [],
    blade_width: 0,
    useful_size: UsefulSize { width: 5, height: 5 },
  }

  expect worth(job, 20, 10) > 2.0 * worth(job, 10, 10)
  expect worth(job, 10, 10) > worth(job, 50, 4)
}
