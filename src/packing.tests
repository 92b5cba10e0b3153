import random
import ./draft { Extent }
import ./job { Piece, Sheet, Trim }
import ./layout { Tree }

fn filled(job: Job, style: Style = Style {}) -> Packing {
  var packing = Packing.new(job)
  _ = packing.fill(job, style)
  packing
}

test "pieces share a sheet while they fit, and wait once the stock runs out" {
  packing = filled(Job {
    pieces: [Piece { width: 49, height: 49, quantity: 11 }],
    sheets: [Sheet { width: 100, height: 100, quantity: 2 }],
    blade_width: 2,
  })

  expect packing.drafts.map(draft => draft.part_area) == [4 * 49 * 49, 4 * 49 * 49]
  expect packing.waiting == [Batch { piece: 0, count: 3 }] and packing.spare == [0]
}

test "a style decides which sheet is started" {
  job = Job {
    pieces: [Piece { width: 20, height: 20 }],
    sheets: [10, 30, 50, 40].map(side => Sheet { width: side, height: side }),
    blade_width: 0,
  }

  expect filled(job).spare == [1, 1, 0, 1]
  expect filled(job, Style { stock: :smallest }).spare == [1, 0, 1, 1]
}

test "clearing a sheet returns it to the stock, and its pieces to those that wait" {
  job = Job {
    pieces: [Piece { width: 49, height: 49, quantity: 5 }],
    sheets: [Sheet { width: 100, height: 100 }],
    blade_width: 2,
  }

  var packing = filled(job)
  packing.remove(job, 0, 0)
  expect packing.waiting.sum(batch => batch.count) == 5
  expect Packing { ..packing, waiting: [Batch { piece: 0, count: 5 }] } == Packing.new(job)
  _ = packing.fill(job, Style {})
  expect packing == filled(job)
}

test "a careless style varies the packing with its seed, and still places everything" {
  job = Job {
    pieces: [20, 21, 22, 23].map(width => Piece { width, height: 10, quantity: 3, may_turn: true }),
    sheets: [60, 70].map(side => Sheet { width: side, height: side, quantity: 9 }),
    blade_width: 1,
  }

  careless = Style { stock: :random, disorder: 0.5, oversight: 0.1 }
  packings = List.filled_by(20, seed => filled(job, Style { ..careless, seed: u64(seed) }))
  expect packings.all(packing => packing.waiting.is_empty())
  expect packings.count(packing => packing == packings[0]) == 1
  expect [0, 1].all(sheet => packings.any(packing => packing.drafts[0].sheet == sheet))
}

test "an excerpt that's refilled within a limit and adopted changes only its own sheets" {
  job = Job {
    pieces: [Piece { width: 49, height: 49, quantity: 9 }],
    sheets: [Sheet { width: 100, height: 100, quantity: 3 }],
    blade_width: 2,
  }

  var packing = filled(job)
  var excerpt = packing.excerpt([2, 0], job)
  excerpt.remove(job, 1, 0)
  _ = excerpt.fill(job, Style {}, area_limit: 19_999)
  packing.adopt([2, 0], excerpt, job)
  expect packing.drafts.size == 2 and packing.rank(job) == (8 * 49 * 49, 0, -20_000)
  expect packing.waiting == [Batch { piece: 0, count: 1 }] and packing.spare == [1]
}

test "four times as many of each piece take about four times the work, whatever the pieces" {
  var rng = random.new(each(0..12))
  kinds = List.filled_by(rng.between(2, 6), _ => Piece {
    width: rng.between(100, 1500),
    height: rng.between(100, 900),
    may_turn: rng.chance(0.5),
  })

  limit = if rng.chance(0.5) { none } else { some(Size(rng.between(1, 3))) }
  works = [10_000, 40_000].map(quantity => {
    job = Job {
      pieces: kinds.map(piece => Piece { ..piece, quantity }),
      sheets: [Sheet { width: 2440, height: 1220, quantity: 1_000_000 }],
      blade_width: 3,
      max_direction_changes: limit,
    }

    var packing = Packing.new(job)
    packing.fill(job, Style {})
  })

  expect works[1] <= 5 * works[0]
}

test "a sheet that downsizing frees goes to a draft on a larger one" {
  job = Job {
    pieces: [50, 40].map(side => Piece { width: side, height: side }),
    sheets: [70, 60, 45, 42].map(side => Sheet { width: side, height: side }),
    blade_width: 0,
  }

  var packing = filled(job)
  expect packing.spare == [0, 0, 1, 1]
  expect packing.downsize(job)
  expect packing.spare == [1, 0, 1, 0] and packing.sheet_area == 60 * 60 + 42 * 42
  expect not packing.downsize(job)
}

// Whether any strip is the whole of its panel, whose cuts divide up this length.
fn wastes_a_change(tree: Tree, length: Int, breadth: Int) -> Bool {
  :strips(_, strips) = tree else return false
  strips.any(strip => strip.size == length or wastes_a_change(strip.tree, breadth, strip.size))
}

// Whole plans seldom move a draft to a sheet that's so exact a fit, or one with such loose strips.
test "a draft that's moved to a sheet that it just fits wastes no change of direction" {
  var rng = random.new(each(0..1000))
  var job = Job {
    pieces: List.filled_by(rng.between(1, 5), _ => Piece {
      width: rng.between(1, 8),
      height: rng.between(1, 8),
      quantity: rng.between(1, 4),
      may_turn: rng.chance(0.5),
    }),
    sheets: [Sheet { width: 20, height: 20 }],
    blade_width: rng.below(3),
    max_direction_changes: rng.between(1, 6),
  }

  var draft = filled(job, Style { disorder: 0.6, oversight: 0.5, seed: rng.next() }).drafts[0]
  var thinned = copy draft
  _ = thinned.remove(rng.below(draft.node_count()), job)
  if thinned.node_count() > 0 { draft = thinned }

  Extent { width, height } = draft.extent(job)
  offcut = Sheet { width: min(width + rng.below(2), 20), height: min(height + rng.below(2), 20) }
  if offcut == job.sheets[0] { return }
  job.sheets.push(offcut)
  moved = draft.closed_up_on(1, job)
  expect moved.pieces() == draft.pieces() and moved.extent(job) == draft.extent(job)

  tree = moved.tree(proof_only(job))
  if tree is :strips(way, _) {
    expect not wastes_a_change(tree, offcut.rect().span(way), offcut.rect().span(way.other()))
  }
}

const rip_first = Job {
  pieces: [Piece { width: 30, height: 60 }, Piece { width: 20, height: 20, quantity: 2 }],
  sheets: [Sheet { width: 100, height: 60 }],
  blade_width: 0,
  first_cut: :horizontal,
}

test "a swung sheet is cleared along with the part that it was swung for" {
  var packing = filled(rip_first, Style { may_swing: true })
  expect packing.waiting.is_empty() and packing.drafts[0].is_swung(rip_first)
  packing.remove(rip_first, 0, packing.drafts[0].node_count() - 1)
  expect packing.drafts.size == 1
  packing.remove(rip_first, 0, 1)
  expect packing.drafts.is_empty() and packing.waiting.sum(batch => batch.count) == 3
}

// The two squares are one above the other, in a column of the board's only strip.
fn with_stacked_squares(job: Job) -> Packing {
  var draft = Draft.new(job, 0, :horizontal)
  draft.place(0, Fit { piece: 1, length: 20, breadth: 20, is_crosswise: true }, job)
  draft.place(2, Fit { piece: 1, length: 20, breadth: 20, is_crosswise: false }, job)
  Packing.by_repeating(job, [draft], most_copies: 1)
}

test "stacked parts that just fill an offcut's height move there, if a cut can run between them" {
  job = Job { ..rip_first, sheets: rip_first.sheets + [Sheet { width: 25, height: 40 }] }
  var packing = with_stacked_squares(job)
  expect packing.downsize(job) and packing.waiting == [Batch { piece: 0, count: 1 }]
  expect packing.spare == [1, 0] and packing.part_area == 2 * 20 * 20
  expect not packing.drafts[0].is_swung(job)
}

test "stacked parts stay where they are if any such cut would go through one" {
  job = Job {
    ..rip_first,
    pieces: [
      Piece { width: 10, height: 20, quantity: 2 },
      Piece { width: 10, height: 8, quantity: 5 },
    ],
    sheets: rip_first.sheets + [Sheet { width: 25, height: 40 }],
  }

  // The board's only strip has a column of each piece.
  var draft = Draft.new(job, 0, :horizontal)
  draft.place(0, Fit { piece: 0, length: 20, breadth: 10, is_crosswise: true }, job)
  draft.place(2, Fit { piece: 0, length: 20, breadth: 10, is_crosswise: false }, job)
  column = draft.node_count()
  draft.place(1, Fit { piece: 1, length: 10, breadth: 8, is_crosswise: false }, job)
  for _ in 0..4 {
    draft.place(column, Fit { piece: 1, length: 8, breadth: 10, is_crosswise: false }, job)
  }

  var packing = Packing.by_repeating(job, [draft], most_copies: 1)
  expect draft.extent(job) == Extent { width: 20, height: 40 } and not packing.downsize(job)
}

test "stacked parts are moved as they are if the offcut has a band to take off first" {
  offcut = Sheet { width: 25, height: 41, trim: each(Trim { top: 1 }, Trim { bottom: 1 }) }
  job = Job { ..rip_first, sheets: rip_first.sheets + [offcut] }
  var packing = with_stacked_squares(job)
  expect packing.downsize(job) and packing.part_area == 2 * 20 * 20
  expect not packing.drafts[0].is_swung(job)
}

test "a draft that's restarted keeps one part, and its other pieces wait" {
  var packing = with_stacked_squares(rip_first)
  fresh = restarted(packing.drafts[0], edit packing.waiting, rip_first)
  expect fresh.pieces() == [1] and not fresh.is_swung(rip_first)
  expect packing.waiting == [Batch { piece: 0, count: 1 }, Batch { piece: 1, count: 1 }]
}

// Drafts whose first cut often only takes off the sheet's edge, and a few that are swung. For each,
// the stock has an offcut that's just as large as its parts, or a little larger.
fn with_exact_offcuts(seed: Int) -> (Job, Packing) {
  var rng = random.new(seed)
  var job = Job {
    pieces: List.filled_by(rng.between(1, 4), _ => Piece {
      width: rng.between(1, 8),
      height: rng.between(1, 8),
      quantity: rng.between(1, 6),
      may_turn: rng.chance(0.5),
    }),
    sheets: [Sheet { width: rng.between(9, 20), height: rng.between(9, 20), quantity: 99 }],
    blade_width: rng.below(3),
    max_direction_changes: rng.between(1, 6),
    first_cut: Direction.all[seed % 2],
  }

  style = Style { disorder: 0.6, oversight: 0.5, seed: rng.next(), may_start_crosswise: true }
  if seed % 3 == 0 {
    job.sheets[0].trim = Trim { top: rng.below(2), left: rng.below(2) }
  }

  if seed % 7 == 0 {
    job.pieces.push(Piece { width: 3, height: job.sheets[0].height })
  }

  var packing = filled(job, Style { ..style, may_swing: true })
  packing.remove(job, 0, rng.below(packing.drafts[0].node_count()))
  for draft in packing.drafts {
    Extent { width, height } = draft.extent(job)
    job.sheets.push(Sheet {
      width: width + Int(rng.chance(0.3)),
      height: height + Int(rng.chance(0.3)),
    })
  }

  (job, Packing.by_repeating(job, packing.drafts, most_copies: 1))
}

fn expect_downsizing_does_no_harm(seed: Int) {
  (job, before) = with_exact_offcuts(seed)
  var after = copy before
  _ = after.downsize(job)
  for index, draft in after.drafts {
    old_draft = before.drafts[index]
    expect draft.pieces().sorted() == old_draft.pieces().sorted()
    expect old_draft.is_swung(job) or not draft.is_swung(job)

    (sheet, tree) = (job.sheets[draft.sheet], draft.tree(proof_only(job)))
    if draft.sheet != old_draft.sheet and tree is :strips(way, _) {
      expect not wastes_a_change(tree, sheet.clean_span(way), sheet.clean_span(way.other()))
    }
  }
}

test "moving drafts to smaller sheets takes no part off them, and swings none" (seed: u32) {
  expect_downsizing_does_no_harm(seed)
}

test "downsizing ten thousand drawn packings takes no part off a sheet, and swings none" {
  set_time_limit(120s)
  for seed in 0..10_000 { expect_downsizing_does_no_harm(seed) }
}
