import ./draft { whole_space }
import ./job { Piece, Sheet, UsefulSize }

test "one large remnant is worth more than two halves, and scrap is worth less" {
  job = Job {
    pieces: [],
    sheets: [],
    blade_width: 0,
    useful_size: UsefulSize { width: 5, height: 5 },
  }

  expect worth(job, 20, 10) > 2.0 * worth(job, 10, 10)
  expect worth(job, 10, 10) > worth(job, 50, 4)
}

test "a style decides how a piece lies, unless only one way fits" {
  job = Job {
    pieces: [Piece { width: 30, height: 20, may_turn: true }],
    sheets: [Sheet { width: 100, height: 50 }, Sheet { width: 100, height: 25 }],
    blade_width: 0,
  }

  roomy = whole_space(job, 0, :vertical)
  expect best_fit(job, Style { lie: :wide }, 0, roomy)?.fit.length == 30
  expect best_fit(job, Style { lie: :tall }, 0, roomy)?.fit.length == 20
  expect best_fit(job, Style { lie: :tall }, 0, whole_space(job, 1, :vertical))?.fit.length == 30
}
