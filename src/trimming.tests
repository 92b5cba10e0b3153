import /tests/helpers { corners, sequence_of }
import ./job { Piece }
import ./tree { lay_out }

// The cuts for a part of 30 by 20 on a sheet with just that clean area, such as "v7 v30".
fn cuts_for_one_part(trim: Trim) -> Text {
  sheet = Sheet { width: trim.left + 30 + trim.right, height: trim.top + 20 + trim.bottom, trim }
  job = Job { pieces: [Piece { width: 30, height: 20 }], sheets: [sheet], blade_width: 3 }
  layout = lay_out(job, 0, with_trimming(:part(0), job, sheet))
  expect corners(layout) == [(trim.left, trim.top)]
  sequence_of(layout)
}

test "a part that fills the clean area takes one cut for each band" {
  expect cuts_for_one_part(Trim {}) == ""
  expect cuts_for_one_part(Trim { left: 10 }) == "v7"
  expect cuts_for_one_part(Trim { right: 1 }) == "v30"
  expect cuts_for_one_part(Trim { top: 1, bottom: 10 }) == "h-2 h20"
  expect cuts_for_one_part(Trim { bottom: 10, left: 3 }) == "h20 v0"
  expect cuts_for_one_part(Trim.all_round(10)) == "h7 h20 v7 v30"
}

// A row of two parts, and then one that's a single part.
fn two_rows() -> Tree {
  pair: Tree = :strips(:vertical, List.filled(2, Strip { size: 30, tree: :part(0) }))
  :strips(:horizontal, [Strip { size: 20, tree: pair }, Strip { size: 10, tree: :part(1) }])
}

fn job_on(sheet: Sheet) -> Job {
  Job {
    pieces: [Piece { width: 30, height: 20 }, Piece { width: 80, height: 10 }],
    sheets: [sheet],
    blade_width: 3,
    max_direction_changes: 1,
  }
}

test "the strips are ripped first, and each one's ends are trimmed as it's cut to length" {
  sheet = Sheet { width: 100, height: 70, trim: Trim.all_round(10) }
  layout = lay_out(job_on(sheet), 0, with_trimming(two_rows(), job_on(sheet), sheet))
  expect layout.cuts.map(cut => cut.offset) == [7, 20, 10, 7, 30, 30, 7, 80]
  expect corners(layout) == [(10, 10), (10, 33), (43, 10)]
}

test "a sheet with no trim keeps its tree" {
  sheet = Sheet { width: 80, height: 50 }
  expect with_trimming(two_rows(), job_on(sheet), sheet) == two_rows()
}
