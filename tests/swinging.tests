// With a choice of first cut, the aims are to place the most area, to swing the fewest sheets and
// then to start the least stock. A sheet is swung if it begins against the choice.
import sheetcut { Job, Piece, Plan, Sheet, plan }

const ample = 1_000_000
const boards = Sheet { width: 2440, height: 1220, quantity: ample }
const metric = Sheet { width: 2400, height: 1200, quantity: ample }

fn ripping(take pieces: List<Piece>, take sheets: List<Sheet>) -> Job {
  Job { pieces, sheets, blade_width: 3, max_direction_changes: 1, first_cut: :horizontal }
}

fn swung_count(job: Job, result: Plan) -> Int {
  result.layouts.count(layout => layout.cuts is [cut, ..] and job.first_cut != cut.direction)
}

fn stock_area(job: Job, result: Plan) -> Int {
  result.layouts.sum(layout => job.sheets[layout.sheet].area())
}

// Plans a job that has the stock to place every piece without swinging a sheet.
fn unswung_plan(job: Job, effort: Size = 10) -> Plan {
  result = plan(job, effort)
  expect result.unplaced.is_empty()
  expect swung_count(job, result) == 0
  result
}

test "a second size of sheet doesn't make a long run take more than its short run repeated" {
  set_time_limit(120s)
  (quantity, most_sheets) = each((900, 71), (9000, 714))
  job = Job {
    ..ripping([Piece { width: 500, height: 400, quantity, may_turn: true }], [boards, metric]),
    blade_width: 0,
    max_direction_changes: 2,
  }

  expect stock_area(job, unswung_plan(job)) <= most_sheets * metric.area()
}

test "pieces as high as the smaller size go three to a board, whether or not they may turn" {
  set_time_limit(120s)
  piece = Piece { width: 700, height: 1200, quantity: 300, may_turn: each(true, false) }
  layouts = unswung_plan(ripping([piece], [boards, metric])).layouts
  expect layouts.size == 100 and layouts.all(layout => layout.sheet == 0 and layout.parts.size == 3)
}
