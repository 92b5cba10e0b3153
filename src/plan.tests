import sim
import tasks
import ./job { Sheet }

// Accounts for two sheets that each make one piece. Returns none if that's refused.
fn account_for_two(pieces: Size, sheets: Size) -> Plan? {
  job = Job {
    pieces: [Piece { width: 5, height: 5, quantity: pieces }],
    sheets: [Sheet { width: 5, height: 5, quantity: sheets }],
    blade_width: 0,
  }

  layout = lay_out(job, 0, :part(0))
  sim.allow_panics(1)
  tasks.isolated(() => account_for(job, [layout, layout])) catch _ { return none }
}

test "what the layouts don't make is listed as unplaced" {
  expect account_for_two(5, 2)?.unplaced
    == [Unplaced { piece: 0, quantity: 3, reason: :out_of_stock }]
}

test "a plan that makes too many pieces or uses too many sheets is never returned" {
  expect account_for_two(2, 2) is not none
  expect account_for_two(1, 2) is none
  expect account_for_two(2, 1) is none
}
