// Arranges rectangular pieces on stock sheets so that edge-to-edge cuts can free them all, allowing
// for the blade's width, the grain, rough edges, the way that the first cut runs and useful
// leftovers. Describe the work as a Job, and call `plan`.

pub module

import ./src/geometry
import ./src/job as jobs
import ./src/layout as layouts
import ./src/packing
import ./src/plan as plans
import ./src/rules
import ./src/search { best_packing }

pub type Length = geometry.Length
pub type Distance = geometry.Distance
pub type Offset = geometry.Offset
pub type Job = jobs.Job
pub type Piece = jobs.Piece
pub type Sheet = jobs.Sheet
pub type Trim = jobs.Trim
pub type UsefulSize = jobs.UsefulSize

pub type Plan = plans.Plan
pub type Unplaced = plans.Unplaced
pub type Reason = plans.Reason
pub type Layout = layouts.Layout
pub type Part = layouts.Part
pub type Remnant = layouts.Remnant
pub type Tree = layouts.Tree
pub type Strip = layouts.Strip
pub type Cut = geometry.Cut
pub type Direction = geometry.Direction
pub type Rect = geometry.Rect

// Works out how to cut the job's pieces from its sheets. The same job always gets the same plan.
//
// The search for a better plan takes time in proportion to the effort. With 0, there's no search.
pub fn plan(job: Job, effort: Size = 10) -> Plan {
  claim every layout in result.layouts { rules.is_sound(layout, job) }
  claim every layout in result.layouts { rules.keeps_off_the_bands(layout, job) }
  claim every layout in result.layouts { rules.begins_as_chosen(layout, job) }
  claim every layout in result.layouts {
    layout.parts.size > 0 and rules.is_widest_first(layout.tree)
  }

  claim rules.is_fullest_first(result.layouts, job)
  claim rules.accounts_for_every_piece(result, job)
  claim rules.explains_each_entry(result.unplaced, job)
  claim rules.stays_within_stock(result, job)
  claim rules.withholds_nothing(result, job)
  claim rules.starts_no_oversized_sheet(result, job)
  claim never panics except [packing.add_work]
  claim terminates

  plans.of_packing(job, best_packing(job, effort))
}
