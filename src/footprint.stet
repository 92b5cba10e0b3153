// What decides which smaller sheets a draft may be moved to.
//
// A draft's chosen first cut may only take off the edge beyond its parts. A sheet that those parts
// just span has no such edge, so they only move there if they can still begin as chosen.
import ./draft { Draft, Extent }
import ./geometry { Direction, Distance }
import ./job { Job, Sheet }
import ./layout { Layout, Part }
import ./plan { layout_of }
import ./rules

pub data Footprint { sheet: Size, extent: Extent, first_cut: FirstCut = :not_at_stake }

// What becomes of the chosen first cut on a sheet that the parts just span.
pub type FirstCut =
  | not_at_stake           // The draft doesn't begin with one, or has one between two strips.
  | lost                   // It would go through a part, wherever it ran.
  | lost_unless(Int, Int)  // There's one part of this size, which needs no cut if it's the sheet.
  | between(Int, Int)      // It can run between the parts, which reach this far across and down.

// It suits each sheet that holds its extent and the layout's parts, unless they'd lose the chosen
// first cut there.
pub spec fn Footprint.is_true_of(self, layout: Layout, job: Job) -> Bool {
  job.sheets.get(@sheet) is some(own) and every sheet in job.sheets {
    if @extent.fits(sheet) and rules.are_inside(layout.parts, own, sheet) {
      @suits(sheet, job) or rules.would_lose_chosen_cut(layout, own, sheet, job)
    }
  }
}

pub fn Footprint.of(draft: Draft, job: Job) -> Footprint {
  proved require draft.is_fit_to_cut(job)
  claim result.sheet == draft.sheet and result.extent == draft.extent(job)
  claim result.is_true_of(layout_of(draft, job), job)
  claim never panics
  claim terminates

  var footprint = Footprint { sheet: draft.sheet, extent: draft.extent(job) }
  if job.first_cut is some(direction) and draft.has_one_strip() {
    footprint.first_cut = first_cut_of(layout_of(draft, job), footprint.extent, direction, job)
  }

  footprint
}

fn first_cut_of(layout: Layout, extent: Extent, direction: Direction, job: Job) -> FirstCut {
  proved require layout.sheet < job.sheets.size and job.first_cut == direction
  claim Footprint { sheet: layout.sheet, extent, first_cut: result }.is_true_of(layout, job)

  if layout.cuts.first()?.direction != direction { return :not_at_stake }
  own = job.sheets[layout.sheet]
  if first_gap(layout.parts, own, direction, job.blade_width) < extent.span(direction) {
    return :between(reach(layout.parts, own, :vertical), reach(layout.parts, own, :horizontal))
  }

  if layout.parts is [part] { :lost_unless(part.rect.width, part.rect.height) } else { :lost }
}

// Whether the sheet holds the parts, without costing them the chosen first cut.
pub fn Footprint.suits(self, sheet: Sheet, job: Job) -> Bool {
  if not @extent.fits(sheet) { return false }
  direction = job.first_cut else return true
  sheet.rect().span(direction) > @extent.span(direction) or match @first_cut {
    :not_at_stake => true
    :lost => false
    :lost_unless(width, height) => sheet.width == width and sheet.height == height
    :between(width, height) => sheet.holds(width, height)
  }
}

// The least offset from the clean area's edge at which the blade would miss every part.
fn first_gap(parts: [Part], sheet: Sheet, direction: Direction, blade_width: Distance) -> Int {
  claim every earlier in 1 - blade_width..result {
    any part in parts {
      rules.is_in_the_way(part, sheet, direction, earlier, blade_width)
    }
  }

  var offset = 1 - blade_width
  for part in parts.sorted_by(part => part.rect.start(direction)) {
    start = part.rect.start(direction) - sheet.trim.near(direction)
    if start >= offset + blade_width { break }
    offset = max(offset, start + part.rect.span(direction))
  }

  offset
}

// How much of the clean area the parts take, on the side that cuts in this direction divide up.
fn reach(parts: [Part], sheet: Sheet, direction: Direction) -> Int {
  var end = 0
  for part in parts { end = max(end, part.rect.end(direction)) }
  end - sheet.trim.near(direction)
}
