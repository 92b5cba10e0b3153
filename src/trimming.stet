// Turns a tree for a sheet's clean area into one for the whole sheet.
//
// The bands that run along the first cuts come off with those, and the others come off each strip's
// ends. So trimming only takes a change of direction if the tree had none.
import ./geometry { Direction }
import ./job { Job, Sheet }
import ./layout { Strip, Tree }

pub fn with_trimming(take tree: Tree, job: Job, sheet: Sheet) -> Tree {
  (direction, strips) = match take tree {
    :strips(direction, strips) => (direction, strips)
    whole => return trim_single_part(whole, job, sheet)
  }

  trim_strips(strips, direction, job, sheet)
}

// The part is all of the clean area, so only the bands decide which way the cuts run.
fn trim_single_part(take tree: Tree, job: Job, sheet: Sheet) -> Tree {
  if not sheet.trim.runs(:vertical) { return trim_ends(tree, :horizontal, job, sheet) }
  if not sheet.trim.runs(:horizontal) { return trim_ends(tree, :vertical, job, sheet) }
  trim_strips([Strip { size: sheet.clean_span(:horizontal), tree }], :horizontal, job, sheet)
}

// These are the strips that the first cuts make.
fn trim_strips(take strips: List<Strip>, direction: Direction, job: Job, sheet: Sheet) -> Tree {
  var trimmed = List<Strip>()
  for Strip { size, tree } in take strips {
    trimmed.push(Strip { size, tree: trim_ends(tree, direction.other(), job, sheet) })
  }

  trim_ends(:strips(direction, trimmed), direction, job, sheet)
}

// Extends the tree's panel over the two bands that run along its cuts. The cut that frees its last
// strip also takes off the far band, so only a part needs a cut for that.
fn trim_ends(take tree: Tree, direction: Direction, job: Job, sheet: Sheet) -> Tree {
  if sheet.trim.far(direction) > 0 and tree is :part(piece) {
    tree = :strips(direction, [Strip { size: sheet.clean_span(direction), tree: :part(piece) }])
  }

  near = sheet.trim.near(direction)
  if near > 0 { :trim(direction, near - job.blade_width, tree) } else { tree }
}
