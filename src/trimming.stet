// Turns a tree for a sheet's clean area into one for the whole sheet.
//
// The bands that run along the first cuts come off with those, and the others come off each strip's
// ends. So trimming only takes a change of direction if the tree had none.
import ./geometry { Direction }
import ./job { Job, Sheet, Trim }
import ./layout { Strip, Tree }
import ./proofs/first_cut { keeps_first_cut }
import ./rules { Action, Region, calls_for, strips_call_for }
import ./tree {
  can_be_cut, fits_clean_area, fits_whole_sheet, parts_for, room_taken, suits_clean_area,
}

part proofs/trimming

pub fn with_trimming(take tree: Tree, job: Job, sheet: Sheet) -> Tree {
  proved require fits_clean_area(tree, job, sheet) and rules.is_widest_first(tree)
  claim is_for_whole_sheet(result, old tree, job, sheet)
  claim keeps_first_cut(result, old tree, job, sheet)
  claim never panics

  if sheet.trim == Trim {} { return tree }
  (direction, strips) = match take tree {
    :strips(direction, strips) => (direction, strips)
    whole => return trim_single_part(whole, job, sheet)
  }

  trim_strips(strips, direction, job, sheet)
}

// The part is all of the clean area, so only the bands that it has can be the first cuts.
fn trim_single_part(take tree: Tree, job: Job, sheet: Sheet) -> Tree {
  proved require fits_clean_area(tree, job, sheet) and tree is :part(_)
  claim is_for_whole_sheet(result, old tree, job, sheet)
  claim keeps_first_cut(result, old tree, job, sheet)
  claim never panics

  if not sheet.trim.runs(:vertical) { return trim_ends(tree, :horizontal, job, sheet) }
  if not sheet.trim.runs(:horizontal) { return trim_ends(tree, :vertical, job, sheet) }
  direction = job.first_cut else :horizontal
  trim_strips([Strip { size: sheet.clean_span(direction), tree }], direction, job, sheet)
}

// These are the strips that the first cuts make.
fn trim_strips(take strips: List<Strip>, direction: Direction, job: Job, sheet: Sheet) -> Tree {
  proved require suits_clean_area(:strips(direction, strips), job, sheet, direction)
  proved require rules.is_widest_first(:strips(direction, strips))
  claim is_for_whole_sheet(result, :strips(direction, old strips), job, sheet)
  claim keeps_first_cut(result, :strips(direction, old strips), job, sheet)
  claim never panics

  var trimmed = List<Strip>()
  for done, Strip { size, tree } in take strips {
    invariant trimmed.size == done and every i in 0..done {
      stands_for(trimmed[i], (old strips)[i], direction, job, sheet)
    }

    invariant every strip in trimmed {
      can_be_cut(
        strip.tree,
        job,
        direction.other(),
        rules.whole(sheet).span(direction.other()),
        strip.size,
        1,
      ) and rules.is_widest_first(strip.tree)
    }

    invariant room_taken(trimmed, job.blade_width)
      == room_taken((old strips)[..done], job.blade_width)
    invariant every piece: Int {
      trimmed.sum(strip => parts_for(strip.tree, piece))
        == (old strips)[..done].sum(strip => parts_for(strip.tree, piece))
    }

    trimmed.push(Strip { size, tree: trim_ends(tree, direction.other(), job, sheet) })
  }

  spec panel = between_bands(rules.whole(sheet), direction, sheet)
  proof strips_keep_their_parts(trimmed, old strips, 0, direction, panel, job, sheet)
  trim_ends(:strips(direction, trimmed), direction, job, sheet)
}

// Extends the tree's panel over the two bands that run along its cuts. The cut that frees its last
// strip also takes off the far band, so only a part needs a cut for that.
fn trim_ends(take tree: Tree, direction: Direction, job: Job, sheet: Sheet) -> Tree {
  proved require sheet.clean_span(direction) >= 1
  proved require tree is :part(_) or (tree is :strips(way, _) and way == direction)
  claim every panel: Region {
    is_trimmed_at(panel, result, old tree, direction, job, sheet)
  } by {
    if old tree is :strips(_, strips) {
      far_edge_is_ignored(
        strips,
        0,
        direction,
        panel.beyond(direction, sheet.trim.near(direction)),
        sheet.clean_span(direction),
        job.blade_width,
      )
    }
  }

  claim every breadth: Int, level: Int {
    if can_be_trimmed(old tree, job, sheet, direction, breadth, level) {
      can_be_cut(result, job, direction, rules.whole(sheet).span(direction), breadth, level)
    }
  }

  claim rules.is_widest_first(result) == rules.is_widest_first(old tree)
  claim every piece: Int { parts_for(result, piece) == parts_for(old tree, piece) }
  claim never panics

  if sheet.trim.far(direction) > 0 and tree is :part(piece) {
    tree = :strips(direction, [Strip { size: sheet.clean_span(direction), tree: :part(piece) }])
  }

  near = sheet.trim.near(direction)
  if near > 0 { :trim(direction, near - job.blade_width, tree) } else { tree }
}
