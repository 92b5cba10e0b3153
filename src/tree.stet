// A tree of cuts, and the sequence that carries it out.
import ./bench { Bench, whole_sheet }
import ./geometry { Direction, Length, Offset }
import ./job { Job, Sheet }
import ./layout { Layout, Strip, Tree }
import ./rules { Action, Region, calls_for, strips_call_for }

part proofs/tree

// A panel on the bench, and what's to become of it.
data Task { panel: Size, tree: read Tree, place: ProofOnly<Place> }

// Whether the job lets this tree be carried out on a panel. The panel's cuts run in this direction,
// divide up its length, and come after `level` changes of direction.
pub spec fn can_be_cut(
  tree: Tree,
  job: Job,
  direction: Direction,
  length: Int,
  breadth: Int,
  level: Int,
) -> Bool {
  match tree {
    :part(piece) => is_part_size(job, piece, direction, length, breadth)
    :strips(way, strips) => way == direction
      and rules.allows_changes(job, level)
      and room_taken(strips, job.blade_width) <= length + job.blade_width
      and every strip in strips {
        can_be_cut(strip.tree, job, direction.other(), breadth, strip.size, level + 1)
      }
    :trim(way, offset, rest) => way == direction
      and rules.allows_changes(job, level)
      and 0 < offset + job.blade_width < length
      and can_be_cut(rest, job, direction, length - offset - job.blade_width, breadth, level)
  }
}

pub spec fn is_part_size(
  job: Job,
  piece: Int,
  direction: Direction,
  length: Int,
  breadth: Int,
) -> Bool {
  if direction == :vertical {
    rules.is_size_of(job, piece, length, breadth)
  } else {
    rules.is_size_of(job, piece, breadth, length)
  }
}

pub spec fn room_taken(strips: [Strip], blade_width: Int) -> Int {
  strips.sum(strip => strip.size + blade_width)
}

pub spec fn fits_sheet(tree: Tree, job: Job, sheet: Int) -> Bool {
  job.sheets.get(sheet) is some(stock) and fits_whole_sheet(tree, job, stock)
}

pub spec fn fits_whole_sheet(tree: Tree, job: Job, sheet: Sheet) -> Bool {
  can_be_cut(tree, job, :vertical, sheet.width, sheet.height, 0)
    or can_be_cut(tree, job, :horizontal, sheet.height, sheet.width, 0)
}

// The sheet has a clean area, and the job lets it be trimmed if its first cuts run this way.
pub spec fn can_cut_first(job: Job, sheet: Sheet, direction: Direction) -> Bool {
  Region { width, height, .. } = rules.clean(sheet)
  min(width, height) >= 1
    and (rules.allows_changes(job, 1) or not sheet.trim.runs(direction.other()))
}

pub spec fn takes_off_no_band(tree: Tree) -> Bool {
  match tree {
    :part(_) => true
    :strips(_, strips) => every strip in strips { takes_off_no_band(strip.tree) }
    :trim(_, _, _) => false
  }
}

pub spec fn suits_clean_area(tree: Tree, job: Job, sheet: Sheet, direction: Direction) -> Bool {
  clean = rules.clean(sheet)
  takes_off_no_band(tree)
    and can_cut_first(job, sheet, direction)
    and can_be_cut(tree, job, direction, clean.span(direction), clean.span(direction.other()), 0)
}

pub spec fn fits_clean_area(tree: Tree, job: Job, sheet: Sheet) -> Bool {
  suits_clean_area(tree, job, sheet, :vertical) or suits_clean_area(tree, job, sheet, :horizontal)
}

pub spec fn parts_for(tree: Tree, piece: Int) -> Int {
  match tree {
    :part(index) => Int(index == piece)
    :strips(_, strips) => strips.sum(strip => parts_for(strip.tree, piece))
    :trim(_, _, rest) => parts_for(rest, piece)
  }
}

// Makes every cut at one level of the tree before any at the next. So the whole sequence changes
// direction no more often than the tree's deepest branch does.
pub fn lay_out(job: Job, sheet: Size, take tree: Tree) -> Layout {
  proved require fits_sheet(tree, job, sheet)
  claim result.sheet == sheet and result.tree == old tree and rules.is_sound(result, job)
  claim every piece: Int {
    result.parts.count(part => part.piece == piece) == parts_for(old tree, piece)
  }

  claim never panics
  claim terminates

  var bench = Bench.new(job.sheets[sheet], job.blade_width)
  var waiting = Deque<Task>()
  spec whole = first_place(tree, job, job.sheets[sheet])
  waiting.push_back(Task { panel: whole_sheet, tree, place: proof_only(whole) })
  while waiting.pop_front() is some(task) {
    invariant bench.sheet == job.sheets[sheet] and are_ready(waiting.items(), bench, job)
    invariant every action: Action {
      times_in_all(waiting.items(), bench, action)
        == calls_for(tree, whole.region, job.blade_width, action)
    }

    invariant every piece: Int {
      parts_in_all(waiting.items(), bench, piece) == parts_for(tree, piece)
    }

    decreases panels_to_go(waiting.items())

    match task.tree {
      :part(piece) => bench.set_aside(task.panel, piece)
      :strips(direction, strips) =>
        cut_strips(edit bench, edit waiting, task, direction, strips, proof_only(job))
      :trim(direction, offset, rest) =>
        cut_band(edit bench, edit waiting, task, direction, offset, rest, proof_only(job))
    }
  }

  bench.finish(job, sheet, tree)
}

// Takes a band off the task's panel. The strips beside it are at its level, so they're cut next.
fn cut_band(
  edit bench: Bench,
  edit waiting: Deque<Task>,
  task: Task,
  direction: Direction,
  offset: Offset,
  rest: Tree,
  job: ProofOnly<Job>,
) {
  from rest
  proved require are_ready(waiting.items(), bench, job)
  proved require is_next(task.panel, task.place, waiting.items(), bench)
  proved require task.tree == :trim(direction, offset, rest) and suits(task.tree, task.place, job)
  claim bench.sheet == old bench.sheet and are_ready(waiting.items(), bench, job)
  claim every action: Action {
    times_in_all(waiting.items(), bench, action)
      == times_in_all(old waiting.items(), old bench, action)
        + calls_for(task.tree, task.place.region, job.blade_width, action)
  }

  claim every piece: Int {
    parts_in_all(waiting.items(), bench, piece)
      == parts_in_all(old waiting.items(), old bench, piece) + parts_for(rest, piece)
  }

  claim panels_to_go(waiting.items()) == panels_to_go(old waiting.items()) + panel_count(rest)
  claim never panics

  bench.trim(task.panel, direction, offset)
  spec place = task.place.beyond(offset + job.blade_width)
  waiting.push_front(Task { panel: task.panel, tree: rest, place: proof_only(place) })
}

// Divides the task's panel, and adds a task for each strip.
fn cut_strips(
  edit bench: Bench,
  edit waiting: Deque<Task>,
  task: Task,
  direction: Direction,
  strips: [Strip],
  job: ProofOnly<Job>,
) {
  from strips
  proved require are_ready(waiting.items(), bench, job)
  proved require is_next(task.panel, task.place, waiting.items(), bench)
  proved require task.tree is :strips(way, all) and way == direction and all == strips
  proved require suits(task.tree, task.place, job)
  claim bench.sheet == old bench.sheet and are_ready(waiting.items(), bench, job)
  claim adds_strips(
    strips,
    strips.size,
    task.place,
    task.place,
    old waiting.items(),
    old bench,
    waiting.items(),
    bench,
  )
  claim never panics

  spec var left: Place = task.place
  var rest: Size? = task.panel
  for at, strip in strips {
    invariant bench.sheet == old bench.sheet and are_ready(waiting.items(), bench, job)
    invariant has_room(left, task.place, strips[at..], job.blade_width)
    invariant at == strips.size
      or (rest is some(panel) and is_next(panel, left, waiting.items(), bench))
    invariant adds_strips(
      strips,
      at,
      task.place,
      left,
      old waiting.items(),
      old bench,
      waiting.items(),
      bench,
    )

    proof strip_fits(strips, at, job.blade_width)
    panel = rest else panic("the strips don't fit in their panel")
    rest = cut_strip(edit bench, panel, direction, strip.size)
    waiting.push_back(Task { panel, tree: strip.tree, place: proof_only(left.strip(strip.size)) })
    spec left = left.beyond(strip.size + job.blade_width)
  }
}

// Returns the panel that's left over. A strip that takes the whole panel needs no cut.
fn cut_strip(edit bench: Bench, panel: Size, direction: Direction, size: Length) -> Size? {
  if size == bench.rect(panel).span(direction) { none } else { bench.cut(panel, direction, size) }
}
