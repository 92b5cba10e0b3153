// Finds new cuts for parts that are already laid out. The result is checked, and not trusted.
part of draft

// A draft for the parts that begins in this direction, and makes each cut as early as it can. So it
// changes direction no more often than any other that begins that way. Any gaps are closed up.
pub fn Draft.recut(parts: [Part], job: Job, sheet: Size, direction: Direction) -> Draft? {
  proved require sheet < job.sheets.size and can_cut_first(job, job.sheets[sheet], direction)
  claim if result is some(draft) { draft.is_in_use(job) and draft.sheet == sheet }
  claim never panics
  claim terminates

  var draft = Draft.new(job, sheet, direction)
  var panels: List<(Size, List<Part>)> = [(0, copy parts)]
  for _ in 0..parts.size {  // Each of the panels is divided, so there are fewer of them than parts.
    invariant draft.is_being_recut(job, sheet)
    invariant every entry in panels { entry.0 < draft.nodes.size }

    (panel, inside) = panels.pop() else break
    way = draft.nodes[panel].direction
    for (size, group) in take strips_of(inside, way, job.blade_width) {
      invariant draft.is_being_recut(job, sheet) and panel < draft.nodes.size

      if not 1 <= size <= draft.nodes[panel].room { return none }
      var last = draft.add_strip(panel, size, job)
      [part] = group else {
        panels.push((last, group))
        continue
      }

      length = part.rect.span(way.other())
      if 1 <= length < draft.nodes[last].length { last = draft.add_strip(last, length, job) }
      draft.make_part(last, part.piece, proof_only(job))
    }
  }

  if draft.nodes.all(node => node.is_done(job)) { draft } else { none }
}

spec fn Draft.is_being_recut(self, job: Job, sheet: Int) -> Bool {
  @sheet == sheet and is_shaped(@nodes, job, sheet) and @part_area == area_of_parts(@nodes)
}

// Divides the parts wherever the blade could run between them. Returns each strip's size and parts.
fn strips_of(
  parts: [Part],
  direction: Direction,
  blade_width: Distance,
) -> List<(Int, List<Part>)> {
  var strips = List<(Int, List<Part>)>(), group = List<Part>(), start = 0, end = 0
  for part in parts.sorted_by(part => part.rect.start(direction)) {
    if not group.is_empty() and part.rect.start(direction) >= end + blade_width {
      strips.push((end - start, replace(edit group, [])))
    }

    if group.is_empty() { start = part.rect.start(direction) }
    end = max(end, part.rect.end(direction))
    group.push(part)
  }

  strips.push((end - start, group))
  strips
}

fn Node.is_done(self, job: Job) -> Bool {
  claim if result { @is_finished(job) }

  index = @piece
    else return i128(@room) + job.blade_width < @length
      and @level <= (job.max_direction_changes else @level)

  piece = job.pieces.get(index) else return false
  size = if @direction == :vertical { (@length, @breadth) } else { (@breadth, @length) }
  size == (piece.width, piece.height) or (piece.may_turn and size == (piece.height, piece.width))
}
