// Puts a draft's parts on a smaller sheet, which packing/downsize.stet has picked.
//
// They usually keep their cuts, and their strips are just closed up. If that would swing the sheet
// against the first-cut rule, they get new cuts that begin with the chosen one.
part of draft

// The size of the smallest clean area that a draft could be moved to.
pub data Extent { width: Length, height: Length }

pub fn Extent.fits(self, sheet: Sheet) -> Bool { sheet.holds(@width, @height) }

// The side that cuts in this direction divide up.
pub fn Extent.span(self, direction: Direction) -> Length {
  if direction == :vertical { @width } else { @height }
}

// The same parts on a smaller sheet, lying the same way. The result may still break the first-cut
// rule, if no chosen cut can run between them.
pub fn Draft.moved_to(self, sheet: Size, job: Job) -> Draft {
  proved require @is_fit_to_cut(job) and sheet < job.sheets.size
  proved require rules.is_smaller(job.sheets[sheet], job.sheets[@sheet])
  proved require @extent(job).fits(job.sheets[sheet])
  claim result.is_in_use(job) and result.sheet == sheet
  claim every piece: Size { result.parts_for(piece) == @parts_for(piece) }
  claim job.first_cut is not none or result.part_area == @part_area
  claim never panics
  claim terminates

  closed = @closed_up_on(sheet, job)
  if closed.has_allowed_first_cut(job) { closed } else { @recut_on(sheet, job) else closed }
}

// A strip may be wider than its parts need, so this can be less than they cover where they lie.
pub fn Draft.extent(self, job: Job) -> Extent {
  proved require @is_in_use(job)
  claim never panics
  claim terminates

  Node { direction, length, breadth, .. } = @closed_up(job)[0]
  match direction {
    :vertical => Extent { width: length, height: breadth }
    :horizontal => Extent { width: breadth, height: length }
  }
}

// The nodes, each with the least length and breadth that would hold its strips. Their rooms aren't
// brought up to date.
fn Draft.closed_up(self, job: Job) -> List<Node> {
  proved require @is_in_use(job)
  claim is_closed_up(result, @nodes, job.blade_width)
  claim never panics
  claim terminates

  var nodes = @nodes.map(node => {
    if node.piece is none { Node { ..node, length: -job.blade_width, breadth: 0 } } else { node }
  })

  for index in reverse 1..nodes.size {
    // Strips come after their panels, so each node is complete by the time that it's reached.
    invariant is_closed_up_from(index, nodes, @nodes, job.blade_width)

    spec before = nodes
    proof strip_is_closed_up(nodes, @nodes, index, job, @sheet)
    Node { parent, length, breadth, .. } = nodes[index]
    nodes[parent].length += breadth + job.blade_width
    nodes[parent].breadth = max(nodes[parent].breadth, length)
    proof closing_a_strip(before, nodes, @nodes, index, job, @sheet)
  }

  nodes
}

// The same parts on a smaller sheet or their own, lying the same way, with their strips closed up.
// If it has less trim, its clean area may be the larger.
//
// A strip may then be the whole of its panel, which would use up changes of direction without a
// cut. So both are left out, and what's in the strip is cut from the panel's parent. That can turn
// the first cut against the job's choice, unless there's a band to begin with.
pub fn Draft.closed_up_on(self, sheet: Size, job: Job) -> Draft {
  proved require @is_in_use(job) and sheet < job.sheets.size
  proved require sheet == @sheet or rules.is_smaller(job.sheets[sheet], job.sheets[@sheet])
  proved require @extent(job).fits(job.sheets[sheet])
  claim result.is_in_use(job) and result.sheet == sheet and result.part_area == @part_area
  claim every piece: Int { result.parts_for(piece) == @parts_for(piece) }
  claim never panics
  claim terminates

  nodes = @closed_up(job)
  lone = lone_strips(nodes)
  spec source = Source { nodes: @nodes, closed: nodes, job, sheet: @sheet }
  proof source.lone_strips_are_alone(lone)

  spare = job.sheets[sheet]
  Node { direction, length, breadth, .. } = nodes[0]
  may_turn_first_cut = job.first_cut != direction or not spare.trim.runs(direction)
  if may_turn_first_cut
      and nodes is [_, Node { piece: some(piece), .. }]
      and length == spare.clean_span(direction)
      and breadth < spare.clean_span(direction.other()) {
    // The only part now spans the clean area the other way, so the cut that frees it comes first.
    var moved = Draft.new(job, sheet, direction.other())
    moved.place(0, Fit { piece, length: breadth, breadth: length, is_crosswise: false }, job)
    return moved
  }

  // The whole clean area has no parent, so a strip that's all of it takes its place.
  var top = 0
  while may_turn_first_cut
      and lone[top] is some(strip)
      and nodes[top].length == spare.clean_span(nodes[top].direction) {
    invariant source.can_be_top(top, job.sheets[sheet])
    decreases nodes.size - top

    top = strip
  }

  var moved = Draft.new(job, sheet, nodes[top].direction)
  var homes = List.filled<Size?>(nodes.size, none)  // The new node for each old one's strips.
  homes[top] = 0
  proof source.top_has_room(top, homes, moved.nodes[0], sheet)
  for index in top + 1..nodes.size {
    invariant is_shaped(moved.nodes, job, sheet) and moved.sheet == sheet

    // Each new panel has room for the strips that are still to come.
    invariant source.is_moved_up_to(index, homes, moved.nodes)
    invariant moved.part_area == area_of_parts(moved.nodes) == area_of_parts(@nodes[..index])
    invariant every piece: Int {
      count_parts(moved.nodes, piece) == count_parts(@nodes[..index], piece)
    }

    spec before = moved.nodes
    proof source.next_strip(index, homes, before)
    node = nodes[index]
    home = homes[node.parent] else continue
    if lone[index] is some(strip) and node.length == moved.nodes[home].breadth {
      proof source.leaving_out(index, strip, home, homes, before)
      homes[strip] = home
      continue
    }

    var last = moved.add_strip(home, node.breadth, job)
    if node.piece is some(piece) {
      // A part that spanned its old clean area has to be cut to length in a larger one.
      if node.length < moved.nodes[last].length { last = moved.add_strip(last, node.length, job) }
      moved.make_part(last, piece, proof_only(job))
      proof source.adding_a_part(index, homes, before, moved.nodes)
    } else {
      proof source.adding_a_panel(index, last, homes, before, moved.nodes)
      homes[index] = last
    }
  }

  prove every node in moved.nodes { node.is_finished(job) }
  moved
}

// For each closed-up node, its strip, if it has just one and that isn't a part.
fn lone_strips(nodes: [Node]) -> List<Size?> {
  proved require every node in nodes { node.parent < nodes.size }
  claim are_lone_strips(result, nodes)
  claim never panics

  var lone = List.filled<Size?>(nodes.size, none)
  for index in 1..nodes.size {
    Node { parent, breadth, piece, .. } = nodes[index]
    if piece is none and breadth == nodes[parent].length { lone[parent] = index }
  }

  lone
}

// The same parts on this sheet, with the chosen first cut running between them. The new cuts are
// checked, and not trusted.
fn Draft.recut_on(self, sheet: Size, job: Job) -> Draft? {
  proved require @is_fit_to_cut(job)
  proved require sheet < job.sheets.size and @extent(job).fits(job.sheets[sheet])
  claim if result is some(recut) {
    recut.is_in_use(job)
      and recut.sheet == sheet
      and every piece: Size { recut.parts_for(piece) == @parts_for(piece) }
  }

  claim never panics
  claim terminates

  if not job.may_change_direction() { return none }
  recut = try Draft.for_parts(layout_of(self, job).parts, job, sheet, try job.first_cut)
  (before, after) = (@pieces().sorted(), recut.pieces().sorted())

  // Each list has a piece once for each of its draft's parts.
  prove every piece: Size { before.count(each => each == piece) == @parts_for(piece) }

  // So equal lists mean that both drafts have as many parts for each piece.
  prove every piece: Size { after.count(each => each == piece) == recut.parts_for(piece) }
  if after == before { recut } else { none }
}

// A draft for the parts that begins in this direction, and makes each cut as early as it can. So it
// changes direction no more often than any other that begins that way. Any gaps are closed up.
fn Draft.for_parts(parts: [Part], job: Job, sheet: Size, direction: Direction) -> Draft? {
  proved require sheet < job.sheets.size and can_cut_first(job, job.sheets[sheet], direction)
  claim if result is some(draft) { draft.is_in_use(job) and draft.sheet == sheet }
  claim never panics
  claim terminates

  var draft = Draft.new(job, sheet, direction)
  var panels: List<(Size, List<Part>)> = [(0, copy parts)]
  for _ in 0..parts.size {  // Each of the panels is divided, so there are fewer of them than parts.
    invariant draft.is_being_recut(job, sheet)
    invariant every entry in panels { entry.0 < draft.nodes.size }

    (panel, inside) = panels.pop() else break
    way = draft.nodes[panel].direction
    for (size, group) in take strips_of(inside, way, job.blade_width) {
      invariant draft.is_being_recut(job, sheet) and panel < draft.nodes.size

      if not 1 <= size <= draft.nodes[panel].room { return none }
      var last = draft.add_strip(panel, size, job)
      [part] = group else {
        panels.push((last, group))
        continue
      }

      length = part.rect.span(way.other())
      if 1 <= length < draft.nodes[last].length { last = draft.add_strip(last, length, job) }
      draft.make_part(last, part.piece, proof_only(job))
    }
  }

  if draft.nodes.all(node => node.is_done(job)) { draft } else { none }
}

spec fn Draft.is_being_recut(self, job: Job, sheet: Int) -> Bool {
  @sheet == sheet and is_shaped(@nodes, job, sheet) and @part_area == area_of_parts(@nodes)
}

// Divides the parts wherever the blade could run between them. Returns each strip's size and parts.
fn strips_of(
  parts: [Part],
  direction: Direction,
  blade_width: Distance,
) -> List<(Int, List<Part>)> {
  var strips = List<(Int, List<Part>)>(), group = List<Part>(), start = 0, end = 0
  for part in parts.sorted_by(part => part.rect.start(direction)) {
    if not group.is_empty() and part.rect.start(direction) >= end + blade_width {
      strips.push((end - start, replace(edit group, [])))
    }

    if group.is_empty() { start = part.rect.start(direction) }
    end = max(end, part.rect.end(direction))
    group.push(part)
  }

  strips.push((end - start, group))
  strips
}

fn Node.is_done(self, job: Job) -> Bool {
  claim if result { @is_finished(job) }

  index = @piece
    else return i128(@room) + job.blade_width < @length
      and @level <= (job.max_direction_changes else @level)

  piece = job.pieces.get(index) else return false
  size = if @direction == :vertical { (@length, @breadth) } else { (@breadth, @length) }
  size == (piece.width, piece.height) or (piece.may_turn and size == (piece.height, piece.width))
}
