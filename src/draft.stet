// A tree of cuts for one sheet's clean area, in a form that's cheap to copy and to change. The cuts
// that take off the bands are added once it's finished.
import ./geometry { Direction, Distance, Length, max_length }
import ./job { Job, Sheet }
import ./layout { Part, Strip, Tree }
import ./plan { layout_of }
import ./proofs/first_cut { will_obey_first_cut_rule }
import ./proofs/reach { least_room, none_reaches_further, reach, reaches }
import ./rules
import ./tree {
  can_be_cut, can_cut_first, fits_clean_area, is_part_size, parts_for, room_taken,
  takes_off_no_band,
}

part draft/first_cut, draft/move, draft/shave, proofs/draft, proofs/move

// A panel. It's either a part, or is divided into strips, which are its children. Their cuts run
// the other way from its own.
data Node {
  parent: Size,
  level: Size,  // How often the direction changes on the way to this panel's cuts.
  direction: Direction,
  length: Int,   // The side that its cuts divide up.
  breadth: Int,  // The side that they run along, which is also its size as a strip of its parent.
  // The largest strip that it still has room for. Each strip takes its size and a blade's width, so
  // this is negative if the last one needs no cut, or one that hangs over the edge.
  room: Int,
  piece: Size? = none,
}

// The first node is the whole clean area, and each of the others comes after its parent.
pub type Draft { pub readonly sheet: Size, nodes: List<Node>, pub readonly part_area: Int = 0 }

// What's left of a panel beyond its last strip.
pub data Space { node: Size, level: Size, direction: Direction, room: Int, breadth: Int }

// A way to put a piece in the corner of a space. Its sides are named like a Node's.
pub data Fit {
  piece: Size,
  length: Int,
  breadth: Int,
  // If false, the first cut takes a strip of the piece's length from the space. If true, it runs
  // the other way, and takes one of the piece's breadth.
  is_crosswise: Bool,
}

// How many more levels of cuts it takes to free the piece.
pub fn Fit.levels(self, space: Space) -> Int {
  if @is_crosswise { 2 } else if @breadth < space.breadth { 1 } else { 0 }
}

// The piece has room in the space, lies in a way that it may, and can be freed within the limit.
pub spec fn Fit.suits(self, space: Space, job: Job) -> Bool {
  is_part_size(job, @piece, space.direction, @length, @breadth)
    and @length <= space.room
    and @breadth <= space.breadth
    and rules.allows_changes(job, space.level + @levels(space))
}

// A loose bound, which is only used to rule out overflow.
pub const most_part_area = 4 * max_length * max_length

// The draft describes cuts that the job allows, and that free parts of the right sizes. Only a new
// one has no parts.
pub spec fn Draft.is_valid(self, job: Job) -> Bool {
  opaque

  claim if result { @sheet < job.sheets.size and @node_count() > 0 }
  claim if result {
    0 <= @part_area <= most_part_area and (@part_area > 0) == (@node_count() > 1)
  } by {
    parts_fit_sheet(@nodes, job, @sheet)
    last_is_a_part(@nodes, job, @sheet)
  }

  is_shaped(@nodes, job, @sheet)
    and (@nodes.size == 1 or every node in @nodes { node.is_finished(job) })
    and @part_area == area_of_parts(@nodes)
}

pub spec fn Draft.is_in_use(self, job: Job) -> Bool { @is_valid(job) and @node_count() > 1 }

pub spec fn Draft.parts_for(self, piece: Int) -> Int {
  opaque

  claim result >= 0

  count_parts(@nodes, piece)
}

pub spec fn Draft.holds_the_same_as(self, other: Draft) -> Bool {
  @sheet == other.sheet
    and @part_area == other.part_area
    and every piece: Int { @parts_for(piece) == other.parts_for(piece) }
}

// The space that an uncut sheet offers, if its first cuts run in this direction.
pub fn whole_space(job: Job, sheet: Size, direction: Direction) -> Space {
  Space {
    node: 0,
    level: 0,
    direction,
    room: job.sheets[sheet].clean_span(direction),
    breadth: job.sheets[sheet].clean_span(direction.other()),
  }
}

pub fn Draft.new(job: Job, sheet: Size, direction: Direction) -> Draft {
  proved require sheet < job.sheets.size and can_cut_first(job, job.sheets[sheet], direction)
  claim result.is_valid(job) and result.sheet == sheet and result.part_area == 0
  claim result.node_count() == 1 and result.space(0) == whole_space(job, sheet, direction)
  claim every piece: Int { result.parts_for(piece) == 0 }

  Space { room, breadth, .. } = whole_space(job, sheet, direction)
  Draft { sheet, nodes: [Node { parent: 0, level: 0, direction, length: room, breadth, room }] }
}

pub fn Draft.node_count(self) -> Size { @nodes.size }

pub fn Draft.pieces(self) -> List<Size> {
  claim every piece: Size { result.count(each => each == piece) == @parts_for(piece) }

  @nodes.filter_map(node => node.piece)
}

pub proof fn Draft.area_is_that_of(self, pieces: [Size], job: Job) {
  require @is_in_use(job)
  require every piece: Size { pieces.count(each => each == piece) == @parts_for(piece) }
  claim @part_area == pieces.sum(piece => rules.piece_area(job, piece))

  spec own = @nodes.filter_map(node => node.piece)
  pieces_of_nodes(@nodes, job)
  same_counts(own, pieces)
}

pub proof fn Draft.has_real_pieces(self, job: Job) {
  require @is_valid(job)
  claim every piece: Size { piece < job.pieces.size or @parts_for(piece) == 0 }
}

// It has a piece, and its sheet could give any of its pieces by itself.
pub proof fn Draft.sheet_can_give(self, pieces: [Size], job: Job) {
  require @is_in_use(job)
  require every piece: Size { pieces.count(each => each == piece) == @parts_for(piece) }
  claim pieces.size > 0 and every piece in pieces {
    piece < job.pieces.size
      and rules.can_give(job.sheets[@sheet], job.pieces[piece], rules.may_change_direction(job))
  }

  @area_is_that_of(pieces, job)
  nodes_fit_sheet(@nodes, job, @sheet, @nodes.size)
  prove every piece in pieces {
    any node in @nodes { node.is_part_for(piece) }
  }
}

pub proof fn quantities_are_ignored(drafts: [Draft], job: Job, other: Job) {
  require job.has_the_sizes_of(other) and every draft in drafts { draft.is_fit_to_cut(job) }
  claim every draft in drafts { draft.is_fit_to_cut(other) }
}

// Hands the draft to a job that only differs in its stock, where the same sheet has this index.
pub fn Draft.renumber_sheet(edit self, sheet: Size, job: ProofOnly<Job>, other: ProofOnly<Job>) {
  proved require @is_fit_to_cut(job) and other == Job { ..job, sheets: other.sheets }
  proved require sheet < other.sheets.size and other.sheets[sheet] == job.sheets[@sheet]
  claim @is_fit_to_cut(other)

  @sheet = sheet
}

pub fn Draft.space(self, node: Size) -> Space? {
  Node { level, direction, room, breadth, .. } = @nodes[node]
  if room > 0 { Space { node, level, direction, room, breadth } } else { none }
}

// Any nodes that this adds come after the existing ones.
pub fn Draft.place(edit self, node: Size, fit: Fit, job: Job) {
  proved require @is_valid(job) and node < @node_count()
  proved require @space(node) is some(space) and fit.suits(space, job)
  proved require not fit.is_crosswise or @may_take(fit, job)
  claim @is_valid(job) and @sheet == old @sheet and @node_count() > old @node_count()
  claim if (old self).obeys_first_cut_rule(job) and (old self).may_take(fit, job) {
    @obeys_first_cut_rule(job)
  }

  claim @part_area == old @part_area + job.pieces[fit.piece].area()
  claim every piece: Int {
    @parts_for(piece) == (old self).parts_for(piece) + Int(piece == fit.piece)
  }

  claim every other in 0..old @node_count() {
    other == node or @space(other) == (old self).space(other)
  }

  claim never panics

  var last = node
  if fit.is_crosswise {
    last = @add_strip(last, @crosswise_strip(node, job), job)
    last = @add_strip(last, fit.breadth, job)
    last = @add_strip(last, fit.length, job)
  } else {
    last = @add_strip(last, fit.length, job)
    if fit.breadth < @nodes[node].breadth { last = @add_strip(last, fit.breadth, job) }
  }

  @make_part(last, fit.piece, proof_only(job))
}

// Has the strip that was just added be a part for the piece.
fn Draft.make_part(edit self, last: Size, piece: Size, job: ProofOnly<Job>) {
  proved require is_shaped(@nodes, job, @sheet) and 0 < last == @nodes.size - 1
  proved require @nodes[last].piece is none and @part_area == area_of_parts(@nodes)
  claim is_shaped(@nodes, job, @sheet) and @part_area == area_of_parts(@nodes)
  claim @nodes == (old @nodes).with_item_at(last, Node { ..(old @nodes)[last], piece, room: 0 })
  claim never panics

  @nodes[last].piece = piece
  @nodes[last].room = 0
  proof parts_fit_sheet(@nodes, job, @sheet)
  @part_area += @nodes[last].length * @nodes[last].breadth
}

fn Draft.add_strip(edit self, parent: Size, size: Int, job: Job) -> Size {
  proved require is_shaped(@nodes, job, @sheet) and parent < @nodes.size
  proved require 1 <= size <= @nodes[parent].room
  claim is_shaped(@nodes, job, @sheet)
  claim area_of_parts(@nodes) == area_of_parts(old @nodes)
  claim every piece: Int { @parts_for(piece) == (old self).parts_for(piece) }
  claim never panics

  Node { level, direction, breadth, .. } = @nodes[parent]
  @nodes[parent].room -= size + job.blade_width
  @nodes.push(Node {
    parent,
    level: level + 1,
    direction: direction.other(),
    length: breadth,
    breadth: size,
    room: breadth,
  })

  @nodes.size - 1
}

// Removes a node with all that's in it, and any panel that this leaves empty. The strips beyond it
// close the gap. Returns the pieces that it held. A draft with nothing left has no nodes.
pub fn Draft.remove(edit self, target: Size, job: Job) -> List<Size> {
  proved require @is_valid(job) and target < @node_count()
  claim @sheet == old @sheet
  claim if @node_count() == 0 { @part_area == 0 } else { target > 0 and @is_in_use(job) }
  claim every piece: Int {
    @parts_for(piece) + result.count(each => each == piece) == (old self).parts_for(piece)
  }

  claim every piece in result { piece < job.pieces.size }
  claim never panics
  claim terminates

  spec start = @nodes
  var top = target
  while top > 0 and @is_only_strip(top, job.blade_width) {
    invariant top <= target
    decreases top

    top = @nodes[top].parent
  }

  if top > 0 {
    @nodes[@nodes[top].parent].room += @nodes[top].breadth + job.blade_width
  }

  var pieces = List<Size>(), kept = top
  var new_index = List.filled_by(@nodes.size, index => if index < top { some(index) } else { none })
  spec var origins: List<Int> = range_list(0, top)
  proof parts_fit_sheet(start, job, @sheet)
  for index in top..@nodes.size {
    invariant top <= kept <= index and @nodes.size == start.size
    invariant every i in index..start.size { @nodes[i] == start[i] }
    invariant new_index.size == start.size and are_inverses(new_index, origins, index, top)
    invariant are_moved(@nodes[..kept], origins, start, top, job.blade_width)
    invariant keep_their_strips(@nodes[..kept], origins, start, index, top, job.blade_width)
    invariant @part_area == area_of_parts(@nodes[..kept]) + area_of_parts(start[index..])
    invariant 0 <= area_of_parts(@nodes[..kept])
    invariant every piece in pieces { piece < job.pieces.size }
    invariant every piece: Int {
      count_parts(@nodes[..kept], piece) + pieces.count(each => each == piece)
        == count_parts(start[..index], piece)
    }

    node = @nodes[index]
    spec before = @nodes[..kept]
    if index > top and new_index[node.parent] is some(parent) {
      @nodes[kept] = Node { ..node, parent }
      new_index[index] = kept
      kept += 1
      prove @nodes[..kept] == before + [Node { ..node, parent }]
      proof keeping_a_node(before, origins, start, index, top, parent, job, @sheet)
      spec origins = origins + [index]
    } else if node.piece is some(piece) {
      pieces.push(piece)
      @part_area -= node.length * node.breadth
    }
  }

  @nodes.truncate(kept)
  proof if_any_are_kept(@nodes, origins, start, top, job, @sheet)
  pieces
}

fn Draft.is_only_strip(self, index: Size, blade_width: Int) -> Bool {
  parent = @nodes[@nodes[index].parent]
  parent.room + @nodes[index].breadth + blade_width == parent.length
}

// If all of a panel's strips stop short of its far edge, moving that edge in turns their separate
// ends into one space. This does so wherever it can and `is_wanted` agrees.
pub fn Draft.tighten(edit self, job: Job, is_wanted: fn() -> Bool) {
  proved require @is_in_use(job)
  claim @is_in_use(job) and @holds_the_same_as(old self)
  claim if (old self).obeys_first_cut_rule(job) { @obeys_first_cut_rule(job) }
  claim never panics

  has_ends_to_join = @nodes.count(node => node.level == 1) > 1 and @slacks(job)[0] > 0
  may_wrap = job.first_cut is none  // Wrapping adds a first cut that runs the other way.
  is_wrapped = may_wrap and has_ends_to_join and @has_level_to_spare(job) and is_wanted()
  if is_wrapped { @wrap(job) }

  spec start = @nodes
  var slacks = @slacks(job)
  slacks[0] = 0
  for index in 1..@nodes.size {
    invariant are_slacks(slacks, start, job.blade_width) and slacks[0] == 0
    invariant is_tightened_up_to(index, @nodes, start, slacks, job)
    invariant has_true_rooms(@nodes, job.blade_width)
    invariant area_of_parts(@nodes) == area_of_parts(start)

    is_forced = is_wrapped and index == 1
    if slacks[index] > 0 and not is_forced and not is_wanted() { slacks[index] = 0 }
    parent = @nodes[index].parent
    proof strip_takes_room(@nodes, index, job.blade_width)
    @nodes[index].breadth -= slacks[index]
    @nodes[parent].room += slacks[index]
    @nodes[index].length -= slacks[parent]
    @nodes[index].room -= slacks[parent]
    proof strip_takes_room(@nodes, index, job.blade_width)
  }
}

// How much breadth each node could lose without touching a part or wasting a change of direction.
fn Draft.slacks(self, job: Job) -> List<Int> {
  proved require @is_in_use(job)
  claim are_slacks(result, @nodes, job.blade_width)
  claim never panics

  var slacks = @nodes.map(node => if node.piece is none { node.breadth } else { 0 })
  for done, node in @nodes[1..] {
    invariant every i in 0..slacks.size {
      slacks[i] >= 0 and (@nodes[i].piece is none or slacks[i] == 0)
    }

    invariant every i in 1..done + 1 {
      slacks[@nodes[i].parent] <= @nodes[i].unused(job.blade_width)
    }

    unused = if node.piece is none { node.room + job.blade_width } else { 0 }
    slacks[node.parent] = min(slacks[node.parent], unused)
  }

  proof panels_have_strips(@nodes, job, @sheet)

  // A strip that became its whole panel would use up changes of direction without a cut.
  if job.max_direction_changes is not none {
    for strip in @nodes[1..] {
      invariant are_slacks(slacks, @nodes, job.blade_width)

      panel = @nodes[strip.parent]
      would_span = panel.level > 0 and panel.length - slacks[panel.parent] == strip.breadth
      if would_span and strip.piece is none { slacks[panel.parent] = 0 }
    }
  }

  slacks
}

// The deepest node is a part, and the cut that frees it is one level up.
fn Draft.has_level_to_spare(self, job: Job) -> Bool {
  limit = job.max_direction_changes else return true
  @nodes.all(node => node.level <= limit)
}

// Makes the whole clean area the only strip of a new first node, so that it can be tightened too.
fn Draft.wrap(edit self, job: Job) {
  proved require @is_in_use(job) and every node in @nodes { rules.allows_changes(job, node.level) }
  claim @is_in_use(job) and @holds_the_same_as(old self)
  claim never panics

  Node { direction, length, breadth, .. } = @nodes[0]
  for index, edit node in @nodes {
    node.level += 1
    if index > 0 { node.parent += 1 }
  }

  @nodes.insert(0, Node {
    parent: 0,
    level: 0,
    direction: direction.other(),
    length: breadth,
    breadth: length,
    room: -job.blade_width,
  })

  proof wrapping(old @nodes, @nodes, job, @sheet)
}

pub fn Draft.tree(self, job: ProofOnly<Job>) -> Tree {
  proved require @is_in_use(job)
  claim fits_clean_area(result, job, job.sheets[@sheet]) and rules.is_widest_first(result)
  claim every piece: Int { parts_for(result, piece) == @parts_for(piece) }
  claim if @obeys_first_cut_rule(job) { will_obey_first_cut_rule(result, job, job.sheets[@sheet]) }
  claim reaches(
    result,
    @extent(job).width,
    @extent(job).height,
    job.sheets[@sheet],
    job.blade_width,
  )
  claim never panics

  spec closed = @closed_up(job)
  spec source = Source { nodes: @nodes, closed, job, sheet: @sheet }
  var strips = List.filled(@nodes.size, List<Strip>())
  for index in reverse 1..@nodes.size {
    invariant strips.size == @nodes.size
    invariant every i in 0..index {
      @nodes[i].can_have(strips[i], job)
        and room_taken(strips[i], job.blade_width) == taken(@nodes[index..], i, job.blade_width)
    }

    invariant every i in index..strips.size { strips[i].is_empty() }
    invariant every piece: Int {
      parts_in(strips, piece) == count_parts(@nodes[index..], piece)
    }

    invariant strips_reach(strips, index, closed, @nodes, job.blade_width)
    invariant are_first_strips(strips[0], @nodes, index)

    node = @nodes[index]
    spec before = strips
    proof strips_come_later(@nodes, job, @sheet, index)
    proof source.node_reaches(index, strips)
    tree = node.tree(replace(edit strips[index], []), job)
    prove node.is_reached_by(tree, closed[index], job.blade_width)
    strips[node.parent].push(Strip { size: node.breadth, tree })
    proof source.strip_reaches(index, before, strips)
  }

  proof strips_come_later(@nodes, job, @sheet, 0)
  proof source.node_reaches(0, strips)
  spec first_strips = strips[0]
  prove every piece: Int {
    parts_among(first_strips, piece) == count_parts(@nodes, piece)
  }

  whole = @nodes[0].tree(replace(edit strips[0], []), job)
  proof @first_strips_obey_the_rule(first_strips, whole, job)
  whole
}

fn Node.tree(self, take strips: List<Strip>, job: ProofOnly<Job>) -> Tree {
  proved require @is_finished(job) and @can_have(strips, job)
  proved require room_taken(strips, job.blade_width) <= @length + job.blade_width
  claim can_be_cut(result, job, @direction, @length, @breadth, @level)
    and rules.is_widest_first(result)
    and takes_off_no_band(result)
  claim every piece: Int {
    parts_for(result, piece) == Int(@is_part_for(piece)) + parts_among(old strips, piece)
  }

  claim @reaches_as_far_as(result, old strips, job.blade_width)
  claim if result is :strips(_, sorted) { is_permutation(sorted, old strips) }
  claim never panics

  if @piece is some(piece) { return :part(piece) }
  if strips is [Strip { size, tree: :part(piece) }] and size == @length { return :part(piece) }

  // With equal strips together, the saw's fence has to be moved less often.
  strips.sort_by(strip => -strip.size)
  proof none_reaches_further(strips, 0, @direction.other(), @breadth, job.blade_width)
  :strips(@direction, strips)
}
