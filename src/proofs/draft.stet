// What a draft's nodes have to be like, and lemmas about them.
part of draft

// The room that the node takes from this parent. The first node is nobody's strip.
spec fn Node.share_of(self, parent: Int, blade_width: Int) -> Int {
  if @level > 0 and @parent == parent { @breadth + blade_width } else { 0 }
}

spec fn taken(nodes: [Node], parent: Int, blade_width: Int) -> Int {
  nodes.sum(node => node.share_of(parent, blade_width))
}

spec fn Node.part_area(self) -> Int {
  if @piece is none { 0 } else { @length * @breadth }
}

spec fn area_of_parts(nodes: [Node]) -> Int { nodes.sum(node => node.part_area()) }

spec fn Node.is_part_for(self, piece: Int) -> Bool { @piece is some(index) and index == piece }

spec fn count_parts(nodes: [Node], piece: Int) -> Int {
  nodes.count(node => node.is_part_for(piece))
}

spec fn Node.is_whole(self, job: Job, sheet: Int) -> Bool {
  stock = job.sheets.get(sheet) else return false
  @level == 0
    and @parent == 0
    and @piece is none
    and can_cut_first(job, stock, @direction)
    and @length == rules.clean(stock).span(@direction)
    and @breadth == rules.clean(stock).span(@direction.other())
}

spec fn Node.is_strip_of(self, parent: Node) -> Bool {
  parent.piece is none
    and @level == parent.level + 1
    and @direction != parent.direction
    and @length == parent.breadth
}

spec fn Node.is_in_range(self, blade_width: Int) -> Bool {
  1 <= @length <= max_length
    and 1 <= @breadth <= max_length
    and -blade_width <= @room <= @length
    and (@piece is none or @room == 0)
}

// The nodes make a tree on this sheet.
spec fn is_linked(nodes: [Node], job: Job, sheet: Int) -> Bool {
  nodes.size > 0
    and nodes[0].is_whole(job, sheet)
    and (every i in 0..nodes.size {
      nodes[i].is_in_range(job.blade_width) and nodes[i].level <= i
    })
    and every i in 1..nodes.size {
      nodes[i].parent < i and nodes[i].is_strip_of(nodes[nodes[i].parent])
    }
}

// Each panel's room is what its strips have left.
spec fn has_true_rooms(nodes: [Node], blade_width: Int) -> Bool {
  every i in 0..nodes.size {
    if nodes[i].piece is none {
      nodes[i].room == nodes[i].length - taken(nodes, i, blade_width)
    }
  }
}

// This holds even while a piece is being placed.
spec fn is_shaped(nodes: [Node], job: Job, sheet: Int) -> Bool {
  is_linked(nodes, job, sheet) and has_true_rooms(nodes, job.blade_width)
}

// It's either a part of the right size, or has strips, at a level that the job allows.
spec fn Node.is_finished(self, job: Job) -> Bool {
  if @piece is some(piece) {
    is_part_size(job, piece, @direction, @length, @breadth)
  } else {
    @room + job.blade_width < @length and rules.allows_changes(job, @level)
  }
}

// A node's area, if each side were longer by a blade's width. Its strips' add up to no more.
spec fn Node.padded_area(self, blade_width: Int) -> Int {
  (@length + blade_width) * (@breadth + blade_width)
}

// The padded area of the strips in these nodes that are cut from panels before `end`.
spec fn area_hanging_from(nodes: [Node], end: Int, blade_width: Int) -> Int {
  nodes.sum(node => if node.parent < end { node.padded_area(blade_width) } else { 0 })
}

// So no total of their areas can overflow.
proof fn parts_fit_sheet(nodes: [Node], job: Job, sheet: Int) {
  require is_shaped(nodes, job, sheet)
  claim 0 <= area_of_parts(nodes) <= most_part_area

  opened_up_to(nodes, job, sheet, nodes.size)
}

// Replacing panels by their strips, one at a time, never adds to the area.
proof fn opened_up_to(nodes: [Node], job: Job, sheet: Int, end: Int) {
  require is_shaped(nodes, job, sheet) and 1 <= end <= nodes.size
  claim area_of_parts(nodes[..end]) + area_hanging_from(nodes[end..], end, job.blade_width)
    <= nodes[0].padded_area(job.blade_width)
  decreases end

  strips_fit_panel(nodes, job, sheet, end - 1)
  if end > 1 { opened_up_to(nodes, job, sheet, end - 1) }
}

proof fn strips_fit_panel(nodes: [Node], job: Job, sheet: Int, at: Int) {
  require is_shaped(nodes, job, sheet) and 0 <= at < nodes.size

  spec blade_width = job.blade_width
  spec later = nodes[at + 1..]
  claim nodes[at].part_area() + area_hanging_from(later, at + 1, blade_width)
    <= area_hanging_from(later, at, blade_width) + nodes[at].padded_area(blade_width)

  spec side = nodes[at].breadth + blade_width
  strips_come_later(nodes, job, sheet, at)
  sum_scaled(
    later,
    side,
    node => node.share_of(at, blade_width),
    node => if node.parent == at { node.padded_area(blade_width) } else { 0 },
  )
  prove area_hanging_from(later, at + 1, blade_width)
    == area_hanging_from(later, at, blade_width) + side * taken(later, at, blade_width)
  prove if nodes[at].piece is not none { taken(later, at, blade_width) == 0 }
  scaling_keeps_order(taken(later, at, blade_width), nodes[at].length + blade_width, side)
}

// While `remove` moves nodes up, each one that's kept has an origin, which is its old index.
spec fn are_inverses(new_index: [Size?], origins: [Int], done: Int, top: Int) -> Bool {
  (every at, origin in origins {
    0 <= origin < min(done, new_index.size)
      and origin != top
      and new_index[origin] is some(same)
      and same == at
  })
    and every origin, moved in new_index {
      if moved is some(at) { at < origins.size and origins[at] == origin }
    }
}

// The nodes that are kept have their old parents, and the parent of `top` has its room back.
spec fn are_moved(kept: [Node], origins: [Int], start: [Node], top: Int, blade_width: Int) -> Bool {
  kept.size == origins.size and 0 <= top < start.size and every at in 0..kept.size {
    0 <= origins[at] < start.size
      and (at == 0) == (origins[at] == 0)
      and kept[at].level <= at
      and kept[at].is_like(start[origins[at]])
      and kept[at].room == start[origins[at]].room + start[top].share_of(origins[at], blade_width)
      and kept[at].parent < max(at, 1)
      and origins[kept[at].parent] == start[origins[at]].parent
  }
}

spec fn Node.is_like(self, other: Node) -> Bool {
  self == Node { ..other, parent: @parent, room: @room }
}

// They have all of the strips that they had among the first `done` nodes, apart from `top`.
spec fn keep_their_strips(
  kept: [Node],
  origins: [Int],
  start: [Node],
  done: Int,
  top: Int,
  blade_width: Int,
) -> Bool {
  0 <= top < start.size and 0 <= done <= start.size and every at in 0..origins.size {
    taken(kept, at, blade_width)
      == taken(start[..done], origins[at], blade_width)
        - if top < done { start[top].share_of(origins[at], blade_width) } else { 0 }
  }
}

proof fn keeping_a_node(
  kept: [Node],
  origins: [Int],
  start: [Node],
  index: Int,
  top: Int,
  parent: Size,
  job: Job,
  sheet: Int,
) {
  require is_linked(start, job, sheet) and 0 <= top < index < start.size
  require are_moved(kept, origins, start, top, job.blade_width)
  require keep_their_strips(kept, origins, start, index, top, job.blade_width)
  require parent < origins.size and origins[parent] == start[index].parent
  require every at in 0..origins.size { at == parent or origins[at] != origins[parent] }

  spec more = kept + [Node { ..start[index], parent }]
  claim are_moved(more, origins + [index], start, top, job.blade_width)
  claim keep_their_strips(more, origins + [index], start, index + 1, top, job.blade_width)

  prove taken(more, kept.size, job.blade_width) == 0
  prove taken(start[..index + 1], index, job.blade_width) == 0
}

// A strip takes some of its parent's room, and any other strip takes more than a blade's width.
proof fn strip_takes_room(nodes: [Node], at: Int, blade_width: Int) {
  require 0 <= at < nodes.size and nodes[at].level > 0 and blade_width >= 0
  require every node in nodes { node.breadth >= 1 }

  spec by_others = taken(nodes, nodes[at].parent, blade_width) - nodes[at].breadth - blade_width
  claim by_others == 0 or by_others > blade_width
}

proof fn if_any_are_kept(
  kept: [Node],
  origins: [Int],
  start: [Node],
  top: Int,
  job: Job,
  sheet: Int,
) {
  require is_shaped(start, job, sheet) and 0 <= top < start.size
  require start.size == 1 or every node in start { node.is_finished(job) }
  require are_moved(kept, origins, start, top, job.blade_width)
  require keep_their_strips(kept, origins, start, start.size, top, job.blade_width)
  require top == 0
    or taken(start, start[top].parent, job.blade_width) != start[top].breadth + job.blade_width
  claim if top > 0 and kept.size > 0 {
    is_shaped(kept, job, sheet) and kept.size > 1 and every node in kept { node.is_finished(job) }
  }

  if top > 0 and kept.size > 0 {
    strip_takes_room(start, top, job.blade_width)
    prove is_linked(kept, job, sheet)
  }
}

proof fn panels_have_strips(nodes: [Node], job: Job, sheet: Int) {
  require is_shaped(nodes, job, sheet) and every node in nodes { node.is_finished(job) }
  claim every i in 0..nodes.size {
    nodes[i].piece is not none or any j in 1..nodes.size { nodes[j].parent == i }
  }
}

proof fn last_is_a_part(nodes: [Node], job: Job, sheet: Int) {
  require is_shaped(nodes, job, sheet)
  require nodes.size == 1 or every node in nodes { node.is_finished(job) }
  claim (area_of_parts(nodes) > 0) == (nodes.size > 1)

  spec last = nodes.size - 1
  strips_come_later(nodes, job, sheet, last)
}

spec fn Node.unused(self, blade_width: Int) -> Int {
  if @piece is none { @room + blade_width } else { 0 }
}

// Each panel can lose this much breadth and keep some, and each of its strips that much length.
spec fn are_slacks(slacks: [Int], nodes: [Node], blade_width: Int) -> Bool {
  slacks.size == nodes.size
    and (every i in 0..nodes.size {
      0 <= slacks[i] < nodes[i].breadth and (nodes[i].piece is none or slacks[i] == 0)
    })
    and every i in 1..nodes.size {
      nodes[i].parent < i and slacks[nodes[i].parent] <= nodes[i].unused(blade_width)
    }
}

// The nodes before `done` have lost their own slacks, and their parents'.
spec fn is_tightened_up_to(
  done: Int,
  nodes: [Node],
  start: [Node],
  slacks: [Int],
  job: Job,
) -> Bool {
  nodes.size == start.size == slacks.size and every i in 0..nodes.size {
    node = nodes[i]
    shorter = if i < done { slacks.get(start[i].parent) else 0 } else { 0 }
    narrower = if i < done { slacks[i] } else { 0 }
    node == Node { ..start[i], length: node.length, breadth: node.breadth, room: node.room }
      and node.length == start[i].length - shorter
      and node.breadth == start[i].breadth - narrower
      and node.room >= start[i].room - shorter
      and node.is_in_range(job.blade_width)
      and node.is_finished(job)
  }
}

// It's the same node, one level down and one place on.
spec fn Node.is_lowered(self, before: Node) -> Bool {
  self == Node { ..before, level: @level, parent: @parent }
    and @level == before.level + 1
    and @parent == if before.level == 0 { 0 } else { before.parent + 1 }
}

proof fn wrapping(before: [Node], after: [Node], job: Job, sheet: Int) {
  require is_shaped(before, job, sheet)
  require every node in before {
    node.is_finished(job) and rules.allows_changes(job, node.level)
  }

  require after.size == before.size + 1
  require every i in 0..before.size { after[i + 1].is_lowered(before[i]) }
  require after[0].is_whole(job, sheet) and after[0].direction != before[0].direction
  require after[0].room == -job.blade_width
  claim is_shaped(after, job, sheet) and every node in after { node.is_finished(job) }
  claim area_of_parts(after) == area_of_parts(before)
  claim every piece: Int { count_parts(after, piece) == count_parts(before, piece) }

  panels_have_strips(before, job, sheet)
  lowering(before, after[1..], job.blade_width)
  prove every i in 1..after.size { after[i].is_lowered(before[i - 1]) }
  prove taken(after, 0, job.blade_width) == after[1].breadth + job.blade_width
  prove every i in 1..after.size {
    taken(after, i, job.blade_width) == taken(before, i - 1, job.blade_width)
  }
}

proof fn lowering(before: [Node], after: [Node], blade_width: Int) {
  require after.size == before.size and every i in 0..before.size { after[i].is_lowered(before[i]) }
  claim area_of_parts(after) == area_of_parts(before)
  claim every piece: Int { count_parts(after, piece) == count_parts(before, piece) }
  claim every parent: Size {
    taken(after, parent + 1, blade_width) == taken(before, parent, blade_width)
  }

  if before.size > 0 {
    lowering(before[..before.size - 1], after[..after.size - 1], blade_width)
  }
}

// These strips could be cut from the node, if it had the room. A part has none.
spec fn Node.can_have(self, strips: [Strip], job: Job) -> Bool {
  (@piece is none or strips.size == 0) and every strip in strips {
    can_be_cut(strip.tree, job, @direction.other(), @breadth, strip.size, @level + 1)
      and rules.is_widest_first(strip.tree)
      and takes_off_no_band(strip.tree)
  }
}

spec fn parts_among(strips: [Strip], piece: Int) -> Int {
  strips.sum(strip => parts_for(strip.tree, piece))
}

spec fn parts_in(lists: [List<Strip>], piece: Int) -> Int {
  lists.sum(strips => parts_among(strips, piece))
}

proof fn strips_come_later(nodes: [Node], job: Job, sheet: Int, at: Int) {
  require is_linked(nodes, job, sheet) and 0 <= at < nodes.size
  claim taken(nodes[at + 1..], at, job.blade_width) == taken(nodes, at, job.blade_width)
}

proof fn pieces_of_nodes(nodes: [Node], job: Job) {
  require every node in nodes { node.is_finished(job) }

  spec pieces = nodes.filter_map(node => node.piece)
  claim every piece: Size {
    pieces.count(each => each == piece) == count_parts(nodes, piece)
  }

  claim pieces.sum(piece => rules.piece_area(job, piece)) == area_of_parts(nodes)

  if nodes.last() is some(last) { pieces_of_nodes(nodes[..nodes.size - 1], job) }
}

proof fn same_counts(a: [Size], b: [Size]) {
  require every piece: Size {
    a.count(each => each == piece) == b.count(each => each == piece)
  }

  claim is_permutation(a, b)

  prove every piece in a + b { a.count_of(piece) == b.count_of(piece) }
}

// These strips have been made of the first node's, among the nodes from `first` on.
spec fn are_first_strips(strips: [Strip], nodes: [Node], first: Int) -> Bool {
  0 <= first
    and (every strip in strips {
      any node in nodes { node.level == 1 and node.breadth == strip.size }
    })
    and every i in first..nodes.size {
      if nodes[i].level == 1 and nodes[i].piece is not none {
        any strip in strips { strip.tree is :part(_) and strip.size == nodes[i].breadth }
      }
    }
}

proof fn Draft.first_strips_obey_the_rule(self, strips: [Strip], tree: Tree, job: Job) {
  require @is_in_use(job) and strips.size > 0 and are_first_strips(strips, @nodes, 1)
  require if tree is :strips(way, sorted) {
    way == @nodes[0].direction and is_permutation(sorted, strips)
  } else {
    tree is :part(_) and strips.size == 1 and strips[0].size == @nodes[0].length
  }

  claim if @obeys_first_cut_rule(job) { will_obey_first_cut_rule(tree, job, job.sheets[@sheet]) }
}

// No node is larger than the clean area.
proof fn nodes_fit_sheet(nodes: [Node], job: Job, sheet: Int, end: Int) {
  require is_shaped(nodes, job, sheet) and 1 <= end <= nodes.size

  spec clean = rules.clean(job.sheets[sheet])
  claim every i in 0..end {
    nodes[i].length <= clean.span(nodes[i].direction)
      and nodes[i].breadth <= clean.span(nodes[i].direction.other())
  }

  decreases end

  if end > 1 {
    nodes_fit_sheet(nodes, job, sheet, end - 1)
    strip_takes_room(nodes, end - 1, job.blade_width)
  }
}
