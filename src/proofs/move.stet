// What stays true while a draft is closed up and moved to another sheet.
part of draft

// It's the same node, and no larger. A part keeps its size.
spec fn Node.is_within(self, other: Node) -> Bool {
  self == Node { ..other, length: @length, breadth: @breadth }
    and @length <= other.length
    and @breadth <= other.breadth
    and (@piece is none or self == other)
}

// Each panel is just long enough for its strips from `first` on, and as broad as the longest.
spec fn is_closed_up_from(first: Int, closed: [Node], nodes: [Node], blade_width: Int) -> Bool {
  closed.size == nodes.size
    and 1 <= first <= nodes.size
    and (every i in 0..nodes.size { closed[i].is_within(nodes[i]) })
    and (every i in first..nodes.size {
      closed[i].parent < i
        and 1 <= closed[i].length <= closed[closed[i].parent].breadth
        and closed[i].breadth >= 1
    })
    and every i in 0..nodes.size {
      if nodes[i].piece is none {
        closed[i].length + blade_width == taken(closed[first..], i, blade_width)
          and (closed[i].breadth == 0 or any j in first..nodes.size {
            closed[j].parent == i and closed[j].length == closed[i].breadth
          })
      }
    }
}

spec fn is_closed_up(closed: [Node], nodes: [Node], blade_width: Int) -> Bool {
  is_closed_up_from(1, closed, nodes, blade_width)
    and closed[0].length >= 1
    and closed[0].breadth >= 1
}

spec fn are_in_use(nodes: [Node], job: Job, sheet: Int) -> Bool {
  is_shaped(nodes, job, sheet) and nodes.size > 1 and every node in nodes { node.is_finished(job) }
}

// Narrower strips take less room.
proof fn takes_no_more(closed: [Node], nodes: [Node], parent: Int, blade_width: Int) {
  require closed.size == nodes.size and every i in 0..nodes.size { closed[i].is_within(nodes[i]) }
  claim taken(closed, parent, blade_width) <= taken(nodes, parent, blade_width)

  if nodes.size > 0 {
    takes_no_more(closed[..nodes.size - 1], nodes[..nodes.size - 1], parent, blade_width)
  }
}

// All of a panel's strips come after it, and it has at least one.
proof fn has_a_size(closed: [Node], nodes: [Node], at: Int, job: Job, sheet: Int) {
  require are_in_use(nodes, job, sheet) and 0 <= at < nodes.size
  require is_closed_up_from(at + 1, closed, nodes, job.blade_width)
  claim closed[at].length >= 1 and closed[at].breadth >= 1

  panels_have_strips(nodes, job, sheet)
}

proof fn strip_is_closed_up(closed: [Node], nodes: [Node], at: Int, job: Job, sheet: Int) {
  require are_in_use(nodes, job, sheet) and 1 <= at < nodes.size
  require is_closed_up_from(at + 1, closed, nodes, job.blade_width)

  spec parent = nodes[at].parent
  claim closed[at].length >= 1 and closed[at].breadth >= 1
  claim -job.blade_width <= closed[parent].length
  claim closed[parent].length + closed[at].breadth + job.blade_width <= nodes[parent].length

  has_a_size(closed, nodes, at, job, sheet)
  takes_no_more(closed[at..], nodes[at..], parent, job.blade_width)
}

proof fn closing_a_strip(
  before: [Node],
  after: [Node],
  nodes: [Node],
  at: Int,
  job: Job,
  sheet: Int,
) {
  require are_in_use(nodes, job, sheet) and 1 <= at < nodes.size
  require is_closed_up_from(at + 1, before, nodes, job.blade_width)

  spec parent = nodes[at].parent

  require after.size == before.size
  require every i in 0..after.size { i == parent or after[i] == before[i] }
  require after[parent]
    == Node { ..before[parent], length: after[parent].length, breadth: after[parent].breadth }
  require after[parent].length == before[parent].length + before[at].breadth + job.blade_width
  require after[parent].breadth == max(before[parent].breadth, before[at].length)

  claim is_closed_up_from(at, after, nodes, job.blade_width)

  strip_is_closed_up(before, nodes, at, job, sheet)
  prove after[at..] == [before[at]] + before[at + 1..]
}

// The nodes that a draft is being moved from, as they are and closed up.
spec data Source { nodes: [Node], closed: [Node], job: Job, sheet: Int }

spec fn Source.is_sound(self) -> Bool {
  are_in_use(@nodes, @job, @sheet) and is_closed_up(@closed, @nodes, @job.blade_width)
}

spec fn are_lone_strips(lone: [Size?], closed: [Node]) -> Bool {
  lone.size == closed.size and every i in 0..lone.size {
    if lone[i] is some(strip) {
      1 <= strip < closed.size
        and closed[strip].parent == i
        and closed[strip].piece is none
        and closed[strip].breadth == closed[i].length
    }
  }
}

// A strip that's as broad as its panel is long leaves no room for another.
proof fn Source.lone_strips_are_alone(self, lone: [Size?]) {
  require @is_sound() and are_lone_strips(lone, @closed)
  claim every i in 1..@closed.size {
    if lone[@closed[i].parent] is some(strip) { strip == i }
  } by {
    if lone[@closed[i].parent] is some(strip) and strip != i {
      two_strips_take_room(@closed[1..], min(i, strip) - 1, max(i, strip) - 1, @job.blade_width)
    }
  }
}

proof fn two_strips_take_room(nodes: [Node], a: Int, b: Int, blade_width: Int) {
  require 0 <= a < b < nodes.size and blade_width >= 0 and every node in nodes { node.breadth >= 1 }

  spec parent = nodes[a].parent
  claim nodes[a].share_of(parent, blade_width) + nodes[b].share_of(parent, blade_width)
    <= taken(nodes, parent, blade_width)
}

// The node has all of the parts in it, and could be the whole of this sheet.
spec fn Source.can_be_top(self, top: Int, sheet: Sheet) -> Bool {
  node = @nodes.get(top) else return false
  breadth = rules.clean(sheet).span(node.direction.other())
  @closed.size == @nodes.size
    and (every i in 0..top + 1 { @nodes[i].piece is none })
    and (every i in top + 1..@nodes.size { @nodes[i].parent >= top })
    and can_cut_first(@job, sheet, node.direction)
    and @closed[top].length <= rules.clean(sheet).span(node.direction)
    and @closed[top].breadth <= breadth
    and (breadth <= node.breadth or (top == 0 and rules.allows_changes(@job, 1)))
}

// The old panel's strips could be cut from this one, and its parts would keep their sizes. Only the
// first can be broader than it was, and then its parts can be cut to length.
spec fn Node.can_stand_for(self, closed: Node, original: Node, job: Job) -> Bool {
  @piece is none
    and original.piece is none
    and @direction == original.direction
    and @level <= original.level
    and closed.breadth <= @breadth
    and (@breadth <= original.breadth or (@level == 0 and rules.allows_changes(job, 1)))
}

// A node that's next in line either goes to its parent's home, or is a lone strip that's being left
// out, and already has a home of its own.
spec fn Source.are_homes(self, next: Int, homes: [Size?], moved: [Node]) -> Bool {
  homes.size == @closed.size == @nodes.size
    and 1 <= next <= @nodes.size
    and (every i in 0..@nodes.size {
      if homes[i] is some(home) {
        home < moved.size and moved[home].can_stand_for(@closed[i], @nodes[i], @job)
      }
    })
    and every i in next..@nodes.size {
      @nodes[i].parent < i
        and if @nodes[i].parent < next {
          (homes[i] is none) != (homes[@nodes[i].parent] is none)
        } else {
          homes[i] is none
        }
    }
}

// The room that the strip will take from a new panel.
spec fn Node.due_from(self, homes: [Size?], panel: Int, blade_width: Int) -> Int {
  is_due = @parent < homes.size and homes[@parent] is some(home) and home == panel
  if is_due { @breadth + blade_width } else { 0 }
}

spec fn due_from(strips: [Node], homes: [Size?], panel: Int, blade_width: Int) -> Int {
  strips.sum(strip => strip.due_from(homes, panel, blade_width))
}

// Each new panel has room for the strips that are due, and will be finished once it has them.
spec fn has_room_for(strips: [Node], homes: [Size?], moved: [Node], job: Job) -> Bool {
  every i, node in moved {
    if node.piece is none {
      0 <= node.room + job.blade_width - due_from(strips, homes, i, job.blade_width) < node.length
        and rules.allows_changes(job, node.level)
    } else {
      node.is_finished(job)
    }
  }
}

spec fn Source.is_moved_up_to(self, next: Int, homes: [Size?], moved: [Node]) -> Bool {
  opaque

  claim if result { homes.size == @nodes.size and 1 <= next <= @nodes.size }

  @are_homes(next, homes, moved) and has_room_for(@closed[next..], homes, moved, @job)
}

// Once a panel has a home, its strips are due there.
proof fn giving_a_home(strips: [Node], homes: [Size?], panel: Int, home: Size, blade_width: Int) {
  require 0 <= panel < homes.size and homes[panel] is none
  require every strip in strips { strip.level > 0 }
  claim every i: Int {
    due_from(strips, homes.with_item_at(panel, some(home)), i, blade_width)
      == due_from(strips, homes, i, blade_width)
        + if i == home { taken(strips, panel, blade_width) } else { 0 }
  }

  if strips.size > 0 {
    giving_a_home(strips[..strips.size - 1], homes, panel, home, blade_width)
  }
}

proof fn Source.strips_are_yet_to_come(self, next: Int, panel: Int) {
  require @is_sound() and 1 <= next <= panel + 1 <= @nodes.size and @nodes[panel].piece is none
  claim taken(@closed[next..], panel, @job.blade_width) == @closed[panel].length + @job.blade_width
  claim every strip in @closed[next..] { strip.level > 0 }

  prove taken(@closed[1..next], panel, @job.blade_width) == 0
}

proof fn one_less_is_due(at: Int, homes: [Size?], closed: [Node], blade_width: Int) {
  require 0 <= at < closed.size and blade_width >= 0 and every node in closed { node.breadth >= 1 }
  claim every i: Int {
    due_from(closed[at..], homes, i, blade_width) - closed[at].due_from(homes, i, blade_width)
      == due_from(closed[at + 1..], homes, i, blade_width)
      >= 0
  }
}

proof fn Source.top_has_room(self, top: Int, homes: [Size?], whole: Node, sheet: Size) {
  require @is_sound() and sheet < @job.sheets.size and @can_be_top(top, @job.sheets[sheet])
  require homes.size == @nodes.size and every i, home in homes {
    if i == top { home is some(0) } else { home is none }
  }

  require whole.is_whole(@job, sheet) and whole.room == whole.length
  require whole.direction == @nodes[top].direction
  claim @is_moved_up_to(top + 1, homes, [whole])
  claim area_of_parts(@nodes[..top + 1]) == 0
  claim every piece: Int { count_parts(@nodes[..top + 1], piece) == 0 }

  @strips_are_yet_to_come(top + 1, top)
}

// The next node either has room in its parent's home, or is a lone strip that needs nothing done.
proof fn Source.next_strip(self, at: Int, homes: [Size?], moved: [Node]) {
  require @is_sound() and @is_moved_up_to(at, homes, moved) and at < @nodes.size
  claim @closed[at].is_within(@nodes[at]) and @closed[at].parent < at
  claim if homes[@closed[at].parent] is some(home) {
    home < moved.size
      and 1 <= @closed[at].breadth <= moved[home].room
      and (@closed[at].piece is none or moved[home].breadth >= @nodes[at].length)
  } else {
    @nodes[at].piece is none and @is_moved_up_to(at + 1, homes, moved)
  }

  one_less_is_due(at, homes, @closed, @job.blade_width)
}

proof fn Source.leaving_out(self, at: Int, strip: Int, home: Size, homes: [Size?], moved: [Node]) {
  require @is_sound() and @is_moved_up_to(at, homes, moved) and at < @nodes.size
  require homes[@closed[at].parent] == some(home) and home < moved.size
  require 1 <= strip < @nodes.size and @closed[strip].parent == at and @closed[strip].piece is none
  require @closed[strip].breadth == @closed[at].length == moved[home].breadth
  require every i in 1..@nodes.size { @closed[i].parent != at or i == strip }

  spec after = homes.with_item_at(strip, some(home))
  claim @nodes[at].piece is none and @is_moved_up_to(at + 1, after, moved)

  prove @are_homes(at, homes, moved) and has_room_for(@closed[at..], homes, moved, @job)
  prove @nodes[at].piece is none and @closed[strip].length == @closed[at].breadth
  one_less_is_due(at, homes, @closed, @job.blade_width)
  @strips_are_yet_to_come(at + 1, strip)
  giving_a_home(@closed[at + 1..], homes, strip, home, @job.blade_width)
}

// The node has been cut from its parent's home, and no other old node has changed.
spec fn Source.is_added(self, at: Int, homes: [Size?], before: [Node], after: [Node]) -> Bool {
  strip = @closed.get(at) else return false
  strip.parent < homes.size
    and homes[strip.parent] is some(home)
    and home < before.size < after.size
    and (every i in 0..before.size { i == home or after[i] == before[i] })
    and after[home] == Node { ..before[home], room: after[home].room }
    and after[home].room == before[home].room - strip.breadth - @job.blade_width
    and after[before.size].is_strip_of(before[home])
    and after[before.size].breadth == strip.breadth
}

// The last new node is the part. It's either the strip itself, or has been cut to length from it.
spec fn Source.is_freed(self, at: Int, strip: Int, after: [Node]) -> Bool {
  part = after.last() else return false
  0 <= at < @closed.size
    and part.piece == @closed[at].piece
    and if strip == after.size - 1 {
      part.length == @closed[at].length
    } else {
      strip == after.size - 2
        and strip >= 0
        and part.is_strip_of(after[strip])
        and part.breadth == @closed[at].length < after[strip].length
        and after[strip].room == after[strip].length - part.breadth - @job.blade_width
    }
}

proof fn Source.adding_a_part(self, at: Int, homes: [Size?], before: [Node], after: [Node]) {
  require @is_sound() and @is_moved_up_to(at, homes, before)
  require @is_added(at, homes, before, after) and @closed[at].piece is not none
  require @is_freed(at, before.size, after)
  claim @is_moved_up_to(at + 1, homes, after)
}

proof fn Source.adding_a_panel(
  self,
  at: Int,
  last: Size,
  homes: [Size?],
  before: [Node],
  after: [Node],
) {
  require @is_sound() and @is_moved_up_to(at, homes, before)
  require @is_added(at, homes, before, after) and @closed[at].piece is none
  require last == before.size == after.size - 1
  require after[last].piece is none and after[last].room == after[last].length

  spec more_homes = homes.with_item_at(at, some(last))
  claim @is_moved_up_to(at + 1, more_homes, after)

  prove @are_homes(at, homes, before) and has_room_for(@closed[at..], homes, before, @job)
  one_less_is_due(at, homes, @closed, @job.blade_width)
  @strips_are_yet_to_come(at + 1, at)
  giving_a_home(@closed[at + 1..], homes, at, last, @job.blade_width)
  prove due_from(@closed[at + 1..], homes, last, @job.blade_width) == 0
}

// The node's tree reaches as far as its part or its strips do, along it and across it.
spec fn Node.reaches_as_far_as(self, tree: Tree, strips: [Strip], blade_width: Int) -> Bool {
  along = reach(tree, @direction, @length, blade_width)
  across = reach(tree, @direction.other(), @breadth, blade_width)
  if @piece is none {
    along + blade_width >= least_room(strips, @direction, blade_width) and every strip in strips {
      across >= reach(strip.tree, @direction.other(), @breadth, blade_width)
    }
  } else {
    along == @length and across == @breadth
  }
}

spec fn Node.is_reached_by(self, tree: Tree, closed: Node, blade_width: Int) -> Bool {
  reach(tree, @direction, @length, blade_width) >= closed.length
    and reach(tree, @direction.other(), @breadth, blade_width) >= closed.breadth
}

// The strips that have been made of the nodes from `first` on reach as far as those do closed up.
spec fn strips_reach(
  strips: [List<Strip>],
  first: Int,
  closed: [Node],
  nodes: [Node],
  blade_width: Int,
) -> Bool {
  opaque

  strips.size == closed.size == nodes.size
    and 1 <= first <= nodes.size
    and (every i in 0..first {
      least_room(strips[i], nodes[i].direction, blade_width)
        >= taken(closed[first..], i, blade_width)
    })
    and every j in first..nodes.size {
      nodes[j].parent >= first or any strip in strips[nodes[j].parent] {
        reach(strip.tree, nodes[j].direction, nodes[j].length, blade_width) >= closed[j].length
      }
    }
}

proof fn Source.node_reaches(self, at: Int, strips: [List<Strip>]) {
  require @is_sound() and 0 <= at < @nodes.size == strips.size
  require strips_reach(strips, at + 1, @closed, @nodes, @job.blade_width)

  spec node = @nodes[at]
  claim @closed[at].is_within(node) and @closed[at].length >= 1 and @closed[at].breadth >= 1
  claim if node.piece is none {
    least_room(strips[at], node.direction, @job.blade_width)
        >= @closed[at].length + @job.blade_width
      and any strip in strips[at] {
        reach(strip.tree, node.direction.other(), node.breadth, @job.blade_width)
          >= @closed[at].breadth
      }
  }

  if node.piece is none { @strips_are_yet_to_come(at + 1, at) }
}

proof fn Source.strip_reaches(self, at: Int, before: [List<Strip>], after: [List<Strip>]) {
  require @is_sound() and 1 <= at < @nodes.size and @nodes.size == before.size == after.size
  require strips_reach(before, at + 1, @closed, @nodes, @job.blade_width)

  spec parent = @nodes[at].parent

  require every i in 0..at { i == parent or after[i] == before[i] }
  require after[parent].last() is some(strip)
    and after[parent] == before[parent] + [strip]
    and strip.size == @nodes[at].breadth
    and @nodes[at].is_reached_by(strip.tree, @closed[at], @job.blade_width)

  claim strips_reach(after, at, @closed, @nodes, @job.blade_width)
}
