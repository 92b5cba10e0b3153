// Moves a draft to a smaller sheet.
part of draft

// The size of the smallest sheet that a draft could be moved to.
pub data Extent { width: Int, height: Int }

pub fn Extent.fits(self, sheet: Sheet) -> Bool { @width <= sheet.width and @height <= sheet.height }

// A strip may be wider than its parts need, so this can be less than they cover where they lie.
pub fn Draft.extent(self, job: Job) -> Extent {
  proved require @is_in_use(job)
  claim never panics

  Node { direction, length, breadth, .. } = @closed_up(job)[0]
  match direction {
    :vertical => Extent { width: length, height: breadth }
    :horizontal => Extent { width: breadth, height: length }
  }
}

// The nodes, each with the least length and breadth that would hold its strips. Their rooms aren't
// brought up to date.
fn Draft.closed_up(self, job: Job) -> List<Node> {
  proved require @is_in_use(job)
  claim never panics

  var nodes = @nodes.map(node => {
    if node.piece is none { Node { ..node, length: -job.blade_width, breadth: 0 } } else { node }
  })

  for index in reverse 1..nodes.size {
    Node { parent, length, breadth, .. } = nodes[index]
    nodes[parent].length += breadth + job.blade_width
    nodes[parent].breadth = max(nodes[parent].breadth, length)
  }

  nodes
}

// The same parts on a smaller sheet, lying the same way, with their strips closed up.
//
// A strip may then be the whole of its panel, which would use up changes of direction without a
// cut. So both are left out, and what's in the strip is cut from the panel's parent.
pub fn Draft.moved_to(self, sheet: Size, job: Job) -> Draft {
  proved require @is_in_use(job) and sheet < job.sheets.size
  proved require rules.is_smaller(job.sheets[sheet], job.sheets[@sheet])
  proved require @extent(job).fits(job.sheets[sheet])
  claim never panics
  claim terminates

  nodes = @closed_up(job)
  lone = lone_strips(nodes)

  // The whole sheet has no parent, so a strip that's all of it takes its place.
  var top = 0
  while lone[top] is some(strip)
      and nodes[top].length == job.sheets[sheet].rect().span(nodes[top].direction) {
    top = strip
  }

  var moved = Draft.new(job, sheet, nodes[top].direction)
  var homes = List.filled<Size?>(nodes.size, none)  // The new node for each old one's strips.
  homes[top] = 0
  for index in top + 1..nodes.size {
    node = nodes[index]
    home = homes[node.parent] else continue
    if lone[index] is some(strip) and node.length == moved.nodes[home].breadth {
      homes[strip] = home
    } else if node.piece is some(piece) {
      last = moved.add_strip(home, node.breadth, job)
      moved.make_part(last, piece, proof_only(job))
    } else {
      homes[index] = moved.add_strip(home, node.breadth, job)
    }
  }

  moved
}

// For each closed-up node, its strip, if it has just one and that isn't a part.
fn lone_strips(nodes: [Node]) -> List<Size?> {
  var lone = List.filled<Size?>(nodes.size, none)
  for index in 1..nodes.size {
    Node { parent, breadth, piece, .. } = nodes[index]
    if piece is none and breadth == nodes[parent].length { lone[parent] = index }
  }

  lone
}
