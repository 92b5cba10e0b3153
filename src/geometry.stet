// Rectangles on a sheet, and what one straight cut does to a rectangle.
//
// Lengths are whole numbers in a unit that the caller chooses, so all of the arithmetic is exact.

// This keeps every area within an Int. It's a kilometer, if the unit is a micrometer.
pub const max_length = 1_000_000_000

pub type Length = Int where 1 <= it <= max_length
pub type Distance = Int where 0 <= it <= max_length

// From a panel's top or left edge to the near side of the blade. It's negative if the blade hangs
// over that edge.
pub type Offset = Int where -max_length <= it <= max_length

// A horizontal cut runs along the sheet's width, and a vertical one along its height.
pub type Direction = horizontal | vertical

internal table Direction.other(self) -> Direction {
  :horizontal => :vertical
  :vertical   => :horizontal
}

// x and y are measured from the sheet's top left corner to the rectangle's.
pub data Rect { x: Distance, y: Distance, width: Distance, height: Distance }
  where x + width <= max_length and y + height <= max_length

pub fn Rect.area(self) -> Int {
  claim result == @width * @height

  @width * @height
}

// The side that cuts in this direction divide up.
internal fn Rect.span(self, direction: Direction) -> Distance {
  match direction {
    :horizontal => @height
    :vertical => @width
  }
}

// Where that side starts and ends, measured from the sheet's top or left edge.
internal fn Rect.start(self, direction: Direction) -> Distance {
  match direction {
    :horizontal => @y
    :vertical => @x
  }
}

internal fn Rect.end(self, direction: Direction) -> Int { @start(direction) + @span(direction) }

// The slice between two lines that run in this direction, measured from the top or left edge.
fn Rect.slice(self, direction: Direction, from: Distance, to: Distance) -> Rect {
  require from <= to <= @span(direction)

  match direction {
    :horizontal => Rect { ..self, y: @y + from, height: to - from }
    :vertical => Rect { ..self, x: @x + from, width: to - from }
  }
}

// One pass of the blade, from one edge of a panel to the opposite edge.
pub data Cut {
  panel: Rect,  // What's being cut: the whole sheet, or something that an earlier cut freed.
  direction: Direction,
  offset: Offset,  // From the panel's top or left edge to the near side of the blade.
  near: Rect?,  // What's left above the blade or to its left, or none if the offset is 0 or less.
  loss: Rect,  // What the blade removes.
  far: Rect?,  // What's left beyond the blade, or none if the blade reaches the panel's edge.
}

internal fn Rect.cut(self, direction: Direction, offset: Offset, blade_width: Distance) -> Cut {
  require -blade_width < offset < @span(direction)

  span = @span(direction)
  blade_end = min(offset + blade_width, span)
  Cut {
    panel: self,
    direction,
    offset,
    near: if offset > 0 { @slice(direction, 0, offset) } else { none },
    loss: @slice(direction, max(offset, 0), blade_end),
    far: if blade_end < span { @slice(direction, blade_end, span) } else { none },
  }
}
