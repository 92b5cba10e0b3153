// What the caller asks for.
import ./geometry { Direction, Distance, Length, Rect }

pub data Piece {
  name: Text = "",
  width: Length,
  height: Length,
  quantity: Size = 1,
  may_turn: Bool = false,  // If false, its width always lies along the sheet's width.
}

// The width of the rough band along each edge, which no part may include. The blade runs in the
// band, so this includes the blade's width.
pub data Trim { top: Distance = 0, bottom: Distance = 0, left: Distance = 0, right: Distance = 0 }

// One size of stock. The quantity costs nothing, so it can be huge if the supply is unlimited.
pub data Sheet {
  name: Text = "",
  width: Length,
  height: Length,
  quantity: Size = 1,
  trim: Trim = Trim {},  // What's inside the bands is the sheet's clean area.
}

// The smallest leftover that's worth keeping, whichever way around it lies.
pub data UsefulSize { width: Distance = 0, height: Distance = 0 }

pub data Job {
  pieces: List<Piece>,
  sheets: List<Sheet>,
  blade_width: Distance,
  max_direction_changes: Size? = none,  // For each sheet. There's no limit if it's none.
  useful_size: UsefulSize = UsefulSize {},
  first_cut: Direction? = none,  // The way that each sheet's first cut runs. It's either if none.
}

// If not, a sheet can only be cut into strips, and only the bands along those can come off.
internal fn Job.may_change_direction(self) -> Bool { @max_direction_changes != some(0) }

// The same job with fewer of each piece and sheet, rounded down.
internal fn Job.divided_by(self, divisor: Int) -> Job {
  require divisor >= 1
  claim @has_the_sizes_of(result) and result.has_the_sizes_of(self)

  Job {
    ..self,
    pieces: @pieces.map(piece => Piece { ..piece, quantity: piece.quantity / divisor }),
    sheets: @sheets.map(sheet => Sheet { ..sheet, quantity: sheet.quantity / divisor }),
  }
}

// They have the same pieces, sheets and rules for cutting, but perhaps in other quantities.
internal spec fn Job.has_the_sizes_of(self, other: Job) -> Bool {
  @blade_width == other.blade_width
    and @max_direction_changes == other.max_direction_changes
    and @first_cut == other.first_cut
    and @pieces.size == other.pieces.size
    and @sheets.size == other.sheets.size
    and (every i, piece in @pieces {
      other.pieces[i] == Piece { ..piece, quantity: other.pieces[i].quantity }
    })
    and every i, sheet in @sheets {
      other.sheets[i] == Sheet { ..sheet, quantity: other.sheets[i].quantity }
    }
}

pub fn Piece.area(self) -> Int { @width * @height }

internal fn Piece.short_side(self) -> Int { min(@width, @height) }

internal fn Piece.long_side(self) -> Int { max(@width, @height) }

pub fn Trim.all_round(width: Distance) -> Trim {
  Trim { top: width, bottom: width, left: width, right: width }
}

// Of the two bands that run in this direction, the one at the top or the left.
internal fn Trim.near(self, direction: Direction) -> Distance {
  match direction {
    :horizontal => @top
    :vertical => @left
  }
}

internal fn Trim.far(self, direction: Direction) -> Distance {
  match direction {
    :horizontal => @bottom
    :vertical => @right
  }
}

// Whether any band runs in this direction.
internal fn Trim.runs(self, direction: Direction) -> Bool {
  @near(direction) > 0 or @far(direction) > 0
}

// The whole area, bands included.
pub fn Sheet.area(self) -> Int { @width * @height }

internal fn Sheet.rect(self) -> Rect { Rect { x: 0, y: 0, width: @width, height: @height } }

// The side of the clean area that cuts in this direction divide up. It's 0 or less if there's none.
internal fn Sheet.clean_span(self, direction: Direction) -> Int {
  @rect().span(direction) - @trim.near(direction) - @trim.far(direction)
}

internal fn Sheet.clean_area(self) -> Int {
  max(@clean_span(:vertical), 0) * max(@clean_span(:horizontal), 0)
}

// Whether a rectangle of this size fits in the clean area.
internal fn Sheet.holds(self, width: Int, height: Int) -> Bool {
  if width > @width or height > @height { return false }  // This saves a look at the trim.
  width <= @clean_span(:vertical) and height <= @clean_span(:horizontal)
}

// How far each of the sheet's bands reaches into a rectangle on it.
internal fn Sheet.trim_of(self, rect: Rect) -> Trim {
  Trim {
    top: (@trim.top - rect.y).clamp(0, rect.height),
    bottom: (rect.y + rect.height - (@height - @trim.bottom)).clamp(0, rect.height),
    left: (@trim.left - rect.x).clamp(0, rect.width),
    right: (rect.x + rect.width - (@width - @trim.right)).clamp(0, rect.width),
  }
}

internal fn UsefulSize.is_met_by(self, width: Int, height: Int) -> Bool {
  (width >= @width and height >= @height) or (width >= @height and height >= @width)
}
