// What the caller asks for.
import ./geometry { Distance, Length, Rect }

pub data Piece {
  name: Text = "",
  width: Length,
  height: Length,
  quantity: Size = 1,
  may_turn: Bool = false,  // If false, its width always lies along the sheet's width.
}

// One size of stock. The quantity costs nothing, so it can be huge if the supply is unlimited.
pub data Sheet { name: Text = "", width: Length, height: Length, quantity: Size = 1 }

// The smallest leftover that's worth keeping, whichever way around it lies.
pub data UsefulSize { width: Distance = 0, height: Distance = 0 }

pub data Job {
  pieces: List<Piece>,
  sheets: List<Sheet>,
  blade_width: Distance,
  max_direction_changes: Size? = none,  // For each sheet. There's no limit if it's none.
  useful_size: UsefulSize = UsefulSize {},
}

pub fn Piece.area(self) -> Int { @width * @height }

internal fn Piece.short_side(self) -> Int { min(@width, @height) }

internal fn Piece.long_side(self) -> Int { max(@width, @height) }

pub fn Sheet.area(self) -> Int { @width * @height }

internal fn Sheet.rect(self) -> Rect { Rect { x: 0, y: 0, width: @width, height: @height } }

internal fn UsefulSize.is_met_by(self, width: Int, height: Int) -> Bool {
  (width >= @width and height >= @height) or (width >= @height and height >= @width)
}
