// How one sheet is cut, and what comes of it.
import ./geometry { Cut, Direction, Length, Offset, Rect }
import ./job { Trim }

// What becomes of a panel.
pub type Tree =
  // It's a part, for the piece with this index.
  | part(Size)
  // Parallel cuts divide it into strips, starting from its top or left edge. Whatever is beyond the
  // last strip is a remnant.
  | strips(Direction, List<Strip>)
  // A cut at this offset takes off its top or left band, and the tree is for what's beyond the
  // blade. Anything on the near side is a remnant.
  | trim(Direction, Offset, Tree)

pub data Strip { size: Length, tree: Tree }

pub data Part {
  piece: Size,  // Its index in the job's pieces.
  rect: Rect,
  is_turned: Bool,
}

pub data Remnant {
  rect: Rect,
  is_useful: Bool,       // It has a clean area, and that meets the job's useful size.
  trim: Trim = Trim {},  // How far each of the sheet's bands reaches into it.
}

pub data Layout {
  sheet: Size,  // Its index in the job's sheets.
  tree: Tree,
  cuts: List<Cut>,  // In the order to make them.
  parts: List<Part>,
  remnants: List<Remnant>,  // Largest first.
}

pub fn Layout.part_area(self) -> Int {
  claim result == @parts.sum(part => part.rect.width * part.rect.height)

  @parts.sum(part => part.rect.area())
}

pub fn Layout.remnant_area(self) -> Int {
  claim result == @remnants.sum(remnant => remnant.rect.width * remnant.rect.height)

  @remnants.sum(remnant => remnant.rect.area())
}

pub fn Layout.blade_loss(self) -> Int {
  claim result == @cuts.sum(cut => cut.loss.width * cut.loss.height)

  @cuts.sum(cut => cut.loss.area())
}
