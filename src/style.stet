// The tastes that a greedy pass follows. No one style suits every job, so the search tries many.
import ./job { Piece }

// Which pieces go first: those that are largest by this measure.
pub type Order = area | long_side | height | width

// How a piece that may turn should lie, wherever there's room for it to.
pub type Lie = either | wide | tall

// Which sheet to start, of those that a piece fits.
pub type Stock = largest | smallest

pub data Style { order: Order = :area, lie: Lie = :either, stock: Stock = :largest }

// A higher priority goes first.
pub fn Style.priority(self, piece: Piece) -> F64 {
  match @order {
    :area => F64(piece.area()).sqrt()
    :long_side => F64(piece.long_side())
    :height => F64(if piece.may_turn { piece.short_side() } else { piece.height })
    :width => F64(if piece.may_turn { piece.short_side() } else { piece.width })
  }
}

pub fn Style.sheet_priority(self, area: Int) -> F64 {
  match @stock {
    :largest => F64(area)
    :smallest => -F64(area)
  }
}

// Whether this way of laying the piece is only a last resort.
pub fn Style.dislikes(self, piece: Piece, is_turned: Bool) -> Bool {
  is_wide = (piece.width > piece.height) != is_turned
  piece.may_turn and @lie == if is_wide { Lie.tall } else { Lie.wide }
}
