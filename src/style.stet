// The tastes that a greedy pass follows. No one style suits every job, so the search tries many.
import ./draft { Fit, Space }
import ./job { Job, Piece }

// Which pieces go first: those that are largest by this measure.
pub type Order = area | long_side | height | width

// How a piece that may turn should lie, wherever there's room for it to.
pub type Lie = either | wide | tall

// Which sheet to start, of those that a piece fits. The largest has the most clean area, and the
// smallest costs the least.
pub type Stock = largest | smallest | random

pub data Style {
  order: Order = :area,
  lie: Lie = :either,
  stock: Stock = :largest,
  may_cross: Bool = true,  // If false, there are no crosswise fits, so pieces line up in rows.
  disorder: F64 = 0.0,     // How much larger than it is a piece may be taken for, as a share.
  oversight: F64 = 0.0,    // The chance that a way to place a piece is passed over.
  // Pieces with at least this area go after the others, and smallest first. On short stock, a large
  // piece may spoil a sheet that smaller ones would fill.
  put_off_from: Int? = none,
  seed: u64 = 0,
  // Whether a sheet's chosen first cut may just take off its edge, so that the rest is cut
  // crosswise. draft/shave.stet says how.
  may_start_crosswise: Bool = false,
  // Whether a sheet may be started against the job's choice of first cut, and so be swung round.
  may_swing: Bool = false,
}

// A higher priority goes first.
pub fn Style.priority(self, job: Job, index: Size) -> F64 {
  piece = job.pieces[index]
  size = match @order {
    :area => F64(piece.area()).sqrt()
    :long_side => F64(piece.long_side())
    :height => F64(if piece.may_turn { piece.short_side() } else { piece.height })
    :width => F64(if piece.may_turn { piece.short_side() } else { piece.width })
  }

  priority = size * (1.0 + @disorder * @noise([index]))
  if @put_off_from is some(area) and piece.area() >= area { -priority } else { priority }
}

pub fn Style.sheet_priority(self, job: Job, sheet: Size, piece: Size) -> F64 {
  match @stock {
    :largest => F64(job.sheets[sheet].clean_area())
    :smallest => -F64(job.sheets[sheet].area())
    :random => @noise([sheet, piece])
  }
}

// Whether this way of laying the piece is only a last resort.
pub fn Style.dislikes(self, piece: Piece, is_turned: Bool) -> Bool {
  is_wide = (piece.width > piece.height) != is_turned
  piece.may_turn and @lie == if is_wide { Lie.tall } else { Lie.wide }
}

pub fn Style.overlooks(self, space: Space, fit: Fit) -> Bool {
  @noise([space.room, space.breadth, fit.length, Int(fit.is_crosswise)]) < @oversight
}

// A number from 0 up to 1, which looks random but only depends on the seed and the keys.
inline fn Style.noise(self, keys: [Int]) -> F64 {
  var hash = @seed
  for key in keys {
    hash = (hash ^ u64.wrap(key)) *% 0x9e37_79b9_7f4a_7c15
    hash = (hash ^ (hash >> 32)) *% 0x9e37_79b9_7f4a_7c15
  }

  F64(hash >> 32) / 4_294_967_296.0
}
