// Looks for a good packing. Nothing here is trusted: the bench checks each tree that it proposes.
import ./job { Job }
import ./packing { Packing }
import ./style { Lie, Order, Stock, Style }

// The best of some greedy passes. If there's only one kind of piece, a pass that lays them all the
// same way makes a plain grid, so the result is never worse than that.
fn first_packing(job: Job) -> Packing {
  empty = Packing.new(job)
  var best = copy empty
  for style in plain_styles(job) {
    var packing = copy empty
    _ = packing.fill(job, style)
    if packing.rank() > best.rank() { best = packing }
  }

  best
}

fn plain_styles(job: Job) -> List<Style> {
  var styles = List<Style>()
  for order in Order.all {
    for stock in [Stock.largest, Stock.smallest] {
      for lie in Lie.all {
        is_repeat = (order != :area and job.pieces.size < 2)
          or (stock != :largest and job.sheets.size < 2)
          or (lie != :either and not job.pieces.any(piece => piece.may_turn))
        if not is_repeat { styles.push(Style { order, lie, stock }) }
      }
    }
  }

  styles
}

pub fn search(job: Job) -> Packing { first_packing(job) }
