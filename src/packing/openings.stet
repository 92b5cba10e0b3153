// The spaces that a fill has left to use, listed so that it's quick to find the best for a piece.
part of packing

// A space, and the index of the draft that it's in.
data Opening { draft: Size, space: Space }

type Openings {
  list: List<Opening> = [],
  narrowest: Int,       // No piece is narrower than this, so a space that is can be left out.
  ruled_out: Size = 0,  // This many at the front are known not to fit the current piece.
}

// In a large job, comparing every opening that a piece fits would take long and gain little.
const most_compared = 200

fn Openings.add(edit self, draft: Size, found: Space?) {
  if found is some(space) and min(space.room, space.breadth) >= @narrowest {
    @list.push(Opening { draft, space })
  }
}

fn Openings.add_from(edit self, index: Size, draft: Draft, first_node: Size) {
  claim is_extended(@list, old @list, index, draft, first_node, draft.node_count())
  claim never panics

  for node in first_node..draft.node_count() {
    invariant is_extended(@list, old @list, index, draft, first_node, node)

    @add(index, draft.space(node))
  }
}

fn Openings.take_best(
  edit self,
  job: Job,
  style: Style,
  piece: Size,
  edit work: Int,
) -> (Opening, Fit)? {
  proved require piece < job.pieces.size
  claim if result is some((opening, fit)) {
    (old @list).has(opening) and fit.piece == piece and fit.suits(opening.space, job)
  }

  claim every opening in @list { (old @list).has(opening) }
  claim every draft: Size, node: Size {
    times_listed(@list, draft, node)
        + Int(result is some((opening, _)) and opening.is_at(draft, node))
      == times_listed(old @list, draft, node)
  }

  claim work >= old work
  claim never panics except [add_work]

  short_side = job.pieces[piece].short_side()
  long_side = job.pieces[piece].long_side()
  var best: Candidate? = none
  var best_at = 0
  var first_fit = @list.size
  var first_seen = @list.size
  var spent = 0
  for at in reverse @ruled_out..@list.size {
    invariant is_permutation(@list, old @list) and 0 <= spent <= (@list.size - at) * (1 + fit_work)
    invariant if best is some(candidate) {
      first_fit <= best_at < @list.size
        and candidate.fit.piece == piece
        and candidate.fit.suits(@list[best_at].space, job)
    }

    first_seen = at
    space = @list[at].space
    might_fit =
      (min(space.room, space.breadth) >= short_side) & (max(space.room, space.breadth) >= long_side)
    spent += 1
    if not might_fit { continue }
    spent += fit_work
    candidate = best_fit(job, style, piece, space) else continue

    // Gather those that fit at the back.
    first_fit -= 1
    @list.swap(at, first_fit)
    if candidate.beats(best) { (best, best_at) = (candidate, first_fit) }
    if @list.size - first_fit == most_compared { break }
  }

  add_work(edit work, spent)
  @rule_out(first_seen, first_fit)

  fit = try best?.fit
  (@list.swap_remove(best_at), fit)
}

// Moves these openings in front of any that haven't been seen, so that they aren't looked at again.
inline fn Openings.rule_out(edit self, from: Size, to: Size) {
  for i in 0..min(from - @ruled_out, to - from) {
    invariant is_permutation(@list, old @list)

    @list.swap(@ruled_out + i, to - 1 - i)
  }

  @ruled_out += to - from
}
