// A first cut that only shaves one unit off the sheet.
//
// A sheet may fill better if it's cut against the job's choice. It can still begin with the chosen
// cut, if that only takes off its edge and the limit allows the change of direction that follows.
//
// 1. A style that `may_start_crosswise` gives the sheet's first piece a crosswise fit.
// 2. A crosswise fit usually takes all of the room as one strip. But a strip that's the whole sheet
//    needs no cut, so the first stops one unit short, unless there's a band to take off instead.
// 3. That strip is filled like any other, by cuts that run the other way.
// 4. The search then calls `close_up_if_shaved`, so that the first cut frees any spare edge whole.
part of draft

// The widest strip that still leaves a first cut to make in this direction.
pub fn widest_first_strip(job: Job, sheet: Size, direction: Direction) -> Int {
  job.sheets[sheet].clean_span(direction) - Int(not job.sheets[sheet].trim.runs(direction))
}

// The size of the strip that a crosswise fit takes from the node.
fn Draft.crosswise_strip(self, node: Size, job: Job) -> Int {
  is_chosen_cut = @nodes.size == 1 and job.first_cut is not none
  if is_chosen_cut {
    widest_first_strip(job, @sheet, @nodes[0].direction)
  } else {
    @nodes[node].room
  }
}

// If the first cut only shaves the sheet's edge, this moves it in as far as the parts let it go.
pub fn Draft.close_up_if_shaved(edit self, job: Job) {
  proved require @is_fit_to_cut(job)
  claim @is_fit_to_cut(job) and @holds_the_same_as(old self)
  claim never panics
  claim terminates

  is_shaved = @nodes[1].breadth == @nodes[0].length - 1
  if not is_shaved { return }
  closed = @closed_up_on(@sheet, job)
  if closed.has_allowed_first_cut(job) { self = closed }
}
