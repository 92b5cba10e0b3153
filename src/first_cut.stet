// How a draft stands to the job's choice of first cut.
part of draft

// If there's no band to take off, it has to stop short of the far edge, or there would be no cut.
pub fn widest_first_strip(job: Job, sheet: Size, direction: Direction) -> Int {
  job.sheets[sheet].clean_span(direction) - Int(not job.sheets[sheet].trim.runs(direction))
}

// If the first cut only shaves the sheet's edge, this moves it in as far as the parts let it go.
pub fn Draft.close_up_if_shaved(edit self, job: Job) {
  proved require @is_in_use(job) and @keeps_to_choice(job)
  claim @is_in_use(job) and @keeps_to_choice(job) and @holds_the_same_as(old self)
  claim never panics
  claim terminates

  if @nodes[1].breadth != @nodes[0].length - 1 { return }
  closed = @moved_to(@sheet, job)
  if closed.keeps_to_choice(job) { self = closed }
}

// Whether its sheet has to be swung round, because its first cut runs against the job's choice.
pub fn Draft.is_swung(self, job: Job) -> Bool {
  direction = job.first_cut else return false
  is_one_part = @nodes.size == 2 and @part_area == job.sheets[@sheet].area()
  not is_one_part and not @begins_with_cut(direction, job)
}

// It begins as the job chose, unless one of its first strips is a part that leaves no such cut.
pub fn Draft.keeps_to_choice(self, job: Job) -> Bool {
  direction = job.first_cut else return true
  span = job.sheets[@sheet].rect().span(direction)
  @begins_with_cut(direction, job)
    or @nodes.any(
      node => node.level == 1 and node.piece is not none and node.span(direction) == span
    )
}

// The side that cuts in this direction divide up.
fn Node.span(self, direction: Direction) -> Int {
  if direction == @direction { @length } else { @breadth }
}

// A strip that's the whole clean area needs no cut, unless there's a band beside it.
fn Draft.begins_with_cut(self, direction: Direction, job: Job) -> Bool {
  whole = @nodes[0]
  whole.direction == direction
    and (job.sheets[@sheet].trim.runs(direction)
      or @nodes.all(node => node.level != 1 or node.breadth < whole.length))
}
