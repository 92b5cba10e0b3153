// How a draft stands to the job's choice of first cut.
//
// A draft is swung if it begins against that choice. The first-cut rule allows that, but only if a
// part runs right across the sheet. So a draft that obeys the rule may be swung or not.
part of draft

// It begins as the job chose, unless one of its first strips is a part that leaves no such cut. A
// draft with no parts has yet to begin.
pub spec fn Draft.obeys_first_cut_rule(self, job: Job) -> Bool {
  opaque

  claim if job.first_cut is none or @node_count() <= 1 { result }

  direction = job.first_cut else return true
  if @nodes.size <= 1 { return true }
  sheet = job.sheets.get(@sheet) else return false
  span = rules.whole(sheet).span(direction)
  (@nodes[0].direction == direction
      and every node in @nodes { node.level != 1 or node.breadth < span })
    or any node in @nodes { node.is_part_across(direction, span) }
}

pub spec fn Draft.is_fit_to_cut(self, job: Job) -> Bool {
  @is_in_use(job) and @obeys_first_cut_rule(job)
}

// A new draft whose first cuts run this way will obey the rule once it has this fit.
pub spec fn Fit.can_open(self, job: Job, sheet: Sheet, direction: Direction) -> Bool {
  chosen = job.first_cut else return true
  span = rules.whole(sheet).span(chosen)
  (direction == chosen and @length < span)
    or (not @is_crosswise
      and @breadth == rules.clean(sheet).span(direction.other())
      and span == if direction == chosen { @length } else { @breadth })
}

pub spec fn Draft.may_take(self, fit: Fit, job: Job) -> Bool {
  @node_count() > 1
    or (job.sheets.get(@sheet) is some(sheet)
      and @nodes.first() is some(whole)
      and fit.can_open(job, sheet, whole.direction))
}

// Whether its sheet has to be swung round, because its first cut runs against the job's choice.
pub fn Draft.is_swung(self, job: Job) -> Bool {
  proved require @is_valid(job)
  claim never panics

  direction = job.first_cut else return false
  is_one_part = @nodes.size == 2 and @part_area == job.sheets[@sheet].area()
  not is_one_part and not @begins_with_cut(direction, job)
}

// Whether it obeys the rule: it isn't swung, or it has to be.
pub fn Draft.has_allowed_first_cut(self, job: Job) -> Bool {
  proved require @is_in_use(job)
  claim result == @obeys_first_cut_rule(job)
  claim never panics

  direction = job.first_cut else return true
  span = job.sheets[@sheet].rect().span(direction)
  @begins_with_cut(direction, job) or @nodes.any(node => node.is_part_across(direction, span))
}

// Its first cuts only take off the sheet's edges, so all of its parts are in one strip.
pub fn Draft.has_one_strip(self) -> Bool { @nodes.count(node => node.level == 1) == 1 }

// A strip that's the whole sheet needs no cut. One that's only the whole clean area does.
fn Draft.begins_with_cut(self, direction: Direction, job: Job) -> Bool {
  span = job.sheets[@sheet].rect().span(direction)
  @nodes[0].direction == direction and @nodes.all(node => node.level != 1 or node.breadth < span)
}

// It's one of the first strips, and a part that has this span for cuts in this direction.
fn Node.is_part_across(self, direction: Direction, span: Int) -> Bool {
  own_span = if direction == @direction { @length } else { @breadth }
  @level == 1 and @piece is not none and own_span == span
}
