// A sheet that's being cut up. The only way to make a Layout is to make its cuts here, one at a
// time, so the rules hold whatever chooses the cuts.
import ./geometry { Cut, Direction, Distance, Length, Offset, Rect }
import ./job { Job, Piece, Sheet, UsefulSize }
import ./layout { Layout, Part, Remnant, Tree }
import ./rules { Action, Region }

// Something that's lying loose, and the piece that it's been set aside for, if any.
type Panel { rect: Rect, piece: Size? = none }

pub type Bench {
  pub readonly sheet: Sheet,
  pub readonly blade_width: Distance,
  panels: List<Panel>,
  cuts: List<Cut>,
  direction_changes: Size,
}
  claim rules.can_be_followed(@sheet, @cuts, @blade_width)
  claim every rect: Rect {
    rules.on_hand(@sheet, @cuts, rect) == @panels.count(panel => panel.rect == rect)
  }
  claim @sheet.width * @sheet.height
    == @panels.sum(panel => rules.area(panel.rect)) + @cuts.sum(cut => rules.area(cut.loss))
  claim every x: Int, y: Int {
    @panels.count(panel => rules.covers(panel.rect, x, y))
        + @cuts.count(cut => rules.covers(cut.loss, x, y))
      == if 0 <= x < @sheet.width and 0 <= y < @sheet.height { 1 } else { 0 }
  }
  claim @direction_changes == rules.direction_changes(@cuts)
  claim @direction_changes <= @cuts.size

// Panels are known by their numbers, and this is the one that a new bench starts with.
pub const whole_sheet = 0

pub fn Bench.new(take sheet: Sheet, blade_width: Distance) -> Bench {
  panels: List<Panel> = [Panel { rect: sheet.rect() }]
  Bench { sheet, blade_width, panels, cuts: [], direction_changes: 0 }
}

// The panel is lying there, and hasn't been set aside.
pub spec fn Bench.is_free(self, panel: Int, region: Region) -> Bool {
  0 <= panel < @panels.size
    and @panels[panel].piece is none
    and rules.region_of(@panels[panel].rect) == region
}

spec fn Panel.is_kept_by(self, action: Action) -> Bool {
  @piece is some(piece) and rules.is_keeping(action, @rect, piece)
}

pub spec fn Bench.times_done(self, action: Action) -> Int {
  @cuts.count(cut => rules.is_cut(action, cut)) + @panels.count(panel => panel.is_kept_by(action))
}

pub spec fn Bench.parts_for(self, piece: Int) -> Int {
  @panels.count(panel => panel.piece is some(index) and index == piece)
}

// How often the direction will have changed, if the next cut runs this way.
pub spec fn Bench.changes_to_cut(self, direction: Direction) -> Int {
  @direction_changes + Int(@cuts.last() is some(previous) and previous.direction != direction)
}

// Nothing has been done that the job doesn't allow.
pub spec fn Bench.is_allowed_by(self, job: Job) -> Bool {
  rules.allows_changes(job, @direction_changes) and every panel in @panels {
    if panel.piece is some(piece) {
      rules.is_size_of(job, piece, panel.rect.width, panel.rect.height)
    }
  }
}

pub fn Bench.rect(self, panel: Size) -> Rect { @panels[panel].rect }

// Cuts a panel in two. The near side keeps its number, and this returns the far side's, if the
// blade leaves one.
pub fn Bench.cut(edit self, panel: Size, direction: Direction, offset: Length) -> Size? {
  cut = @panels[panel].rect.cut(direction, offset, @blade_width)
  record(cut, edit @cuts, edit @direction_changes)
  @panels[panel] = Panel { rect: cut.near else panic("the cut leaves no strip") }
  @panels.push(Panel { rect: try cut.far })
  @panels.size - 1
}

// Takes a band off a panel's top or left edge. Here it's the far side that keeps the number, since
// the blade may leave nothing on the near one.
pub fn Bench.trim(edit self, panel: Size, direction: Direction, offset: Offset) {
  proved require panel < @panels.size
  proved require 0 < offset + @blade_width < @panels[panel].rect.span(direction)
  claim never panics

  cut = @panels[panel].rect.cut(direction, offset, @blade_width)
  proof sides_add_up(cut, @blade_width)
  record(cut, edit @cuts, edit @direction_changes)
  @panels[panel] = Panel { rect: cut.far else panic("the band is the whole panel") }
  if cut.near is some(band) { @panels.push(Panel { rect: band }) }
}

proof fn sides_add_up(cut: Cut, blade_width: Int) {
  require rules.runs_across(cut, blade_width)
  claim rules.area(cut.panel)
    == rules.area(cut.loss)
      + (if cut.near is some(near) { rules.area(near) } else { 0 })
      + if cut.far is some(far) { rules.area(far) } else { 0 }
}

fn record(cut: Cut, edit cuts: List<Cut>, edit direction_changes: Size) {
  if cuts.last() is some(previous) and previous.direction != cut.direction {
    direction_changes += 1
  }

  cuts.push(cut)
}

pub fn Bench.set_aside(edit self, panel: Size, piece: Size) {
  proved require panel < @panels.size and @panels[panel].piece is none
  claim every action: Action {
    @times_done(action)
      == (old self).times_done(action) + Int(rules.is_keeping(action, @rect(panel), piece))
  }

  claim every other: Int {
    @parts_for(other) == (old self).parts_for(other) + Int(other == piece)
  }

  @panels[panel].piece = piece
}

// Lists the panels that were set aside as parts, and all of the others as remnants. It's proved
// that the cuts are what the job allows. A build that skips the proofs panics here if they aren't.
pub fn Bench.finish(self, job: Job, sheet: Size, take tree: Tree) -> Layout {
  proved require sheet < job.sheets.size and @sheet == job.sheets[sheet]
  proved require @blade_width == job.blade_width and @is_allowed_by(job)
  proved require every action: Action {
    @times_done(action) == rules.calls_for(tree, rules.whole(@sheet), @blade_width, action)
  }

  claim result.sheet == sheet and result.tree == old tree and rules.is_sound(result, job)
  claim every piece: Int {
    result.parts.count(part => part.piece == piece) == @parts_for(piece)
  }

  claim never panics

  if job.max_direction_changes is some(limit) and @direction_changes > limit {
    panic("the cuts change direction too often")
  }

  var parts = List<Part>(), remnants = List<Remnant>()
  for at, Panel { rect, piece } in @panels {
    invariant every part in parts { rules.is_as_ordered(part, job.pieces) }
    invariant every remnant in remnants { rules.is_marked_rightly(remnant, job.useful_size) }
    invariant every remnant in remnants { rules.has_true_trim(remnant, @sheet) }
    invariant every other: Rect {
      @panels[..at].count(panel => panel.rect == other)
        == parts.count(part => part.rect == other)
          + remnants.count(remnant => remnant.rect == other)
    }

    invariant @panels[..at].sum(panel => rules.area(panel.rect))
      == parts.sum(part => rules.area(part.rect))
        + remnants.sum(remnant => rules.area(remnant.rect))
    invariant every x: Int, y: Int {
      @panels[..at].count(panel => rules.covers(panel.rect, x, y))
        == parts.count(part => rules.covers(part.rect, x, y))
          + remnants.count(remnant => rules.covers(remnant.rect, x, y))
    }

    invariant every action: Action {
      @panels[..at].count(panel => panel.is_kept_by(action))
        == parts.count(part => rules.is_keeping(action, part.rect, part.piece))
    }

    if piece is some(index) {
      parts.push(Part { piece: index, rect, is_turned: is_turned(job.pieces[index], rect) })
    } else {
      remnants.push(remnant_at(rect, @sheet, job.useful_size))
    }
  }

  remnants.sort_by(remnant => -remnant.rect.area())
  Layout { sheet, tree, cuts: @cuts, parts, remnants }
}

fn remnant_at(rect: Rect, sheet: Sheet, useful_size: UsefulSize) -> Remnant {
  claim result.rect == rect
  claim rules.has_true_trim(result, sheet) and rules.is_marked_rightly(result, useful_size)
  claim never panics

  trim = sheet.trim_of(rect)
  (width, height) = (rect.width - trim.left - trim.right, rect.height - trim.top - trim.bottom)
  Remnant { rect, trim, is_useful: min(width, height) > 0 and useful_size.is_met_by(width, height) }
}

fn is_turned(piece: Piece, rect: Rect) -> Bool {
  if rect.width == piece.width and rect.height == piece.height { return false }
  if piece.may_turn and rect.width == piece.height and rect.height == piece.width { return true }
  panic("a part has the wrong size or lies across its grain")
}
