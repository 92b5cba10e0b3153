// A tree of cuts, and the sequence that carries it out.
import ./bench { Bench, whole_sheet }
import ./geometry { Direction, Length }
import ./job { Job }
import ./layout { Layout, Tree }
import ./rules

// Makes every cut at one level of the tree before any at the next. So the whole sequence changes
// direction no more often than the tree's deepest branch does.
pub fn lay_out(job: Job, sheet: Size, take tree: Tree) -> Layout {
  require sheet < job.sheets.size
  claim result.sheet == sheet and rules.is_sound(result, job)

  var bench = Bench.new(job.sheets[sheet], job.blade_width)
  var waiting = Deque<(Size, read Tree)>()
  waiting.push_back((whole_sheet, tree))
  while waiting.pop_front() is some((panel, branch)) {
    match branch {
      :part(piece) => bench.set_aside(panel, piece)
      :strips(direction, strips) => {
        var rest: Size? = panel
        for strip in strips {
          source = rest else panic("the strips don't fit in their panel")
          rest = cut_strip(edit bench, source, direction, strip.size)
          waiting.push_back((source, strip.tree))
        }
      }
    }
  }

  bench.finish(job, sheet, tree)
}

// Returns the panel that's left over. A strip that takes the whole panel needs no cut.
fn cut_strip(edit bench: Bench, panel: Size, direction: Direction, size: Length) -> Size? {
  if size == bench.rect(panel).span(direction) { none } else { bench.cut(panel, direction, size) }
}
