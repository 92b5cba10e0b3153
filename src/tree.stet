// A tree of cuts, and the sequence that carries it out.
import ./bench { Bench, whole_sheet }
import ./geometry { Direction, Length }
import ./job { Job }
import ./layout { Layout, Strip, Tree }
import ./rules { Action, Region, calls_for, strips_call_for }

// A panel on the bench, and what's to become of it.
data Task { panel: Size, tree: read Tree, region: ProofOnly<Region> }

// Each task has a free panel of its own.
spec fn are_ready(tasks: [Task], bench: Bench) -> Bool {
  every i, task in tasks {
    bench.is_free(task.panel, task.region) and every j in 0..i { tasks[j].panel != task.panel }
  }
}

spec fn is_unclaimed(panel: Int, region: Region, tasks: [Task], bench: Bench) -> Bool {
  bench.is_free(panel, region) and every task in tasks { task.panel != panel }
}

// How often the action will have been done, once the tasks are.
spec fn times_in_all(tasks: [Task], bench: Bench, action: Action) -> Int {
  bench.times_done(action)
    + tasks.sum(task => calls_for(task.tree, task.region, bench.blade_width, action))
}

// Makes every cut at one level of the tree before any at the next. So the whole sequence changes
// direction no more often than the tree's deepest branch does.
pub fn lay_out(job: Job, sheet: Size, take tree: Tree) -> Layout {
  require sheet < job.sheets.size
  claim result.sheet == sheet and rules.is_sound(result, job)

  spec whole = rules.whole(job.sheets[sheet])
  var bench = Bench.new(job.sheets[sheet], job.blade_width)
  var waiting = Deque<Task>()
  waiting.push_back(Task { panel: whole_sheet, tree, region: proof_only(whole) })
  while waiting.pop_front() is some(task) {
    invariant bench.sheet == job.sheets[sheet] and bench.blade_width == job.blade_width
    invariant are_ready(waiting.items(), bench)
    invariant every action: Action {
      times_in_all(waiting.items(), bench, action)
        == calls_for(tree, whole, job.blade_width, action)
    }

    match task.tree {
      :part(piece) => bench.set_aside(task.panel, piece)
      :strips(direction, strips) => cut_strips(edit bench, edit waiting, task, direction, strips)
    }
  }

  bench.finish(job, sheet, tree)
}

// Divides the task's panel, and adds a task for each strip.
fn cut_strips(
  edit bench: Bench,
  edit waiting: Deque<Task>,
  task: Task,
  direction: Direction,
  strips: [Strip],
) {
  from strips

  spec blade_width = (old bench).blade_width
  proved require are_ready(waiting.items(), bench)
    and is_unclaimed(task.panel, task.region, waiting.items(), bench)
  claim bench.sheet == old bench.sheet and bench.blade_width == blade_width
  claim are_ready(waiting.items(), bench)
  claim every action: Action {
    times_in_all(waiting.items(), bench, action)
      == times_in_all(old waiting.items(), old bench, action)
        + strips_call_for(strips, 0, direction, task.region, blade_width, action)
  }

  spec var left: Region = task.region
  var rest: Size? = task.panel
  for at, strip in strips {
    invariant bench.sheet == old bench.sheet and bench.blade_width == blade_width
    invariant are_ready(waiting.items(), bench)
    invariant if rest is some(panel) { is_unclaimed(panel, left, waiting.items(), bench) }
    invariant every action: Action {
      times_in_all(waiting.items(), bench, action)
          + strips_call_for(strips, at, direction, left, blade_width, action)
        == times_in_all(old waiting.items(), old bench, action)
          + strips_call_for(strips, 0, direction, task.region, blade_width, action)
    }

    panel = rest else panic("the strips don't fit in their panel")
    rest = cut_strip(edit bench, panel, direction, strip.size)
    spec near = left.up_to(direction, strip.size)
    waiting.push_back(Task { panel, tree: strip.tree, region: proof_only(near) })
    spec left = left.beyond(direction, strip.size + blade_width)
  }
}

// Returns the panel that's left over. A strip that takes the whole panel needs no cut.
fn cut_strip(edit bench: Bench, panel: Size, direction: Direction, size: Length) -> Size? {
  if size == bench.rect(panel).span(direction) { none } else { bench.cut(panel, direction, size) }
}
