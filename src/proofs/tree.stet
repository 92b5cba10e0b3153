// What stays true while `lay_out` works through a tree.
part of tree

// Where a panel is, which way its cuts run, and how many changes of direction lead to them.
spec data Place { region: Region, direction: Direction, level: Int }

spec fn Place.strip(self, size: Int) -> Place {
  Place {
    region: @region.up_to(@direction, size),
    direction: @direction.other(),
    level: @level + 1,
  }
}

spec fn Place.beyond(self, offset: Int) -> Place {
  Place { ..self, region: @region.beyond(@direction, offset) }
}

// What's left of the place that they started from has room for these strips.
spec fn has_room(left: Place, start: Place, strips: [Strip], blade_width: Int) -> Bool {
  across = start.direction.other()
  left.direction == start.direction
    and left.level == start.level
    and left.region.span(across) == start.region.span(across)
    and room_taken(strips, blade_width) <= left.region.span(start.direction) + blade_width
}

spec fn suits(tree: Tree, place: Place, job: Job) -> Bool {
  Place { region, direction, level } = place
  can_be_cut(tree, job, direction, region.span(direction), region.span(direction.other()), level)
}

spec fn first_place(tree: Tree, job: Job, sheet: Sheet) -> Place {
  place = Place { region: rules.whole(sheet), direction: :vertical, level: 0 }
  if suits(tree, place, job) { place } else { Place { ..place, direction: :horizontal } }
}

// The panel is free, and cutting it now would keep the changes of direction within its level. Each
// of the later tasks is for another panel, at the same level or at the next.
spec fn is_next(panel: Int, place: Place, later: [Task], bench: Bench) -> Bool {
  is_ready(panel, place, bench) and every task in later { may_precede(panel, place, task) }
}

spec fn is_ready(panel: Int, place: Place, bench: Bench) -> Bool {
  bench.is_free(panel, place.region) and bench.changes_to_cut(place.direction) <= place.level
}

spec fn may_precede(panel: Int, place: Place, task: Task) -> Bool {
  task.panel != panel
    and task.place.level == place.level + Int(task.place.direction != place.direction)
}

spec fn are_ready(tasks: [Task], bench: Bench, job: Job) -> Bool {
  bench.blade_width == job.blade_width
    and bench.is_allowed_by(job)
    and (every task in tasks {
      is_ready(task.panel, task.place, bench) and suits(task.tree, task.place, job)
    })
    and every j in 0..tasks.size {
      every i in 0..j { may_precede(tasks[i].panel, tasks[i].place, tasks[j]) }
    }
}

// How often the action will have been done, once the tasks are.
spec fn times_in_all(tasks: [Task], bench: Bench, action: Action) -> Int {
  bench.times_done(action)
    + tasks.sum(task => calls_for(task.tree, task.place.region, bench.blade_width, action))
}

spec fn parts_in_all(tasks: [Task], bench: Bench, piece: Int) -> Int {
  bench.parts_for(piece) + tasks.sum(task => parts_for(task.tree, piece))
}

spec fn panel_count(tree: Tree) -> Int {
  claim result > 0

  match tree {
    :part(_) => 1
    :strips(_, strips) => 1 + strips.sum(strip => panel_count(strip.tree))
    :trim(_, _, rest) => 1 + panel_count(rest)
  }
}

spec fn panels_to_go(tasks: [Task]) -> Int { tasks.sum(task => panel_count(task.tree)) }

// The tasks and the bench have gained just what the first `done` strips call for.
spec fn adds_strips(
  strips: [Strip],
  done: Int,
  start: Place,
  left: Place,
  old_tasks: [Task],
  old_bench: Bench,
  tasks: [Task],
  bench: Bench,
) -> Bool {
  if not 0 <= done <= strips.size { return false }
  (every action: Action {
    times_in_all(tasks, bench, action) - times_in_all(old_tasks, old_bench, action)
      == strips_call_for(strips, 0, start.direction, start.region, bench.blade_width, action)
        - strips_call_for(strips, done, start.direction, left.region, bench.blade_width, action)
  })
    and (every piece: Int {
      parts_in_all(tasks, bench, piece) - parts_in_all(old_tasks, old_bench, piece)
        == strips[..done].sum(strip => parts_for(strip.tree, piece))
    })
    and panels_to_go(tasks) - panels_to_go(old_tasks)
      == strips[..done].sum(strip => panel_count(strip.tree))
}

proof fn strip_fits(strips: [Strip], at: Int, blade_width: Int) {
  require 0 <= at < strips.size and blade_width >= 0

  spec later = room_taken(strips[at + 1..], blade_width)
  claim room_taken(strips[at..], blade_width) == strips[at].size + blade_width + later
  claim if at + 1 < strips.size { later > blade_width } else { later == 0 }
}
