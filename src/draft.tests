import ./model
import ./samples { random_workload }

test "a lifted job's open starts are just those that keep the rules" (seed: Int) {
  field = random_workload(seed, 3)
  calendars = model.all_calendars(field)
  starts = calendars.get(calendars.size / 2) else return
  var draft = Draft.of(field, starts)
  draft.lift(0)
  expect draft.open_starts(0)
    == calendars.filter(other => other[1..] == starts[1..]).map(other => other[0])
}

test "lifting a start's obstacles opens it, and an open start has none" (seed: Int) {
  field = random_workload(seed, 4)
  starts = model.all_calendars(field).last() else return
  for start in field.jobs[0].window.start..=field.jobs[0].last_start() {
    var draft = Draft(field)
    for job in 1..starts.size { draft.place(job, starts[job]) }
    obstacles = draft.obstacles(0, start, [0, 3, 1, 2]) else {
      expect not Draft(field).open_starts(0).has(start)
      continue
    }

    expect obstacles.is_empty() == draft.open_starts(0).has(start)
    for job in obstacles { draft.lift(job) }
    expect draft.open_starts(0).has(start)
  }
}
