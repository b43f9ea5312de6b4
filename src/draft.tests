import ./model
import ./samples { random_workload }

test "a lifted job's open starts are just those that keep the rules" (seed: Int) {
  field = random_workload(seed, 3)
  calendars = model.all_calendars(field)
  starts = calendars.get(calendars.size / 2) else return
  var draft = Draft(field)
  for job, start in starts { draft.place(job, start) }
  draft.lift(0)
  expect draft.open_starts(0)
    == calendars.filter(other => other[1..] == starts[1..]).map(other => other[0])
}
