import ./model
import ./samples { add_job, field_of, random_revision }

test "a small revision is mended just if it has a calendar" (seed: Int) {
  field = random_revision(seed, 4)
  calendars = model.all_calendars(field)
  if mend(field, 400) is some(draft) {
    expect calendars.has(draft.finish().starts)
  } else {
    expect calendars.is_empty()
  }
}

test "a new job bumps only the job that's in its way" {
  var field = field_of([(:well(0), 5)])
  for id, day in [0, 3, 6, 8] {
    add_job(edit field, 0, days: 2, crew: 0)
    field.jobs[id].published = day
  }

  add_job(edit field, 0, days: 2, crew: 0, start: 2, end: 4)
  draft = mend(field, 10) else panic("the crew has two days to spare")
  expect draft.finish().starts == [0, 4, 6, 8, 2]
}

test "two jobs don't go on bumping each other when a third has to move" {
  expect mend(random_revision(-133_393_170, 4), 400) is not none
}

test "a new job bumps the one job that has somewhere to go, and doesn't set off a chain" {
  var field = field_of([(:well(0), 5)])
  for id in 0..6 {
    add_job(edit field, 0, days: 1, crew: 0, start: id, end: id + 2)
    field.jobs[id].published = id
  }

  add_job(edit field, 0, days: 1, crew: 0, end: 6)
  draft = mend(field, 1_000) else panic("the last job can wait a day")
  expect draft.changed_jobs() == [5, 6]
}
