import ./samples { add_job, field_of }

// Two three-day jobs, on a well each.
fn two_jobs(second_crew: CrewId) -> Field {
  var field = field_of([(:well(0), 5), (:well(0), 5)])
  add_job(edit field, 0, days: 3, crew: 0, start: 1, end: 8)
  add_job(edit field, 1, days: 3, crew: second_crew)
  field
}

fn allows(field: Field, starts: [Int]) -> Bool { Calendar.of(field, starts) is not none }

test "every job starts and ends inside its window" {
  start = each(-1..10)
  expect allows(two_jobs(1), [start, 0]) == (1 <= start <= 5)
  expect not allows(two_jobs(1), [start])
}

test "a backup can go out the day after, but not on the same day" {
  var field = two_jobs(1)
  primary = each(0, 1)
  field.equipment[primary].backup = 1 - primary
  start = each(0..8)
  expect allows(field, [3, start]) == (start == 0 or start >= 6)
}

test "equipment may be out with its backup's backup" {
  var field = field_of([(:well(0), 5), (:well(0), 5), (:well(0), 5)])
  field.equipment[0].backup = 1
  field.equipment[1].backup = 2
  add_job(edit field, 0, days: 3, crew: 0)
  add_job(edit field, 2, days: 3, crew: 1)
  expect allows(field, [0, 0])
}

test "a crew does no more than it can at once, and nothing while it's away" {
  var field = two_jobs(0)
  expect allows(field, [1, 4]) and not allows(field, [1, 3])
  field.crews[0].jobs_at_once = 2
  expect allows(field, [1, 3])
  field.crews[0].away.push(Days { start: 5, end: 6 })
  expect allows(field, [2, 6]) and not allows(field, [1, 3])
}
