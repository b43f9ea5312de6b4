import ./field { JobId }
import ./model
import ./report
import ./samples { add_job, field_of, random_revision, random_workload }

fn can_fit(field: Field, jobs: [JobId]) -> Bool {
  not model.all_calendars(model.with_only(field, jobs)).is_empty()
}

test "a field is refused only if it has no calendar, and a clash needs each of its jobs" (
  seed: Int,
) {
  field = random_workload(seed, 4)
  _ = first_draft(field) catch reason {
    expect reason is not :gave_up(_) and not can_fit(field, field.job_ids())
    if reason is :clash(jobs) {
      expect not can_fit(field, jobs)
      for job in jobs { expect can_fit(field, jobs.filter(other => other != job)) }
    }
  }
}

test "an overbooked crew is found by counting its days" {
  var field = field_of([(:well(0), 5)])
  field.crews[1].jobs_at_once = 2
  add_job(edit field, 0, days: 1, crew: 1)
  for _ in 0..10 { add_job(edit field, 0, days: 1, crew: 1, start: 2, end: 7) }
  expect first_draft(field).finish().starts.size == 11

  field.crews[1].away.push(Days { start: 6, end: 8 })
  expect first_draft(field) fails :overbooked(Overbooking {
    crew: 1,
    days: Days { start: 2, end: 7 },
    needed: 10,
    available: 8,
  })
}

fn backtrack_only(field: Field, max_dead_ends: Int) -> Draft {
  search(field, max_mending_turns: 0, max_packing_tries: 0, max_dead_ends)
}

test "backtracking takes over from packing, and says so if it gives up too" {
  var field = field_of([(:well(0), 5)])
  add_job(edit field, 0, days: 6, crew: 0)
  add_job(edit field, 0, days: 4, crew: 0, end: 9)
  expect backtrack_only(field, max_dead_ends: 100).finish().starts == [4, 0]
  expect backtrack_only(field, max_dead_ends: 0) fails :gave_up([0, 1])
}

type Budget = Int where 0 <= it <= 20

test "every refusal names a job or a crew, however soon the search gives up" (
  seed: Int,
  max_dead_ends: Budget,
) {
  field = random_revision(seed, 8)
  _ = backtrack_only(field, max_dead_ends) catch reason {
    message = report.refusal(field, reason)
    expect field.jobs.any(job => message.contains(job.name))
      or field.crews.any(crew => message.contains(crew.name))
  }
}
