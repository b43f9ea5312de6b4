import ./model
import ./samples { add_job, field_of, random_workload }

test "jobs are placed whenever they can be, and those that are blamed really don't fit" (
  seed: Int,
) {
  field = random_workload(seed, 4)
  var draft = Draft(field)
  match place_all(edit draft, field.job_ids(), 100_000) {
    :placed => expect model.all_calendars(field).has(draft.finish().starts)
    :impossible(jobs) => {
      expect model.all_calendars(model.with_only(field, jobs)).is_empty()
      expect draft.starts.all(start => start is none)
    }
    :gave_up(_) => panic("four jobs have few arrangements")
  }
}

test "a clash is found among many unrelated jobs" {
  var field = field_of([(:well(0), 5)])
  field.crews[0].jobs_at_once = 40
  for _ in 0..40 { add_job(edit field, 0, days: 1, crew: 0, end: 2) }
  for _ in 0..3 { add_job(edit field, 0, days: 4, crew: 1) }
  var draft = Draft(field)
  expect place_all(edit draft, field.job_ids(), 1) is :gave_up(_)
  expect place_all(edit draft, field.job_ids(), 1_000) == :impossible([40, 41, 42])
}
