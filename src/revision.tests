import ./calendar { Calendar }
import ./model
import ./samples { add_job, field_of, random_revision }

type Today = Int where -1 <= it <= samples.plan_days + 1

fn respects_today(field: Field, starts: [Int], today: Int) -> Bool {
  field.job_ids().all(id => match field.jobs[id].published {
    some(day) if day < today => starts[id] == day
    else => starts[id] >= today
  })
}

// Whether these jobs alone keep the rules, on their published days.
fn can_stay(field: Field, jobs: [JobId]) -> Bool {
  starts = jobs.filter_map(id => field.jobs[id].published)
  Calendar.of(model.with_only(field, jobs), starts) is not none
}

test "just the calendars that respect today are left, and a job that's named is at fault" (
  seed: Int,
  today: Today,
) {
  field = random_revision(seed, 4)
  expected = model.all_calendars(field).filter(starts => respects_today(field, starts, today))
  var narrowed = copy field
  advance_to(edit narrowed, today) catch reason {
    expect expected.is_empty()
    match reason {
      :too_late(id) => expect field.jobs[id].last_start() < today
      :begun_outside_window(id) => expect not can_stay(field, [id])
      :begun_clash(jobs) => {
        expect not can_stay(field, jobs)
        for job in jobs { expect can_stay(field, jobs.filter(other => other != job)) }
      }
    }

    return
  }

  expect model.all_calendars(narrowed) == expected
  expect can_stay(field, field.job_ids().filter(id => has_begun(field.jobs[id], today)))
}

test "an overrun into another job that has begun names those two, and not their crew" {
  var field = field_of([(:well(0), 5)])
  for id, day in [0, 3, 5] {
    add_job(edit field, 0, days: 3, crew: 0)
    field.jobs[id].published = day
  }

  expect advance_to(edit field, 6) fails :begun_clash([1, 2])
}
