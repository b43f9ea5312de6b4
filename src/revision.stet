// What a published calendar means for a field's jobs.
import time
import ./backtracking
import ./calendar { can_keep_published, keeps_rules }
import ./calendar_file { Published }
import ./draft { Draft }
import ./field { Days, Field, Job, JobId, SomeJobs }

// Why no calendar is left on the `--today` date.
pub type Overtaken =
  | too_late(JobId)  // Too little of its window is left.
  | begun_outside_window(JobId)
  | begun_clash(SomeJobs)  // These jobs have begun, and break a rule between them.

// A job that has begun has just one start, so the search for a clash never comes near this.
const max_dead_ends = 1_000_000

// Gives each job the day that was published under its name, if any.
pub fn recall(edit field: Field, published: Published) {
  claim field == Field { ..old field, jobs: field.jobs } and field.jobs.size == old field.jobs.size
  claim every id, job in field.jobs {
    job == Job { ..(old field).jobs[id], published: job.published }
      and match published.get(job.name) {
        none => job.published is none
        some(date) => job.published == time.days_between(field.first_date, date)
      }
  }

  first_date = field.first_date
  for edit job in field.jobs {
    job.published = published.get(job.name).map(date => time.days_between(first_date, date))
  }
}

// A job that has begun keeps its first day, and no other job starts before today.
spec fn keeps_the_past(field: Field, starts: [Int], today: Int) -> Bool {
  starts.size == field.jobs.size and every id, job in field.jobs {
    if job.published is some(day) and day < today { starts[id] == day } else { starts[id] >= today }
  }
}

spec fn differs_only_in_windows(field: Field, other: Field) -> Bool {
  field == Field { ..other, jobs: field.jobs }
    and field.jobs.size == other.jobs.size
    and every id, job in field.jobs { job == Job { ..other.jobs[id], window: job.window } }
}

// Narrows each job's window to what's left of it today. The search and the check of its calendar
// then need to know nothing about work that has begun.
pub fn advance_to(edit field: Field, today: Int) {
  claim differs_only_in_windows(field, old field)
  claim every starts: List<Int> {
    if succeeds and keeps_rules(field, starts) { keeps_the_past(old field, starts, today) }
  }

  // No window grows, and a published calendar that worked still does.
  claim every id, job in field.jobs {
    (old field).jobs[id].window.start <= job.window.start
      and job.window.end <= (old field).jobs[id].window.end
  }

  claim if succeeds and can_keep_published(old field) { can_keep_published(field) }

  for id in 0..field.jobs.size {
    job = field.jobs[id]
    window = window_left(job, today)
    if window.count() < job.duration {
      fail if has_begun(job, today) {
        Overtaken.begun_outside_window(id)
      } else {
        Overtaken.too_late(id)
      }
    }

    field.jobs[id].window = window
  }

  if find_begun_clash(field, today) is some(jobs) { fail Overtaken.begun_clash(jobs) }
}

// Some jobs that have begun and can't all be done, in a field whose windows have been narrowed.
fn find_begun_clash(field: Field, today: Int) -> List<JobId>? {
  begun = field.job_ids().filter(id => has_begun(field.jobs[id], today))
  var draft = Draft(field)
  :impossible(involved) = backtracking.place_all(edit draft, begun, max_dead_ends) else return none
  backtracking.narrow_clash(field, involved, max_dead_ends)
}

fn has_begun(job: Job, today: Int) -> Bool { job.published is some(day) and day < today }

fn window_left(job: Job, today: Int) -> Days {
  if job.published is some(day) and has_begun(job, today) {
    return job.window.shared_with(job.run_from(day))
  }

  Days { start: max(job.window.start, today), end: job.window.end }
}
