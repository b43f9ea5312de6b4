// What a published calendar means for a field's jobs.
import time
import ./calendar_file { Published }
import ./field { Days, Field, Job }
import ./fitting { NoCalendar }

// Gives each job the day that was published under its name, if any.
pub fn recall(edit field: Field, published: Published) {
  first_date = field.first_date
  for edit job in field.jobs {
    job.published = published.get(job.name).map(date => time.days_between(first_date, date))
  }
}

// Narrows each job's window to what's left of it today. The search and the check of its calendar
// then need to know nothing about work that has begun.
pub fn advance_to(edit field: Field, today: Int) {
  for id in 0..field.jobs.size {
    job = field.jobs[id]
    window = window_left(job, today)
    if window.count() < job.duration {
      fail if has_begun(job, today) {
        NoCalendar.begun_outside_window(id)
      } else {
        NoCalendar.too_late(id)
      }
    }

    field.jobs[id].window = window
  }

  begun = field.job_ids().filter(id => has_begun(field.jobs[id], today))
  if fitting.find_clash(field, begun) is some(jobs) { fail NoCalendar.begun_clash(jobs) }
}

fn has_begun(job: Job, today: Int) -> Bool { job.published is some(day) and day < today }

fn window_left(job: Job, today: Int) -> Days {
  if job.published is some(day) and has_begun(job, today) {
    return job.window.shared_with(job.run_from(day))
  }

  Days { start: max(job.window.start, today), end: job.window.end }
}
