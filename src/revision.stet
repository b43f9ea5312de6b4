// What a published calendar means for a field's jobs.
import time
import ./calendar_file { Published }
import ./field { Field }

// Gives each job the day that was published under its name, if any.
pub fn recall(edit field: Field, published: Published) {
  first_date = field.first_date
  for edit job in field.jobs {
    job.published = published.get(job.name).map(date => time.days_between(first_date, date))
  }
}
