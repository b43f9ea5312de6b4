import ./forecast
import ./samples { add_job, field_of }

fn one_job_from(start: Int) -> Text {
  var field = field_of([(:well(0), 5), (:outlet(0), 5)], [(1, 5)])
  field.commitments[0].days.start = 5
  add_job(edit field, 0, days: 3, crew: 0)
  calendar = Calendar.of(field, [start]) else panic("that keeps the rules")
  draw(calendar, forecast.each_day(calendar))
}

test "a job is drawn in each month that it runs in" {
  expect one_job_from(3).lines() == [
    "",
    "2027-05     27 28 29 30 31",
    "Job 0        .  .  . ## ##",
    "Short days   .  .  .  .  .",
    "",
    "2027-06     01 02 03 04 05",
    "Job 0       ##  .  .  .  .",
    "Short days  !!  .  .  .  .",
  ]
  expect not one_job_from(2).contains("2027-06")
}
