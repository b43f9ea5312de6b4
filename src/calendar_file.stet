// The file that a calendar is published in: one JSON object of every job's first day.
import json
import time
import ./calendar { Calendar }

// Each job has a line, in the field's order, so that two revisions are easy to compare.
pub fn encode(calendar: Calendar) -> Text {
  var first_days = Map<Text, time.Date>()
  for id, job in calendar.field.jobs {
    first_days[job.name] = calendar.field.date(calendar.starts[id])
  }

  "{json.pretty(json.encode(first_days))}\n"
}
