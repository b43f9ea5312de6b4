// The file that a calendar is published in: one JSON object of every job's first day.
import json
import time
import ./calendar { Calendar }
import ./field_file { Name }

// Each job's first day, by its name, in the file's order.
pub type Published = Map<Text, time.Date>

pub data InvalidCalendar { message: Text }

pub fn parse(bytes: [u8]) -> Published {
  entries = json.decode_strict<Map<Name, time.Date>>(bytes) catch e { fail misread(e) }
  Map.of(entries.entry_list(), entry => ("{entry.key}", entry.value))
}

// The library's own message hides the names in a Map, and here they say which job is meant.
fn misread(error: json.Error) -> InvalidCalendar {
  if error.path.is_empty() { return InvalidCalendar { message: "{error}" } }
  InvalidCalendar { message: "{json.quote(error.path)}: {error.reason}" }
}

// Each job has a line, in the field's order, so that two revisions are easy to compare.
pub fn encode(calendar: Calendar) -> Text {
  var first_days = Map<Text, time.Date>()
  for id, job in calendar.field.jobs {
    first_days[job.name] = calendar.field.date(calendar.starts[id])
  }

  "{json.pretty(json.encode(first_days))}\n"
}
