// Draws a calendar with a column for each day, a month at a time.
import unicode
import ./calendar { Calendar }
import ./field { Days }
import ./forecast { Forecast }

// Months that have no job are left out.
pub fn draw(calendar: Calendar, forecasts: [Forecast]) -> Text {
  field = calendar.field
  var text = ""
  all_days = List.filled_by(field.day_count, day => day)
  for days in all_days.chunks_by(day => field.date(day).year_month()) {
    month = Days { start: days[0], end: days[0] + days.size }
    jobs = calendar.starting_order().filter(id => calendar.run(id).shared_with(month).count() > 0)
    if jobs.is_empty() { continue }

    dates = days.map(day => field.date(day).day.zero_pad(2)).join(" ")
    var rows: List<List<Text>> = [["{field.date(month.start).year_month()}", dates]]
    for id in jobs {
      rows.push([field.jobs[id].name, marks(days, "##", day => calendar.run(id).has(day))])
    }

    rows.push(["Short days", marks(days, "!!", day => forecasts[day].shortfall() > 0)])
    text.add("\n{unicode.format_table(rows, [])}")
  }

  text
}

fn marks(days: [Int], mark: Str, is_marked: fn(Int) -> Bool) -> Text {
  days.map(day => if is_marked(day) { mark } else { " ." }).join(" ")
}
