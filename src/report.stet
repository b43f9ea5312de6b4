// The text that planners read.
import json
import unicode
import ./calendar { Calendar }
import ./calendar_file { Published }
import ./changes
import ./chart
import ./field { Days, EquipmentId, Field, JobId }
import ./fitting { NoCalendar, Overbooking }
import ./forecast { Forecast }
import ./revision { Overtaken }
import ./shortages { Holdup, Shortage }

// For each of `flow_days`, the report also shows what every piece of equipment carries.
pub fn render(calendar: Calendar, flow_days: List<Int> = [], published: Published? = none) -> Text {
  days = forecast.each_day(calendar)
  var sections: List<Text> = [
    "CALENDAR\n{job_table(calendar)}{chart.draw(calendar, days)}",
    "DAILY VOLUMES\n{volume_table(calendar.field, days)}",
    "SHORT DAYS\n{short_days(calendar.field, days)}",
  ]
  if published is some(first_days) {
    sections.insert(1, "CHANGES\n{change_list(calendar, first_days)}")
  }

  for day in flow_days {
    sections.push("FLOWS ON {calendar.field.date(day)}\n{flow_table(calendar.field, days[day])}")
  }

  sections.join("\n")
}

pub fn refusal(field: Field, reason: NoCalendar) -> Text {
  match reason {
    :overbooked(Overbooking { crew, days, needed, available }) => {
      name = json.quote(field.crews[crew].name)
      work = needed.with_noun("day", "days")
      span = "from {field.date(days.start)} to {field.date(days.end - 1)}"
      "no calendar exists: crew {name} has {work} of work {span}, and can do {available}"
    }
    :clash([job]) => {
      "no calendar exists: {job_names(field, [job])} doesn't fit around its crew's days away"
    }
    :clash(jobs) => {
      names = job_names(field, jobs)
      "no calendar exists: their windows, crews and backups leave no room for all of {names}"
    }
    :gave_up(jobs) => {
      advice = "widen their windows, or raise --effort"
      "found no calendar, though one may exist: couldn't fit all of {job_names(field, jobs)}: {advice}"
    }
  }
}

pub fn refusal_for_today(field: Field, reason: Overtaken) -> Text {
  match reason {
    :too_late(job) => "no calendar exists: {job_names(field, [job])} has too little window left"
    :begun_outside_window(job) => {
      "no calendar exists: {job_names(field, [job])} has begun, and runs outside its window"
    }
    :begun_clash([job]) => {
      "no calendar exists: {job_names(field, [job])} has begun, and runs into its crew's days away"
    }
    :begun_clash(jobs) => {
      names = job_names(field, jobs)
      "no calendar exists: {names} have begun, and clash over a crew or a backup"
    }
  }
}

fn job_names(field: Field, ids: [JobId]) -> Text {
  ids.map(id => json.quote(field.jobs[id].name)).join(", ")
}

fn equipment_names(field: Field, ids: [EquipmentId]) -> Text {
  ids.map(id => field.equipment[id].name).join(", ")
}

fn job_table(calendar: Calendar) -> Text {
  field = calendar.field
  if field.jobs.is_empty() { return "There are no jobs.\n" }

  var rows: List<List<Text>> = [
    ["Job", "First day", "Last day", "Crew", "Loss alone", "Extra loss", "Out"],
  ]
  losses = forecast.each_job(calendar)
  for id in calendar.starting_order() {
    job = field.jobs[id]
    run = calendar.run(id)
    rows.push([
      job.name,
      "{field.date(run.start)}",
      "{field.date(run.end - 1)}",
      field.crews[job.crew].name,
      losses[id].alone.with_commas(),
      losses[id].extra.with_commas(),
      equipment_names(field, job.equipment),
    ])
  }

  unicode.format_table(rows, [:left, :left, :left, :left, :right, :right])
}

fn change_list(calendar: Calendar, published: Published) -> Text {
  field = calendar.field
  changed = changes.moved_or_new(calendar)
  dropped = changes.dropped(field, published)
  new = changed.count(change => change.why is :new)
  kept = field.jobs.size - changed.size
  summary = "Kept {kept}, moved {changed.size - new}, new {new}, dropped {dropped.size}.\n"
  if changed.is_empty() and dropped.is_empty() { return summary }

  var rows: List<List<Text>> = [["Job", "Published", "Now", "Shift", "Why"]]
  for change in changed {
    job = field.jobs[change.job]
    start = calendar.starts[change.job]
    was = job.published.map(day => "{field.date(day)}") else ""
    shift = job.published.map(day => signed(start - day)) else ""
    rows.push([job.name, was, "{field.date(start)}", shift, change.why.word()])
  }

  for name, date in dropped { rows.push([name, "{date}", "", "", "dropped"]) }

  unicode.format_table(rows, [:left, :left, :left, :right]) + summary
}

fn signed(days: Int) -> Text {
  if days > 0 { "+{days}" } else { "{days}" }
}

fn volume_table(field: Field, days: [Forecast]) -> Text {
  var rows: List<List<Text>> = [
    ["Date", "Normal", "Deliverable", "Lost", "Promised", "Short", "Out"],
  ]
  for number, day in days {
    var row = volume_row("{field.date(number)}", days[number..number + 1])
    if not day.out.is_empty() { row.push(equipment_names(field, day.out)) }
    rows.push(row)
  }

  rows.push(volume_row("Total", days))
  unicode.format_table(rows, [:left, :right, :right, :right, :right, :right])
}

fn volume_row(label: Str, days: [Forecast]) -> List<Text> {
  [
    label,
    days.sum(day => day.normal.total).with_commas(),
    days.sum(day => day.planned.total).with_commas(),
    days.sum(day => day.lost()).with_commas(),
    days.sum(day => day.promised()).with_commas(),
    days.sum(day => day.shortfall()).with_commas(),
  ]
}

fn short_days(field: Field, days: [Forecast]) -> Text {
  runs = shortages.runs(days)
  if runs.is_empty() { return "None. Every promise is kept.\n" }

  runs.map(run => short_entry(field, run.days, run.shortage)).join("")
}

fn short_entry(field: Field, days: Days, shortage: Shortage) -> Text {
  count = days.count()
  var text = "{field.date(days.start)}"
  if count > 1 { text.add(" to {field.date(days.end - 1)}") }
  text.add(" is short by {shortage.shortfall.with_commas()}")
  if count > 1 { text.add(" a day") }
  if shortage.normal_shortfall > 0 {
    text.add(" ({shortage.normal_shortfall.with_commas()} even with nothing out)")
  }

  if count > 1 {
    text.add(", {(shortage.shortfall * count).with_commas()} in all")
  }

  text.add("\n")

  for short in shortage.commitments {
    name = field.commitments[short.id].name
    text.add("  {name} gets {short.served.with_commas()} of {short.promised.with_commas()}")
    if count > 1 {
      text.add(" a day, {((short.promised - short.served) * count).with_commas()} short in all")
    }

    text.add("\n")
  }

  text + "  Bottleneck: {bottleneck(field, shortage.bottleneck)}\n"
}

fn bottleneck(field: Field, holdups: [Holdup]) -> Text {
  causes = holdups.map(holdup => match holdup {
    :out(id) => "{field.equipment[id].name} (out)"
    :full(id, capacity) => "{field.equipment[id].name} (full at {capacity.with_commas()})"
    :no_route(id) => "no route from any well to {field.equipment[id].name}"
  })

  causes.join(", ")
}

fn flow_table(field: Field, day: Forecast) -> Text {
  junctions = field.junction_names
  var rows: List<List<Text>> = [["Equipment", "From", "To", "Flow", "Capacity"]]
  for id, item in field.equipment {
    amount = day.planned.carried[id]
    var ends: List<Text> = match item.connection {
      :well(to) => ["", junctions[to]]
      :pipe(from, to, _) | :compressor(from, to) => [junctions[from], junctions[to]]
      :outlet(from) => [junctions[from], ""]
    }

    if amount < 0 { ends.reverse() }
    capacity: Text = if day.out.has(id) {
      "out"
    } else {
      day.conditions.capacities[id].with_commas()
    }

    rows.push([item.name, ends[0], ends[1], amount.abs().with_commas(), capacity])
  }

  unicode.format_table(rows, [:left, :left, :left, :right, :right])
}
