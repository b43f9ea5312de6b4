import random
import ./model
import ./shifting
import ./samples { add_job, field_of, random_field, random_revision, random_workload }

fn without_jobs(field: Field) -> Text {
  render(Calendar.of(field, []) else panic("no job breaks a rule"))
}

test "a field with nothing to do and nothing short says so" {
  text = without_jobs(field_of([(:well(0), 5), (:outlet(0), 9)], [(1, 5)]))
  expect text.starts_with("CALENDAR\nThere are no jobs.\n\nDAILY VOLUMES\n")
  expect text.ends_with("SHORT DAYS\nNone. Every promise is kept.\n")
}

test "a shortfall that no job causes is marked" {
  expect without_jobs(field_of([(:well(0), 5_000), (:outlet(0), 9_000)], [(1, 7_000)]))
    .ends_with("""
      SHORT DAYS
      2027-05-27 to 2027-06-05 is short by 2,000 a day (2,000 even with nothing out), 20,000 in all
        Buyer 0 gets 5,000 of 7,000 a day, 20,000 short in all
        Bottleneck: E0 (full at 5,000)

      """)
}

test "a single short day has no daily rate or total" {
  var field = field_of([(:well(0), 5_000), (:outlet(0), 9_000)], [(1, 7_000)])
  field.commitments[0].days.start = 9
  expect without_jobs(field).ends_with("""
    SHORT DAYS
    2027-06-05 is short by 2,000 (2,000 even with nothing out)
      Buyer 0 gets 5,000 of 7,000
      Bottleneck: E0 (full at 5,000)

    """)
}

test "an outlet that's joined to no well still has its bottleneck explained" {
  expect without_jobs(field_of([(:well(0), 5), (:outlet(1), 9)], [(1, 5)]))
    .ends_with("Bottleneck: no route from any well to E1\n")
}

test "an outlet that's joined to no well isn't hidden by another customer's bottleneck" {
  field = field_of([(:well(0), 100), (:outlet(0), 200), (:outlet(1), 200)], [(1, 110), (2, 50)])
  expect without_jobs(field)
    .ends_with("Bottleneck: E0 (full at 100), no route from any well to E2\n")
}

test "a refusal says what to change, and whether a calendar might exist" {
  var field = field_of([(:well(0), 5)])
  add_job(edit field, 0, days: 1, crew: 0)
  overbooking = Overbooking { crew: 1, days: Days { start: 0, end: 3 }, needed: 4, available: 3 }
  expect refusal(field, :overbooked(overbooking))
    == `no calendar exists: crew "Crew 1" has 4 days of work from 2027-05-27 to 2027-05-29, and can do 3`
  expect refusal(field, :clash([0]))
    == `no calendar exists: "Job 0" doesn't fit around its crew's days away`
  expect refusal(field, :gave_up([0]))
    == `found no calendar, though one may exist: couldn't fit all of "Job 0": `
      + "widen their windows, or raise --effort"
}

test "a two-way pipe is shown in the direction that the gas goes" {
  field = field_of([(:well(0), 5), (:pipe(1, 0, true), 7), (:outlet(1), 9)])
  calendar = Calendar.of(field, []) else panic("no job breaks a rule")
  expect render(calendar, [0]).contains("E1         J0    J1     5         7\n")
}

// The lines under a title, with single spaces between their words.
fn section(report: Str, title: Str) -> List<Text> {
  rest = report.cut_text("{title}\n").1 else panic("the report has that section")
  rest.cut_text("\n\n").0.lines().map(line => line.words().list().join(" "))
}

fn short_days_of(field: Field, starts: [Int]) -> List<Text> {
  section(render(Calendar.of(field, starts) else panic("that keeps the rules")), "SHORT DAYS")
}

test "a run ends where other equipment becomes the bottleneck" {
  var field = field_of([(:well(0), 300), (:pipe(0, 1, false), 400), (:outlet(1), 400)], [(2, 200)])
  add_job(edit field, 1, days: 2, crew: 0)
  add_job(edit field, 0, days: 2, crew: 0)
  expect short_days_of(field, [0, 2]) == [
    "2027-05-27 to 2027-05-28 is short by 200 a day, 400 in all",
    "Buyer 0 gets 0 of 200 a day, 400 short in all",
    "Bottleneck: E1 (out)",
    "2027-05-29 to 2027-05-30 is short by 200 a day, 400 in all",
    "Buyer 0 gets 0 of 200 a day, 400 short in all",
    "Bottleneck: E0 (out)",
  ]
}

test "a run ends where the same pieces trade places, or are full at other figures" {
  var field = field_of([(:well(0), 60), (:well(0), 60), (:outlet(0), 400)], [(2, 100)])
  add_job(edit field, 0, days: 1, crew: 0)
  add_job(edit field, 1, days: 1, crew: 0)
  expect short_days_of(field, [0, 1]).filter(line => line.starts_with("Bottleneck"))
    == ["Bottleneck: E0 (out), E1 (full at 60)", "Bottleneck: E0 (full at 60), E1 (out)"]

  var derated = field_of([(:well(0), 60), (:well(0), 30), (:outlet(0), 400)], [(2, 100)])
  derated.equipment[0].capacity.seasonal.push((samples.summer(), 50))
  derated.equipment[1].capacity.seasonal.push((samples.summer(), 40))
  expect short_days_of(derated, []).filter(line => line.starts_with("Bottleneck")) == [
    "Bottleneck: E0 (full at 60), E1 (full at 30)",
    "Bottleneck: E0 (full at 50), E1 (full at 40)",
  ]
}

test "a run goes on when a season changes the capacity of a piece that's out" {
  var field = field_of([(:well(0), 300), (:outlet(0), 400)], [(1, 200)])
  field.equipment[0].capacity.seasonal.push((samples.summer(), 250))
  add_job(edit field, 0, days: 2, crew: 0)
  expect short_days_of(field, [4]) == [
    "2027-05-31 to 2027-06-01 is short by 200 a day, 400 in all",
    "Buyer 0 gets 0 of 200 a day, 400 short in all",
    "Bottleneck: E0 (out)",
  ]
}

// None if a random field has no calendar, and so no report to test.
fn any_calendar(field: Field) -> Calendar? {
  draft = fitting.first_draft(field) catch _ { return none }
  Calendar.of(field, draft.finish().starts)
}

fn modeled_gas(field: Field, starts: [Int], day: Int) -> Int {
  model.deliverable(field, field.conditions(day), model.out_on(field, starts, day))
}

test "the printed volumes are the model's, day by day and in total" (seed: Int) {
  field = random_workload(seed, 4)
  calendar = any_calendar(field) else return
  var expected = List<Text>(), totals = [0; 5]
  for day in 0..field.day_count {
    conditions = field.conditions(day)
    out = Set.of(model.out_on(field, calendar.starts, day)).keys().sorted()
    normal = model.deliverable(field, conditions, [])
    left = model.deliverable(field, conditions, out)
    promised = conditions.promises.sum()
    served = model.most_promised_gas(field, conditions, out, field.commitments.size)
    figures = [normal, left, normal - left, promised, promised - served]
    for column, figure in figures { totals[column] += figure }
    names = out.map(id => "E{id}").join(", ")
    expected.push("{field.date(day)} {figures.map(n => "{n}").join(" ")} {names}".trim())
  }

  expected.push("Total {totals.map(n => "{n}").join(" ")}")
  expect section(render(calendar), "DAILY VOLUMES")[1..] == expected
}

test "each job's printed days and losses are the model's" (seed: Int) {
  field = random_workload(seed, 4)
  calendar = any_calendar(field) else return
  rows = section(render(calendar), "CALENDAR")[1..]
  expect rows.size == field.jobs.size
  for row, id in field.job_ids().sorted_by(id => calendar.starts[id]) {
    job = field.jobs[id]
    start = calendar.starts[id]
    var without = copy calendar.starts, alone = 0, extra = 0
    without[id] = field.day_count
    for day in start..start + job.duration {
      conditions = field.conditions(day)
      alone += model.deliverable(field, conditions, [])
        - model.deliverable(field, conditions, job.equipment)
      extra += modeled_gas(field, without, day) - modeled_gas(field, calendar.starts, day)
    }

    dates = "{field.date(start)} {field.date(start + job.duration - 1)}"
    names = job.equipment.map(item => "E{item}").join(", ")
    expect rows[row] == "Job {id} {dates} Crew {job.crew} {alone} {extra} {names}"
  }
}

// What the model says of one day. Each buyer has a number, what it gets and what it was promised.
data ModeledDay { short: Int, anyway: Int, buyers: List<(Int, Int, Int)>, bottleneck: Text }

fn modeled_day(calendar: Calendar, day: Int, today: Forecast) -> ModeledDay {
  field = calendar.field
  conditions = field.conditions(day)
  out = model.out_on(field, calendar.starts, day)
  count = field.commitments.size
  most = List.filled_by(count + 1, first => model.most_promised_gas(field, conditions, out, first))
  var buyers = List<(Int, Int, Int)>()
  for id, promise in conditions.promises {
    served = most[id + 1] - most[id]
    if served < promise { buyers.push((id, served, promise)) }
  }

  // What a piece is said to be full at has to be what it carries.
  var causes = today.planned.bottleneck.map(id => if out.has(id) {
    "E{id} (out)"
  } else {
    "E{id} (full at {today.planned.carried[id].abs()})"
  })

  for outlet in 0..2 {
    if model.is_beyond_help(field, conditions, outlet) {
      causes.push("no route from any well to E{outlet}")
    }
  }

  ModeledDay {
    short: conditions.promises.sum() - most[count],
    anyway: conditions.promises.sum() - model.most_promised_gas(field, conditions, [], count),
    buyers,
    bottleneck: causes.join(", "),
  }
}

fn modeled_short_days(calendar: Calendar) -> List<Text> {
  field = calendar.field
  forecasts = forecast.each_day(calendar)
  days = List.filled_by(field.day_count, day => modeled_day(calendar, day, forecasts[day]))
  var lines = List<Text>()
  for first, day in days {
    if day.short == 0 or days.get(first - 1) == day { continue }

    count = days[first..].find_where(later => later != day) else (days.size - first)
    remark: Text = if day.anyway > 0 { " ({day.anyway} even with nothing out)" } else { "" }
    if count == 1 {
      lines.push("{field.date(first)} is short by {day.short}{remark}")
      for (id, served, promise) in day.buyers {
        lines.push("Buyer {id} gets {served} of {promise}")
      }
    } else {
      dates = "{field.date(first)} to {field.date(first + count - 1)}"
      lines.push("{dates} is short by {day.short} a day{remark}, {day.short * count} in all")
      for (id, served, promise) in day.buyers {
        missing = (promise - served) * count
        lines.push("Buyer {id} gets {served} of {promise} a day, {missing} short in all")
      }
    }

    lines.push("Bottleneck: {day.bottleneck}")
  }

  if lines.is_empty() { ["None. Every promise is kept."] } else { lines }
}

test "each run names just those who go short, and a bottleneck that's full or out" (seed: Int) {
  field = random_workload(seed, 4)
  calendar = any_calendar(field) else return
  expect section(render(calendar), "SHORT DAYS") == modeled_short_days(calendar)
}

fn number_in(line: Str, position: Int) -> Int {
  line.words().list()[position].replace(",", "").to_int() else panic("that word is a number")
}

// Whether a day would be as short if all but the named equipment were in service and had no limits.
fn explains_shortfall(bottleneck: Str, calendar: Calendar, day: Int) -> Bool {
  field = calendar.field
  conditions = field.conditions(day)
  var larger = copy conditions
  for id, item in field.equipment {
    if not bottleneck.contains(" {item.name} (") { larger.capacities[id] = 1_000 }
  }

  out = model.out_on(field, calendar.starts, day)
  named_out = out.filter(id => bottleneck.contains(" E{id} ("))
  model.most_promised_gas(field, larger, named_out, field.commitments.size)
    == model.most_promised_gas(field, conditions, out, field.commitments.size)
}

test "the printed entries agree with DAILY VOLUMES, and explain each of their days" (seed: Int) {
  var field = random_workload(seed, 4), rng = random.stream(seed, 2)
  for edit commitment in field.commitments {
    commitment.days = Days { start: rng.between(-3, 4), end: rng.between(6, 13) }
    if rng.chance(0.3) {
      commitment.volume.seasonal.push((samples.summer(), rng.below(12)))
    }
  }

  calendar = any_calendar(field) else return
  report = render(calendar)
  lines = section(report, "SHORT DAYS")
  expect lines == modeled_short_days(calendar)

  var listed = List.filled(field.day_count, 0), total = 0
  for at, line in lines {
    if not line.contains(" is short by ") { continue }

    words = line.words().list()
    is_run = words[1] == "to"
    last = words[if is_run { 2 } else { 0 }]
    daily = number_in(line, if is_run { 6 } else { 4 })
    total += if is_run { number_in(line, words.size - 3) } else { daily }
    bottleneck = lines[at..].first_where(later => later.starts_with("Bottleneck"))
      else panic("an entry has a bottleneck")
    for day in 0..field.day_count {
      if not words[0] <= "{field.date(day)}" <= last { continue }
      expect daily > 0 and listed[day] == 0 and explains_shortfall(bottleneck, calendar, day)
      listed[day] = daily
    }
  }

  expect section(report, "DAILY VOLUMES")[1..].map(row => number_in(row, 5)) == listed + [total]
}

test "an outlet is said to have no route just when no larger equipment could serve it" (seed: Int) {
  var field = random_field(seed), rng = random.stream(seed, 1)
  field.day_count = 1
  field.equipment.truncate(rng.between(2, field.equipment.size))  // This may cut off an outlet.
  report = without_jobs(field)
  for outlet in 0..2 {
    expect report.contains("no route from any well to E{outlet}")
      == model.is_beyond_help(field, field.conditions(0), outlet)
  }
}

type PlanDay = Int where 0 <= it < samples.plan_days

test "the printed flows balance, and keep to each piece's capacity and direction" (
  seed: Int,
  day: PlanDay,
) {
  field = random_workload(seed, 4)
  calendar = any_calendar(field) else return
  out = model.out_on(field, calendar.starts, day)
  rows = section(render(calendar, [day]), "FLOWS ON {field.date(day)}")[1..]
  expect rows.size == field.equipment.size

  var surplus = Map<Text, Int>(), sold = 0
  for id, item in field.equipment {
    words = rows[id].words().list()
    ends = words[1..words.size - 2]
    flow = words[words.size - 2].to_int() else panic("a flow is a number")
    capacity = if out.has(id) { 0 } else { field.conditions(day).capacities[id] }
    shown: Text = if out.has(id) { "out" } else { "{capacity}" }
    expect words[0] == item.name and words[words.size - 1] == shown and 0 <= flow <= capacity

    route = ends.join(" ")
    match item.connection {
      :well(junction) | :outlet(junction) => expect route == "J{junction}"
      :pipe(from, to, true) => expect route == "J{from} J{to}" or route == "J{to} J{from}"
      :pipe(from, to, false) | :compressor(from, to) => expect route == "J{from} J{to}"
    }

    if item.connection is not :well(_) { surplus.get_or_insert(ends[0], 0) -= flow }
    if item.connection is :outlet(_) {
      sold += flow
    } else {
      surplus.get_or_insert(ends[ends.size - 1], 0) += flow
    }
  }

  expect surplus.all((_, amount) => amount == 0)
    and sold == modeled_gas(field, calendar.starts, day)
}

test "CHANGES lists just the moved, new and dropped jobs, with the model's reasons" (seed: Int) {
  field = random_revision(seed, 5)
  var draft = fitting.first_draft(field) catch _ { return }
  shifting.improve(edit draft, rounds: 10)
  calendar = draft.finish()

  var published = Published(), expected: List<Text> = ["Job Published Now Shift Why"]
  var kept = 0, moved = 0, new = 0
  published["Gone"] = field.date(-9)
  for id in field.job_ids().sorted_by(id => calendar.starts[id]) {
    start = calendar.starts[id]
    day = field.jobs[id].published else {
      new += 1
      expected.push("Job {id} {field.date(start)} new")
      continue
    }

    published["Job {id}"] = field.date(day)
    if day == start {
      kept += 1
      continue
    }

    moved += 1
    shift = "{if start < day { "-" } else { "+" }}{(start - day).abs()}"
    why = model.why_moved(field, calendar.starts, id, day)
    expected.push("Job {id} {field.date(day)} {field.date(start)} {shift} {why}")
  }

  expected.push("Gone {field.date(-9)} dropped")
  expected.push("Kept {kept}, moved {moved}, new {new}, dropped 1.")
  expect section(render(calendar, [], published), "CHANGES") == expected
}
