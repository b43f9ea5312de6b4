import ./field { Conditions }
import ./samples { random_workload }

const valid = """
  \{"from": "2027-05-30", "to": "2027-06-02",
   "seasons": [\{"name": "summer", "from": "06-01", "to": "08-31"},
               \{"name": "storms", "from": "08-01", "to": "10-31"}],
   "junctions": ["pad", "hub"],
   "equipment": [
     \{"name": "W", "kind": "well", "to": "pad", "capacity": 90},
     \{"name": "C", "kind": "compressor", "from": "pad", "to": "hub", "capacity": 80,
      "seasonal": \{"summer": 70}, "backup": "P"},
     \{"name": "P", "kind": "pipe", "from": "hub", "to": "pad", "two_way": true, "capacity": 5},
     \{"name": "Gate", "kind": "outlet", "from": "hub", "capacity": 100}],
   "commitments": [\{"name": "Town", "outlet": "Gate", "volume": 50, "to": "2027-06-01"}],
   "crews": [\{"name": "Fitters", "away": [\{"from": "2027-05-01", "to": "2027-05-30"}]}],
   "jobs": [\{"name": "Overhaul", "equipment": ["C", "W"], "days": 2, "crew": "Fitters",
             "from": "2027-05-31", "to": "2099-12-31"}]}
  """

// Why a valid file is refused after one change.
fn refusal(before: Str, after: Str, text: Str = valid) -> Text {
  _ = parse(text.replace(before, after)) catch e { return e.message }
  "accepted"
}

test "names become positions, and dates become days" {
  field = parse(valid)
  expect field.day_count == 4 and "{field.date(3)}" == "2027-06-02"
  expect field.equipment.map(item => item.connection)
    == [:well(0), :compressor(0, 1), :pipe(1, 0, true), :outlet(1)]
  expect field.equipment.map(item => item.backup) == [none, 2, none, none]
  expect field.conditions(1) == Conditions { capacities: [90, 80, 5, 100], promises: [50] }
  expect field.conditions(2) == Conditions { capacities: [90, 70, 5, 100], promises: [50] }
  expect field.conditions(3).promises == [0]
}

test "a job's window is cut to the plan, and has to hold the job" {
  field = parse(valid)
  expect field.jobs == [
    Job {
      name: "Overhaul",
      equipment: [1, 0],
      duration: 2,
      window: Days { start: 1, end: 4 },
      crew: 0,
    },
  ]
  expect field.crews[0].capacity(0) == 0 and field.crews[0].capacity(1) == 1
  expect refusal(`"days": 2`, `"days": 3`) == "accepted"
  expect refusal(`"days": 2`, `"days": 4`)
    == `job "Overhaul": it takes 4 days, but its window has 3 inside the plan`
  expect refusal(`"days": 2`, `"days": 0`).contains("jobs[0].days")
}

test "one job can't take out equipment and its backup" {
  expect refusal(`["C", "W"]`, `["P", "C"]`)
    == `job "Overhaul": it takes out both "C" and its backup`
}

test "a name has to mean one thing" {
  expect refusal(`"name": "W"`, `"name": "C"`) == `equipment "C": the name is used twice`
  expect refusal(
    `[{"name": "Town"`,
    `[{"name": "Town", "outlet": "Gate", "volume": 1}, {"name": "Town"`,
  ) == `commitment "Town": the name is used twice`
  expect refusal(`["pad"`, `["pod"`) == `equipment "W": there is no junction named "pad"`
  expect refusal(`"backup": "P"`, `"backup": "Q"`)
    == `equipment "C": there is no equipment named "Q"`
  expect refusal(`"summer": 70`, `"spring": 70`)
    == `equipment "C": there is no season named "spring"`
  expect refusal(`"W"`, each(`" "`, `"a\nb"`)).ends_with("must be printable, and not blank")
}

test "equipment has to be connected as its kind is" {
  expect refusal(`"well"`, `"pipe"`) == `equipment "W": a pipe needs "from" and "to"`
  expect refusal(`"pipe"`, `"compressor"`) == `equipment "P": only a pipe can be two-way`
  expect refusal(`"to": "hub"`, `"to": "pad"`) == `equipment "C": it joins a junction to itself`
  expect refusal(`"backup": "P"`, `"backup": "C"`) == `equipment "C": it can't be its own backup`
  expect refusal(`"outlet": "Gate"`, `"outlet": "W"`) == `commitment "Town": "W" isn't an outlet`
}

test "dates and seasons have to make sense" {
  expect refusal("2027-06-02", "2027-05-29")
    == "the plan: 2027-05-30 to 2027-05-29 ends before it begins"
  expect refusal(`"summer": 70`, `"summer": 70, "storms": 1`)
    == `equipment "C": its seasons "summer" and "storms" overlap`
}

test "seasons may share a leap day, until one commitment has volumes for both" {
  text = valid.replace(`"08-31"`, `"02-28"`).replace(`"08-01"`, `"02-29"`).replace("10-31", "03-31")
  expect parse(text) succeeds

  both = each(`"summer": 1, "storms": 2`, `"storms": 2, "summer": 1`)
  expect refusal(`"volume": 50`, "\"volume\": 50, \"seasonal\": \{{both}}", text)
    .ends_with("overlap")
}

test "a plan or a window that ends on 2028-02-28 stops there" {
  plan = parse(valid.replace("2027-06-02", "2028-02-28"))
  expect "{plan.date(plan.day_count - 1)}" == "2028-02-28"

  field = parse(valid.replace("2027-06-02", "2028-03-31").replace("2099-12-31", "2028-02-28"))
  expect "{field.date(field.jobs[0].window.end - 1)}" == "2028-02-28"
}

test "a volume is a whole number that can be added up" {
  expect refusal("90", each("-1", "1.5", `"90"`)).starts_with(`line 6: "equipment[0].capacity": `)
  expect refusal(each("90", "70", "50"), "{Int.max_value()}")
    == "the plan: its volumes are too large to add up, so use a larger unit"
}

test "the limit on volumes is for all of the plan's days together" {
  largest = ((1 << 62) - 1) / 4 - (80 + 5 + 100 + 50)
  expect refusal("90", "{largest}") == "accepted"
  expect refusal("90", "{largest + 1}").contains("too large to add up")
}

test "a misspelled member is refused" {
  expect refusal("backup", "back_up")
    == `"equipment[1]": line 8: back_up isn't allowed here. Did you mean backup?`
}

test "a damaged file is read or refused, with no panic" (position: u16, new_byte: u8?) {
  var input = copy valid.bytes
  index = Int(position) % input.size
  if new_byte is some(byte) { input[index] = byte } else { input.truncate(index) }
  _ = parse(input) catch e { expect not e.message.is_empty() }
}

fn text_member(name: Str, value: Str) -> Text { "{json.quote(name)}: {json.quote(value)}" }

fn list_member(name: Str, items: [Text]) -> Text { "{json.quote(name)}: [{items.join(", ")}]" }

fn object(members: List<Text>) -> Text { "\{{members.join(", ")}}" }

fn date_members(field: Field, days: Days) -> List<Text> {
  [text_member("from", "{field.date(days.start)}"), text_member("to", "{field.date(days.end - 1)}")]
}

fn rate_members(name: Str, rate: Rate) -> List<Text> {
  seasonal = rate.seasonal.map(((season, volume)) => "{json.quote(season.name)}: {volume}")
  ["{json.quote(name)}: {rate.usual}", "\"seasonal\": {object(seasonal)}"]
}

fn equipment_entry(item: Equipment) -> Text {
  var members: List<Text> = match item.connection {
    :well(to) => [text_member("kind", "well"), text_member("to", "J{to}")]
    :outlet(from) => [text_member("kind", "outlet"), text_member("from", "J{from}")]
    :compressor(from, to) => [
      text_member("kind", "compressor"),
      text_member("from", "J{from}"),
      text_member("to", "J{to}"),
    ]
    :pipe(from, to, is_two_way) => [
      text_member("kind", "pipe"),
      text_member("from", "J{from}"),
      text_member("to", "J{to}"),
      "\"two_way\": {is_two_way}",
    ]
  }

  members.push(text_member("name", item.name))
  if item.backup is some(id) { members.push(text_member("backup", "E{id}")) }
  object(members + rate_members("capacity", item.capacity))
}

// The file for one of the sample fields.
fn file_of(field: Field) -> Text {
  commitments = field.commitments.map(
    promise => object(
      date_members(field, promise.days)
        + rate_members("volume", promise.volume)
        + [text_member("name", promise.name), text_member("outlet", "E{promise.outlet}")]
    )
  )
  crews = field.crews.map(crew => object([
    text_member("name", crew.name),
    "\"jobs_at_once\": {crew.jobs_at_once}",
    list_member("away", crew.away.map(days => object(date_members(field, days)))),
  ]))
  jobs = field.jobs.map(
    job => object(
      date_members(field, job.window) + [
        text_member("name", job.name),
        list_member("equipment", job.equipment.map(id => json.quote("E{id}"))),
        "\"days\": {job.duration}",
        text_member("crew", field.crews[job.crew].name),
      ]
    )
  )

  object(
    date_members(field, Days { start: 0, end: field.day_count }) + [
      list_member("seasons", [`{"name": "summer", "from": "06-01", "to": "08-31"}`]),
      list_member("junctions", field.junction_names.map(name => json.quote(name))),
      list_member("equipment", field.equipment.map(equipment_entry)),
      list_member("commitments", commitments),
      list_member("crews", crews),
      list_member("jobs", jobs),
    ]
  )
}

// The proofs are about the field that was read, so a member that's dropped would go unnoticed.
test "every part of a field is read back from its file" (seed: Int) {
  var field = random_workload(seed, 4)
  for id in 0..field.commitments.size {
    field.commitments[id].days = field.jobs[id].window
    field.commitments[id].volume.seasonal = field.equipment[id].capacity.seasonal
  }

  expect parse(file_of(field)) == field
}
