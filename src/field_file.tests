import ./field { Conditions }

const valid = """
  \{"from": "2027-05-30", "to": "2027-06-02",
   "seasons": [\{"name": "summer", "from": "06-01", "to": "08-31"},
               \{"name": "storms", "from": "08-01", "to": "10-31"}],
   "junctions": ["pad", "hub"],
   "equipment": [
     \{"name": "W", "kind": "well", "to": "pad", "capacity": 90},
     \{"name": "C", "kind": "compressor", "from": "pad", "to": "hub", "capacity": 80,
      "seasonal": \{"summer": 70}, "backup": "P"},
     \{"name": "P", "kind": "pipe", "from": "hub", "to": "pad", "two_way": true, "capacity": 5},
     \{"name": "Gate", "kind": "outlet", "from": "hub", "capacity": 100}],
   "commitments": [\{"name": "Town", "outlet": "Gate", "volume": 50, "to": "2027-06-01"}],
   "crews": [\{"name": "Fitters", "away": [\{"from": "2027-05-01", "to": "2027-05-30"}]}],
   "jobs": [\{"name": "Overhaul", "equipment": ["C", "W"], "days": 2, "crew": "Fitters",
             "from": "2027-05-31", "to": "2099-12-31"}]}
  """

// Why the valid file is refused after one change.
fn refusal(before: Str, after: Str) -> Text {
  _ = parse(valid.replace(before, after)) catch e { return e.message }
  "accepted"
}

test "names become positions, and dates become days" {
  field = parse(valid)
  expect field.day_count == 4 and "{field.date(3)}" == "2027-06-02"
  expect field.equipment.map(item => item.connection)
    == [:well(0), :compressor(0, 1), :pipe(1, 0, true), :outlet(1)]
  expect field.equipment.map(item => item.backup) == [none, 2, none, none]
  expect field.conditions(1) == Conditions { capacities: [90, 80, 5, 100], promises: [50] }
  expect field.conditions(2) == Conditions { capacities: [90, 70, 5, 100], promises: [50] }
  expect field.conditions(3).promises == [0]
}

test "a job's window is cut to the plan, and has to hold the job" {
  field = parse(valid)
  expect field.jobs == [
    Job {
      name: "Overhaul",
      equipment: [1, 0],
      duration: 2,
      window: Days { start: 1, end: 4 },
      crew: 0,
    },
  ]
  expect field.crews[0].capacity(0) == 0 and field.crews[0].capacity(1) == 1
  expect refusal(`"days": 2`, `"days": 3`) == "accepted"
  expect refusal(`"days": 2`, `"days": 4`)
    == `job "Overhaul": it takes 4 days, but its window has 3 inside the plan`
  expect refusal(`"days": 2`, `"days": 0`).contains("jobs[0].days")
}

test "one job can't take out equipment and its backup" {
  expect refusal(`["C", "W"]`, `["P", "C"]`)
    == `job "Overhaul": it takes out both "C" and its backup`
}

test "a name has to mean one thing" {
  expect refusal(`"name": "W"`, `"name": "C"`) == `equipment "C": the name is used twice`
  expect refusal(`["pad"`, `["pod"`) == `equipment "W": there is no junction named "pad"`
  expect refusal(`"backup": "P"`, `"backup": "Q"`)
    == `equipment "C": there is no equipment named "Q"`
  expect refusal(`"summer": 70`, `"spring": 70`)
    == `equipment "C": there is no season named "spring"`
  expect refusal(`"W"`, each(`" "`, `"a\nb"`)).ends_with("must be printable, and not blank")
}

test "equipment has to be connected as its kind is" {
  expect refusal(`"well"`, `"pipe"`) == `equipment "W": a pipe needs "from" and "to"`
  expect refusal(`"pipe"`, `"compressor"`) == `equipment "P": only a pipe can be two-way`
  expect refusal(`"to": "hub"`, `"to": "pad"`) == `equipment "C": it joins a junction to itself`
  expect refusal(`"backup": "P"`, `"backup": "C"`) == `equipment "C": it can't be its own backup`
  expect refusal(`"outlet": "Gate"`, `"outlet": "W"`) == `commitment "Town": "W" isn't an outlet`
}

test "dates and seasons have to make sense" {
  expect refusal("2027-06-02", "2027-05-29")
    == "the plan: 2027-05-30 to 2027-05-29 ends before it begins"
  expect refusal(`"summer": 70`, `"summer": 70, "storms": 1`)
    == `equipment "C": its seasons "summer" and "storms" overlap`
}

test "a volume is a whole number that can be added up" {
  expect refusal("90", each("-1", "1.5", `"90"`)).starts_with(`line 6: "equipment[0].capacity": `)
  expect refusal(each("90", "70", "50"), "{Int.max_value()}")
    == "the plan: its volumes are too large to add up, so use a larger unit"
}

test "a misspelled member is refused" {
  expect refusal("backup", "back_up")
    == `"equipment[1]": line 8: back_up isn't allowed here. Did you mean backup?`
}

test "a damaged file is read or refused, with no panic" (position: u16, new_byte: u8?) {
  var input = copy valid.bytes
  index = Int(position) % input.size
  if new_byte is some(byte) { input[index] = byte } else { input.truncate(index) }
  _ = parse(input) catch e { expect not e.message.is_empty() }
}
