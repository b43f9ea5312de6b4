import ./field { Days }
import ./samples { add_job, field_of }

fn without_jobs(field: Field) -> Text {
  render(Calendar.of(field, []) else panic("no job breaks a rule"))
}

test "a field with nothing to do and nothing short says so" {
  text = without_jobs(field_of([(:well(0), 5), (:outlet(0), 9)], [(1, 5)]))
  expect text.starts_with("CALENDAR\nThere are no jobs.\n\nDAILY VOLUMES\n")
  expect text.ends_with("SHORT DAYS\nNone. Every promise is kept.\n")
}

test "a shortfall that no job causes is marked" {
  expect without_jobs(field_of([(:well(0), 5_000), (:outlet(0), 9_000)], [(1, 7_000)]))
    .ends_with("""
      2027-06-05 is short by 2,000 (2,000 even with nothing out)
        Buyer 0 gets 5,000 of 7,000
        Bottleneck: E0 (full at 5,000)

      """)
}

test "an outlet that's joined to no well still has its bottleneck explained" {
  expect without_jobs(field_of([(:well(0), 5), (:outlet(1), 9)], [(1, 5)]))
    .ends_with("Bottleneck: no route from any well\n")
}

test "a refusal says what to change, and whether a calendar might exist" {
  var field = field_of([(:well(0), 5)])
  add_job(edit field, 0, days: 1, crew: 0)
  overbooking = Overbooking { crew: 1, days: Days { start: 0, end: 3 }, needed: 4, available: 3 }
  expect refusal(field, :overbooked(overbooking))
    == `no calendar exists: crew "Crew 1" has 4 days of work from 2027-05-27 to 2027-05-29, and can do 3`
  expect refusal(field, :clash([0]))
    == `no calendar exists: "Job 0" doesn't fit around its crew's days away`
  expect refusal(field, :gave_up).contains("one may exist")
}

test "a two-way pipe is shown in the direction that the gas goes" {
  field = field_of([(:well(0), 5), (:pipe(1, 0, true), 7), (:outlet(1), 9)])
  calendar = Calendar.of(field, []) else panic("no job breaks a rule")
  expect render(calendar, [0]).contains("E1         J0    J1     5         7\n")
}
