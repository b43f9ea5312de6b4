fn season(from: Str, to: Str) -> Season {
  Season {
    name: "a season",
    from: MonthDay.read(from) else panic("not a day"),
    to: MonthDay.read(to) else panic("not a day"),
  }
}

fn volumes_on(rate: Rate, dates: [Str]) -> List<Volume> {
  dates.map(date => rate.on(time.Date.parse(date) else panic("not a date")))
}

test "a season includes both ends, every year" {
  rate = Rate { usual: 9, seasonal: [(season("06-01", "08-31"), 7)] }
  expect volumes_on(rate, ["2027-05-31", "2027-06-01", "2099-08-31", "2099-09-01"]) == [9, 7, 7, 9]
}

test "a season may span the new year, and end on a leap day" {
  rate = Rate { usual: 9, seasonal: [(season("12-01", "02-29"), 12)] }
  expect volumes_on(rate, ["2026-11-30", "2026-12-01", "2027-01-01"]) == [9, 12, 12]
  expect volumes_on(rate, ["2027-02-28", "2027-03-01", "2028-02-29"]) == [12, 9, 12]
  expect rate.peak() == 12
}

test "seasons overlap if they share a day" {
  expect season("11-01", "03-01").overlaps(season("03-01", "05-31"))
  expect not season("11-01", "02-29").overlaps(season("03-01", "10-31"))
}

// A slow model, which walks through the year from a season's first day and compares no dates.
fn Season.walked_days(self) -> Set<Text> {
  to = "{@to}"
  var date = time.Date.parse("2028-{@from}") else panic("not a day"), days = Set<Text>()
  while not days.has(to) {
    days.add("{date}"[5..])
    date = date.plus_days(1) else panic("there's a next day")
    date = time.Date { ..date, year: 2028 }
  }

  if to == "02-28" { days.add("02-29") }
  days
}

fn each_awkward_season() -> Season {
  edges = ["01-01", "02-27", "02-28", "02-29", "03-01", "03-28", "12-31"]
  season(each(edges), each(edges))
}

test "a season has just the model's days, in common years, leap years and centuries" {
  awkward = each_awkward_season()
  rate = Rate { usual: 9, seasonal: [(awkward, 7)] }
  days = awkward.walked_days()
  for year in [2027, 2028, 2100, 2400] {
    for date in time.Date { year, month: 1, day: 1 }.through(time.Date {
      year,
      month: 12,
      day: 31,
    }) {
      expect rate.on(date) == if days.has("{date}"[5..]) { 7 } else { 9 }
    }
  }
}

test "two seasons overlap just if the model gives them a day in common" {
  (first, second) = (each_awkward_season(), each_awkward_season())
  expect first.overlaps(second) == first.walked_days().has_any(second.walked_days())
}

test "only a real day of the year is read" {
  expect MonthDay.read(each("02-30", "13-01", "6-1", "2027-06-01", "")) is none
}
