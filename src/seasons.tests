fn season(from: Str, to: Str) -> Season {
  Season {
    name: "a season",
    from: MonthDay.read(from) else panic("not a day"),
    to: MonthDay.read(to) else panic("not a day"),
  }
}

fn volumes_on(rate: Rate, dates: [Str]) -> List<Volume> {
  dates.map(date => rate.on(time.Date.parse(date) else panic("not a date")))
}

test "a season includes both ends, every year" {
  rate = Rate { usual: 9, seasonal: [(season("06-01", "08-31"), 7)] }
  expect volumes_on(rate, ["2027-05-31", "2027-06-01", "2099-08-31", "2099-09-01"]) == [9, 7, 7, 9]
}

test "a season may span the new year, and end on a leap day" {
  rate = Rate { usual: 9, seasonal: [(season("12-01", "02-29"), 12)] }
  expect volumes_on(rate, ["2026-11-30", "2026-12-01", "2027-01-01"]) == [9, 12, 12]
  expect volumes_on(rate, ["2027-02-28", "2027-03-01", "2028-02-29"]) == [12, 9, 12]
  expect rate.peak() == 12
}

test "seasons overlap if they share a day" {
  expect season("11-01", "03-01").overlaps(season("03-01", "05-31"))
  expect not season("11-01", "02-29").overlaps(season("03-01", "10-31"))
}

test "only a real day of the year is read" {
  expect MonthDay.read(each("02-30", "13-01", "6-1", "2027-06-01", "")) is none
}
