// Volumes that change with the time of year.
import time
import ./flow { Volume }

// A day of any year, written as 06-30.
pub type MonthDay { month: Int, day: Int }

MonthDay is Ordered

pub MonthDay is Shown {
  fn text(self) -> Text { "{@month.zero_pad(2)}-{@day.zero_pad(2)}" }
}

pub MonthDay is FromText {
  misfit = "must be a month and a day, such as 06-30"

  fn read(text: Str) -> MonthDay? {
    month_day(try time.Date.parse("2000-{text}"))  // That was a leap year, so it has every day.
  }
}

fn month_day(date: time.Date) -> MonthDay { MonthDay { month: date.month, day: date.day } }

const february_28 = MonthDay { month: 2, day: 28 }
const leap_day = MonthDay { month: 2, day: 29 }

// A season comes every year and includes both ends. It spans the new year if `to` is the earlier.
// One that ends on 02-28 has the leap day too.
pub data Season { name: Text, from: MonthDay, to: MonthDay }

fn Season.has(self, day: MonthDay) -> Bool {
  // Moving `to` instead would shrink 02-29 to 02-28 from the whole year to one day.
  if @to == february_28 and day == leap_day { return true }

  if @from <= @to { @from <= day and day <= @to } else { @from <= day or day <= @to }
}

pub fn Season.overlaps(self, other: Season) -> Bool {
  claim result == any day: MonthDay { @has(day) and other.has(day) }
  claim every date: time.Date {
    if @covers(date) and other.covers(date) { result }
  }

  @has(other.from) or other.has(@from)
}

// A daily volume. Its seasons don't overlap, and `usual` applies outside them.
pub data Rate { usual: Volume, seasonal: List<(Season, Volume)> = [] }

// The same rule as `has`, said apart from it so that one slip can't change both.
spec fn Season.covers(self, date: time.Date) -> Bool {
  has_begun = is_in_order(@from.month, @from.day, date.month, date.day)
  is_unfinished = is_in_order(date.month, date.day, @to.month, @to.day)
  spans_new_year = not is_in_order(@from.month, @from.day, @to.month, @to.day)
  is_its_leap_day = @to.month == 2 and @to.day == 28 and date.month == 2 and date.day == 29
  (has_begun and is_unfinished)
    or (spans_new_year and (has_begun or is_unfinished))
    or is_its_leap_day
}

spec fn is_in_order(month: Int, day: Int, later_month: Int, later_day: Int) -> Bool {
  month < later_month or (month == later_month and day <= later_day)
}

pub spec fn Rate.has_one_volume_a_day(self) -> Bool {
  every at, entry in @seasonal {
    every earlier in @seasonal[..at] {
      every date: time.Date { not (earlier.0.covers(date) and entry.0.covers(date)) }
    }
  }
}

pub fn Rate.on(self, date: time.Date) -> Volume {
  claim match @seasonal.find_where(entry => entry.0.covers(date)) {
    some(at) => result == @seasonal[at].1
    none => result == @usual
  }

  for (season, volume) in @seasonal {
    if season.has(month_day(date)) { return volume }
  }

  @usual
}

// A leap day is never a gap that could draw a shutdown. Only a season that begins on it can make it
// differ from the day before.
pub proof fn a_leap_day_is_like_its_eve(rate: Rate, eve: time.Date, leap: time.Date) {
  require eve.month == 2 and eve.day == 28 and leap.month == 2 and leap.day == 29
  require every entry in rate.seasonal { entry.0.from != month_day(leap) }
  claim rate.on(leap) == rate.on(eve)
}

pub fn Rate.peak(self) -> Volume {
  claim every date: time.Date { @on(date) <= result }

  var peak = @usual
  for (_, volume) in @seasonal { peak = max(peak, volume) }
  peak
}
