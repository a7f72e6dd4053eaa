// A part of the year that comes round every year, such as winter.
import json { Json }
import time
import ./stock { Day }

const leap_year = 2000  // It has every day that a season can name.

pub data MonthDay { month: Int, day: Int }

pub MonthDay is Shown {
  fn text(self) -> Text { "{@month.zero_pad(2)}-{@day.zero_pad(2)}" }
}

pub MonthDay is FromText {
  misfit = "must be a month and a day, such as 12-01"

  fn read(text: Str) -> MonthDay? {
    date = try time.Date.read("{leap_year}-{text}")
    MonthDay { month: date.month, day: date.day }
  }
}

// Both ends are included. If `to` comes before `from`, the season runs over the new year.
pub data Season is Json { from: MonthDay, to: MonthDay }

pub const all_year = Season {
  from: MonthDay { month: 1, day: 1 },
  to: MonthDay { month: 12, day: 31 },
}

pub fn Season.has(self, day: Day) -> Bool {
  date = time.Date.from_day_number(day)
  now = (Int(date.month), Int(date.day))
  from = (@from.month, @from.day)
  to = (@to.month, @to.day)
  if from <= to { from <= now and now <= to } else { from <= now or now <= to }
}

// The number of days that it has, counting 02-29.
pub fn Season.length(self) -> Int {
  (@to.day_of_leap_year() - @from.day_of_leap_year()).floor_mod(366) + 1
}

fn MonthDay.day_of_leap_year(self) -> Int {
  date = time.Date.of(leap_year, @month, @day) else panic("it was read as a date in that year")
  date.day_of_year()
}
