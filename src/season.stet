// A part of the year that comes round every year, such as winter.
import json { Json }
import time
import ./stock { Day }

pub data MonthDay { month: Int, day: Int }

pub MonthDay is Shown {
  fn text(self) -> Text { "{@month.zero_pad(2)}-{@day.zero_pad(2)}" }
}

pub MonthDay is FromText {
  misfit = "must be a month and a day, such as 12-01"

  fn read(text: Str) -> MonthDay? {
    date = try time.Date.read("2000-{text}")  // A leap year, so that 02-29 is accepted.
    MonthDay { month: date.month, day: date.day }
  }
}

// Both ends are included. If `to` comes before `from`, the season runs over the new year.
pub data Season is Json { from: MonthDay, to: MonthDay }

pub const all_year = Season {
  from: MonthDay { month: 1, day: 1 },
  to: MonthDay { month: 12, day: 31 },
}

pub fn Season.has(self, day: Day) -> Bool {
  date = time.Date.from_day_number(day)
  now = (Int(date.month), Int(date.day))
  from = (@from.month, @from.day)
  to = (@to.month, @to.day)
  if from <= to { from <= now and now <= to } else { from <= now or now <= to }
}
