// The days of the week, on which schedules are based.
import time
import ./stock { Day }

pub type Weekday = mon | tue | wed | thu | fri | sat | sun
pub type Weekdays = List<Weekday> where it.size > 0, "can't be empty"

pub fn weekday_of(day: Day) -> Weekday { Weekday.all[time.Date.from_day_number(day).weekday() - 1] }

// Counts the days from today to the first later day that's one of these weekdays.
pub fn days_to_next(weekdays: Weekdays, today: Weekday) -> Int {
  claim 1 <= result <= 7 and weekdays.has(today.after(result))
  claim every days in 1..result { not weekdays.has(today.after(days)) }

  for days in 1..7 {
    if weekdays.has(today.after(days)) { return days }
  }

  7
}

fn Weekday.after(self, days: Size) -> Weekday { Weekday.all[(Int(self) + days) % 7] }
