fn read_season(from: Str, to: Str) -> Season {
  json.decode<Season>("\{\"from\": \"{from}\", \"to\": \"{to}\"}")
}

// Returns which of these dates are in the season.
fn in_season(from: Str, to: Str, dates: [Str]) -> List<Bool> {
  season = read_season(from, to)
  dates.map(date => season.has((time.Date.read(date) else panic("that's a date")).day_number()))
}

test "a season includes both of its ends" {
  expect in_season("06-10", "07-01", ["2027-06-09", "2027-06-10", "2031-07-01", "2027-07-02"])
    == [false, true, true, false]
  expect in_season("02-29", "02-29", ["2028-02-29", "2027-02-28", "2027-03-01"])
    == [true, false, false]
}

test "winter runs over the new year" {
  expect in_season("12-01", "03-31", [
    "2026-11-30", "2026-12-01", "2027-01-08", "2027-03-31", "2027-04-01",
  ]) == [false, true, true, true, false]
}

fn length(from: Str, to: Str) -> Int { read_season(from, to).length() }

test "a season's length counts both of its ends, and 02-29" {
  expect length("01-10", "01-31") == 22 and length("02-29", "02-29") == 1
  expect length("12-01", "02-28") == 90 and length("12-01", "03-01") == 92
  expect length("03-01", "02-28") == 365 and length("07-01", "06-30") == 366
  expect all_year.length() == 366
}

expect MonthDay.read(each("02-30", "13-01", "1-1", "", "2027-01-01")) is none
