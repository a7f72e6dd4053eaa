import time
import ./samples { city, north, o_neg, sample, town }

// Returns what North's O- needs on each day of a week, from a Thursday.
fn days_left_for(rules: Str) -> List<Size> {
  plan = sample(rules).policies[0].sites[north]
  List.filled_by(7, day => plan.target_on(o_neg, day).min_days_left)
}

const twice_a_week = `"schedule": [{"weekdays": ["thu", "mon"]}]`

test "by default, a unit has to last until the eve of the next truck" {
  expect days_left_for(`"stock": [{}]`) == [0; 7]
  expect days_left_for(`"stock": [{}], "schedule": [{"weekdays": ["thu"]}]`)
    == [6, 5, 4, 3, 2, 1, 0]
  expect days_left_for(`"stock": [{}], ` + twice_a_week) == [3, 2, 1, 0, 2, 1, 0]
}

test "a given min_days_left ignores the schedule, and a return rule can ask for more than either" {
  expect days_left_for(`"stock": [{"min_days_left": 0}], ` + twice_a_week) == [0; 7]
  expect days_left_for(`"stock": [{"min_days_left": 5}, {}], ` + twice_a_week)[0] == 3

  returns = twice_a_week + `, "returns": [{"to": "City", "days_left": 1}]`
  expect days_left_for(`"stock": [{}], ` + returns) == [3, 2, 2, 2, 2, 2, 2]
  expect days_left_for(`"stock": [{"min_days_left": 1}], ` + returns) == [2; 7]
}

test "the next truck may be past the end of the calendar" {
  friday = (time.Date.read("9999-12-31") else panic("that's a date")).day_number()
  plan = sample(`"stock": [{}], ` + twice_a_week).policies[0].sites[north]
  expect plan.target_on(o_neg, friday).min_days_left == 2
}

test "a shelf that makes returns is sent the freshest units, unless its rule says otherwise" {
  sites = sample(
    `"stock": [{}, {"hospitals": ["Town"], "send": "oldest"}], "returns": [{"to": "City", "days_left": 5}]`
  ).policies[0].sites
  expect [city, town, north].map(site => sites[site].target_on(o_neg, 0).send)
    == [:oldest, :oldest, :freshest]
}
