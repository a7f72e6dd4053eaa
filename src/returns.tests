import ./samples { at, bank_with, city, north, o_neg, sample, town }
import ./stock { Day }

// North keeps two units, and returns those with 5 days left or fewer. The trip takes 2 days.
const rules = `"stock": [{"units": 2}], "returns": [{"to": "City", "days_left": 5}]`

// Stocks North on day 0 with units that expire on these days, and says which it sends back.
fn returned(
  expiries: [Size],
  trip: Trip = Trip { from: north, to: city },
  floor: Size = 0,
) -> List<Day> {
  var scenario = sample(rules)
  scenario.policies[0].sites[north].shelves[o_neg].floor = floor
  var bank = bank_with([at(north, expiries)])
  journeys = send_back(edit bank, scenario.policies[0], Set.of([trip]))
  expect journeys.all(journey => (journey.from, journey.to, journey.due) == (north, city, 2))
  journeys.map(journey => journey.unit.expires)
}

test "spare units go back once they're old enough, if they can arrive in date" {
  expect returned([1, 2, 5, 6, 9, 9]) == [2, 5]
}

test "a hospital keeps old units until fresher ones have relieved them" {
  expect returned([3, 4]).is_empty()
  expect returned([3, 4, 9]) == [3]
  expect returned([0, 4, 9]).is_empty()
}

test "a return leaves the larger of the level and the floor" {
  expect [1, 3, 4].map(floor => returned([1, 3, 4, 5, 9], floor: floor)) == [[3, 4], [3], []]
}

test "units only go by a trip from their own hospital to the one that takes them" {
  expect returned([3, 9, 9], Trip { from: town, to: city }).is_empty()
  expect returned([3, 9, 9], Trip { from: north, to: town }).is_empty()
}
