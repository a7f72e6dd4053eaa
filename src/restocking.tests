import ./samples { at, bank_with, city, north, sample, town }
import ./scenario { Scenario }

const all_hospitals: List<Site> = [city, town, north]

// Returns where each unit was sent, and when it expires.
fn sent(edit bank: Bank, scenario: Scenario, served: [Site] = all_hospitals) -> List<(Site, Day)> {
  trips = Set.of(served.map(to => Trip { from: center, to }))
  restock(edit bank, scenario.network, scenario.policies[0], trips)
    .map(journey => (journey.to, journey.unit.expires))
}

fn first_shipment(rules: Str, expiries: [Size]) -> List<(Site, Day)> {
  scenario = sample("\"stock\": [{rules}]")
  var bank = bank_with([at(center, expiries)])
  sent(edit bank, scenario)
}

test "the center sends its oldest units that can arrive in date, or else its freshest" {
  expect first_shipment(`{"hospitals": ["North"], "units": 2}`, [1, 2, 5, 9])
    == [(north, 2), (north, 5)]
  expect first_shipment(`{"hospitals": ["North"], "units": 2, "send": "freshest"}`, [1, 2, 5, 9])
    == [(north, 9), (north, 5)]
  expect first_shipment(`{"hospitals": ["North"], "units": 2}`, [0, 1]).is_empty()
}

test "older units fill the gap when there aren't enough fresh ones" {
  rule = `{"hospitals": ["North"], "units": 2, "min_days_left": 4}`
  expect first_shipment(rule, [3, 5, 6, 7, 8]) == [(north, 6), (north, 7)]
  expect first_shipment(rule, [3, 4, 5, 6]) == [(north, 6), (north, 5)]
}

test "a shortfall is shared by how empty each shelf is, with the farthest hospital first" {
  expect first_shipment(`{"units": 2}, {"hospitals": ["City"], "units": 6}`, [9; 7])
      .map(((to, _)) => to)
    == [north, town, city, city, city, north, town]
}

test "units on their way aren't ordered again, and a hospital that isn't served gets none" {
  scenario = sample(`"stock": [{"units": 1}]`)
  var bank = bank_with([at(center, [9; 6])])
  expect sent(edit bank, scenario, [city, north]) == [(north, 9), (city, 9)]
  expect sent(edit bank, scenario) == [(town, 9)]
  expect sent(edit bank, scenario).is_empty()
}

test "a unit is replaced in time for its expiry" {
  scenario = sample(`"stock": [{"hospitals": ["North"], "units": 1}]`)
  var bank = bank_with([at(center, [3, 9])])
  expect sent(edit bank, scenario) == [(north, 3)]
  _ = bank.next_day()
  expect sent(edit bank, scenario).is_empty()
  _ = bank.next_day()
  _ = bank.deliver([false; 4])
  expect sent(edit bank, scenario) == [(north, 9)]  // It's due on day 4.
}
