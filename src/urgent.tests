import ./bank { center }
import ./samples { Units, at, bank_with, city, north, o_neg, o_pos, sample, sample_text, town }
import ./scenario { Scenario }

fn with_urgent(rules: Str) -> Scenario { sample("\"stock\": [], \"urgent\": [{rules}]") }

fn north_asks(floor: Size, sources: Str) -> Text {
  "\{\"hospitals\": [\"North\"], \"floor\": {floor}, \"sources\": [{sources}]}"
}

// Returns where each urgent unit is from, where it's going, and when it expires.
fn sent(scenario: Scenario, take bank: Bank, closed: [Site] = []) -> List<(Site, Site, Day)> {
  is_closed = List.filled_by(4, site => closed.has(site))
  send(edit bank, scenario.network, scenario.policies[0], is_closed)
    .map(journey => (journey.from, journey.to, journey.unit.expires))
}

const from_town = `{"from": "Town", "shipping_days": 2}`
const flight = `{"from": "center", "shipping_days": 2, "by_air": true}`

test "a hospital gets the freshest units of each source in order, and never its own" {
  itself = `{"from": "North", "shipping_days": 0}`
  scenario = with_urgent(north_asks(4, "{itself}, {from_town}, {flight}"))
  expect sent(scenario, bank_with([at(north, [1, 2]), at(town, [1, 2, 5]), at(center, [7, 8])]))
    == [(town, north, 5), (town, north, 2), (center, north, 8)]
}

test "hospitals take turns, with the farthest first" {
  scenario = with_urgent("\{\"floor\": 2, \"sources\": [{flight}]}")
  expect sent(scenario, bank_with([at(center, [6, 7, 8, 9])]))
    == [(center, north, 9), (center, town, 8), (center, city, 7), (center, north, 6)]
}

test "only a flight leaves when either road is closed" {
  bank = bank_with([at(town, [9])])
  closed = each(town, north)
  expect sent(with_urgent(north_asks(1, from_town)), bank, [closed]).is_empty()
  expect sent(with_urgent(north_asks(1, flight.replace("center", "Town"))), bank, [closed])
    == [(town, north, 9)]
}

// Whether a unit that's on its way to North saves a flight that would be due on day 2.
fn saves_a_flight(mode: Mode, due: Size, expires: Size, is_closed: Bool) -> Bool {
  var bank = bank_with([at(center, [expires, 9])])
  _ = bank.ship(center, o_neg, 0, north, due, mode)
  closed: List<Site> = if is_closed { [north] } else { [] }
  sent(with_urgent(north_asks(1, flight)), bank, closed).is_empty()
}

test saves_a_flight {
  :ordinary, 2, 2, false => true
  :ordinary, 3, 5, false => false
  :rushed, 3, 5, false   => true
  :flown, 3, 5, false    => true
  :flown, 1, 1, false    => false
  :ordinary, 1, 5, true  => false
  :rushed, 1, 5, true    => false
  :flown, 3, 5, true     => true
}

test "a source keeps the larger of its keep and its floor, in units that will last" {
  (keep, floor) = each((2, 1), (1, 2))
  town_rule = "\{\"floor\": {floor}, \"sources\": [{flight}]}"
  source = "\{\"from\": \"Town\", \"shipping_days\": 2, \"keep\": {keep}}"
  scenario = with_urgent("{town_rule}, {north_asks(9, source)}")
  expect sent(scenario, bank_with([at(town, [1, 2, 3, 4])])) == [(town, north, 4)]
}

test "a hospital that had enough asks again after it has lent" {
  town_rule = "\{\"hospitals\": [\"Town\"], \"floor\": 1, \"sources\": [{flight}]}"
  scenario = with_urgent(
    "{town_rule}, "
      + `{"hospitals": ["City"], "floor": 1, "sources": [{"from": "Town", "shipping_days": 0}]}`
  )
  expect sent(scenario, bank_with([at(town, [1, 5]), at(center, [9])]))
    == [(town, city, 5), (center, town, 9)]
}

// Returns when the units that City lends expire. Its O+ patients accept O-, and `o_neg_share` is
// the share of its patients who are O-.
fn lent_by_city(stock: [Units], o_neg_share: Int, reserve: Str = "") -> List<Day> {
  rule = north_asks(9, `{"from": "City", "shipping_days": 1}`)
  text = sample_text("\"stock\": [], \"reserve\": [{reserve}], \"urgent\": [{rule}]")
    .replace(`"patient_share": 1`, "\"patient_share\": {o_neg_share}")
  sent(Scenario.read(text), bank_with(stock)).map(((_, _, expires)) => expires)
}

test "a lender keeps its last unit for each type of patient that it sees" {
  one_each = [at(city, [5]), at(city, [6], o_pos)]
  expect lent_by_city(one_each, o_neg_share: 1) == [6]
  expect lent_by_city(one_each, o_neg_share: 0) == [5]

  // It already has nothing for O- patients, and a unit on its last day still serves the others.
  expect lent_by_city([at(city, [0, 6], o_pos)], o_neg_share: 1) == [6]
}

test "a lender doesn't count on a substitute that it reserves" {
  one_each = [at(city, [5]), at(city, [6], o_pos)]
  expect lent_by_city(one_each, 1, each("\{}", `{"until_days_left": 4}`)).is_empty()
  expect lent_by_city(one_each, 1, `{"until_days_left": 5}`) == [6]
  expect lent_by_city([at(city, [5])], 0, `{"until_days_left": 4}`) == [5]
  expect lent_by_city([at(city, [5])], 0, `{"until_days_left": 5}`).is_empty()
}

test "a lender doesn't count on its last units as substitutes, and may lend them" {
  last_two = `{"last_units": 2}`
  expect lent_by_city([at(city, [4, 5]), at(city, [6], o_pos)], 0, last_two) == [5, 4]
  expect lent_by_city([at(city, [4, 5])], 0, last_two) == [5, 4]
  expect lent_by_city([at(city, [4, 5]), at(city, [6], o_pos)], 1, last_two) == [5]
}

test "a loan doesn't leave a type of patient with only held units" {
  four = at(city, [4, 5, 6, 7])
  expect lent_by_city([four], 0, `{"last_units": 2}`) == [7]
  expect lent_by_city([four], 0, `{"last_units": 2, "until_days_left": 3}`) == [7]

  // Here its O+ patients still have a unit that's near its expiry, or one of their own type.
  expect lent_by_city([four], 0, `{"last_units": 2, "until_days_left": 4}`) == [7, 6, 5]
  expect lent_by_city([four, at(city, [9], o_pos)], 0, `{"last_units": 2}`) == [7, 6, 5, 4]
}
