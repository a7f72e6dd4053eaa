import sim
import ./samples { city, north, o_neg, o_pos, sample, sample_text, town, weekday_names }

fn day(
  collected: List<Size> = [0, 0, 0],
  patients: List<Patient> = [],
  closed: [Site] = [],
) -> Conditions {
  Conditions { collected, patients, is_closed: List.filled_by(4, site => closed.has(site)) }
}

// Plays these days from day 0, and returns what happened at one site on each.
fn diary(rules: Str, site: Site, days: [Conditions]) -> List<Text> {
  diary_of(sample(rules), site, days)
}

fn diary_of(scenario: Scenario, site: Site, days: [Conditions]) -> List<Text> {
  var simulation = Simulation(scenario.network, scenario.policies[0], 0)
  days.map(
    conditions => simulation.play_day(conditions).filter_map(event => event.note(site)).join(", ")
  )
}

fn Event.note(self, here: Site) -> Text? {
  match self {
    :shipped(journey) if journey.to == here => "sent {journey.unit.id}"
    :arrived(journey) if journey.to == here => "got {journey.unit.id}"
    :issued(site, _, unit) if site == here => "issued {unit.id}"
    :discarded(discard) if discard.site == here => "discarded {discard.unit.id}"
    :short(patient) if patient.site == here => "short {patient.units}"
    :uncovered(site) if site == here => "uncovered"
    else => none
  }
}

const north_keeps_two = `"stock": [{"hospitals": ["North"], "units": 2}]`

test "a patient gets what there is, and is short of the rest" {
  patient = Patient { site: north, kind: o_neg, units: 3 }
  expect diary(north_keeps_two, north, [day([3, 0, 0]), day(), day(patients: [patient]), day()])
    == [
      "sent 0, sent 1, uncovered",
      "uncovered",
      "got 0, got 1, issued 0, issued 1, short 1",
      "sent 2, uncovered",
    ]
}

test "a closed road stops departures and holds up arrivals" {
  days = [day([1, 0, 0], closed: [north]), day(), day(), day(closed: [north]), day()]
  expect diary(north_keeps_two, north, days)
    == ["uncovered", "sent 0, uncovered", "uncovered", "uncovered", "got 0"]
}

test "a closure that ends before a unit is due doesn't delay it" {
  far = sample_text(north_keeps_two).replace(`"shipping_days": 2`, `"shipping_days": 4`)
  days = [day([1, 0, 0])] + List.filled(3, day(closed: [north])) + [day()]
  expect diary_of(Scenario.read(far), north, days)
    == ["sent 0, uncovered", "uncovered", "uncovered", "uncovered", "got 0"]
}

// Unless a road is closed, North returns unit 0 on day 4, a Monday, and it gets to Town on day 7.
// Returns Town's diary from day 4, under these schedule rules.
fn return_to_town(
  north_closed: [Day] = [],
  town_closed: [Day] = [],
  schedule: Str = "",
) -> List<Text> {
  rules = `
    "stock": [{"hospitals": ["North"], "units": 1}],
    "returns": [{"to": "Town", "days_left": 6}],
    "schedule": [SCHEDULE]
    `
  var days = [day([1, 0, 0]), day([1, 0, 0])] + List.filled(7, day())
  for closed in north_closed { days[closed].is_closed[north] = true }
  for closed in town_closed { days[closed].is_closed[town] = true }
  copy diary(rules.replace("SCHEDULE", schedule), town, days)[4..]
}

test "a return needs both roads on the day that it leaves, and the far one once it's due" {
  expect return_to_town(north_closed: [4]) == ["", "sent 0", "", "", "got 0"]
  expect return_to_town(town_closed: [4]) == ["", "sent 0", "", "", "got 0"]
  expect return_to_town(north_closed: [5, 6, 7]) == ["sent 0", "", "", "got 0", ""]
  expect return_to_town(town_closed: [5, 6]) == ["sent 0", "", "", "got 0", ""]
  expect return_to_town(town_closed: [7]) == ["sent 0", "", "", "", "got 0"]
}

test "a scheduled return that either road stops is made as soon as both are open" {
  schedule = `{"hospitals": ["North"], "weekdays": ["mon", "thu", "sat"]}`
  expect return_to_town([], [], schedule) == ["sent 0", "", "", "got 0", ""]
  expect return_to_town([4], [], schedule) == ["", "sent 0", "", "", "got 0"]
  expect return_to_town([], [4], schedule) == ["", "sent 0", "", "", "got 0"]
  expect return_to_town([4], [5], schedule) == ["", "", "sent 0", "", ""]
  expect return_to_town([5], [4], schedule) == ["", "", "sent 0", "", ""]
}

test "a unit with a shelf life of 10 days is discarded 11 days after it's collected" {
  entries = diary(north_keeps_two, north, [day([1, 0, 0])] + List.filled(11, day()))
  expect entries[10] == "" and entries[11] == "discarded 0, uncovered"
}

test "a substitute doesn't take a unit that a later patient matches exactly" {
  patients: List<Patient> = [
    Patient { site: city, kind: o_pos, units: 3 },
    Patient { site: city, kind: o_neg, units: 1 },
  ]
  expect diary(`"stock": [{"hospitals": ["City"], "units": 2}]`, city, [day([2, 0, 0], patients)])
    == ["sent 0, sent 1, got 0, got 1, issued 0, issued 1, short 2"]
}

test "a reserved unit becomes a substitute when it's near its expiry" {
  rules = `"stock": [{"hospitals": ["City"], "units": 1}], "reserve": [{"until_days_left": 9}]`
  patients: List<Patient> = [Patient { site: city, kind: o_pos, units: 1 }]
  expect diary(rules, city, [day([1, 0, 0], patients), day([0, 0, 0], patients)])
    == ["sent 0, got 0, uncovered, short 1", "issued 0"]
}

const city_holds_two =
  `"stock": [{"hospitals": ["City"], "units": 4}], "reserve": [{"last_units": 2}]`

test "a patient gets substitutes until only the last units are left, which don't count as cover" {
  patients: List<Patient> = [Patient { site: city, kind: o_pos, units: 3 }]
  expect diary(city_holds_two, city, [day([4, 0, 0], patients), day()]) == [
    "sent 0, sent 1, sent 2, sent 3, got 0, got 1, got 2, got 3, issued 0, issued 1, short 1",
    "uncovered",
  ]
}

test "the last units are counted after the day's exact matches" {
  patients = [o_pos, o_neg].map(kind => Patient { site: city, kind, units: 2 })
  expect diary(city_holds_two, city, [day([4, 0, 0]), day(patients: patients)])[1]
    == "issued 0, issued 1, short 2"
}

test "units on their way don't free those on the shelf" {
  patients: List<Patient> = [Patient { site: town, kind: o_pos, units: 1 }]
  days = [day([2, 0, 0]), day([2, 0, 0], patients), day(patients: patients)]
  expect diary(city_holds_two.replace("City", "Town"), town, days)[1..]
    == ["got 0, got 1, sent 2, sent 3, short 1", "got 2, got 3, issued 0"]
}

test "each hospital goes by its own reserves" {
  rules =
    `"stock": [{"hospitals": ["City", "Town"], "units": 1}], "reserve": [{"hospitals": ["HERE"]}]`
  patients = [city, town].map(site => Patient { site, kind: o_pos, units: 1 })
  days = [day([2, 0, 0]), day(patients: patients)]
  expect diary(rules.replace("HERE", "City"), city, days)[1] == "uncovered, short 1"
  expect diary(rules.replace("HERE", "City"), town, days)[1] == "got 0, issued 0"
  expect diary(rules.replace("HERE", "Town"), city, days)[1] == "issued 1"
  expect diary(rules.replace("HERE", "Town"), town, days)[1] == "got 0, short 1"
}

test "a hospital isn't uncovered for a type that it never needs" {
  only_o_pos = sample_text(`"stock": [{"hospitals": ["City"], "types": ["O+"], "units": 1}]`)
  days = [day([0, 1, 0])]
  expect diary_of(Scenario.read(only_o_pos), city, days) == ["sent 0, got 0, uncovered"]

  no_share = only_o_pos.replace(`"patient_share": 1`, `"patient_share": 0`)
  expect diary_of(Scenario.read(no_share), city, days) == ["sent 0, got 0"]

  no_patients = only_o_pos.replace(`"patients_per_day": 0.1`, `"patients_per_day": 0`)
  expect diary_of(Scenario.read(no_patients), north, days) == [""]
}

test "an aging unit is relieved, returned, and issued at the busy hospital" {
  rules =
    `"stock": [{"hospitals": ["North"], "units": 1}], "returns": [{"to": "City", "days_left": 6}]`
  patients: List<Patient> = [Patient { site: city, kind: o_neg, units: 1 }]
  days = [day([1, 0, 0]), day([1, 0, 0]), day(), day(), day(), day(), day(patients: patients)]
  expect diary(rules, north, days)[..5]
    == ["sent 0, uncovered", "uncovered", "got 0, sent 1", "", "got 1"]
  expect diary(rules, city, days)[4..] == ["sent 0, uncovered", "uncovered", "got 0, issued 0"]
}

test "a return leaves the level of today's season" {
  // Town's level is 1 on day 0 and from day 5, and 2 between. Any unit is old enough to return.
  rules = `
    "stock": [
      {"hospitals": ["Town"], "units": 1},
      {"hospitals": ["Town"], "units": 2, "season": {"from": "01-02", "to": "01-05"}}
    ],
    "returns": [{"to": "North", "days_left": 10}]
    `
  days = [day([2, 0, 0])] + List.filled(5, day())
  expect diary(rules, town, days) == ["sent 1", "got 1, sent 0", "got 0", "", "", ""]
  expect diary(rules, north, days).map(entry => entry.count("sent")) == [0, 0, 0, 0, 0, 1]
}

test "shipments keep to their weekdays, and one that's missed goes when the road reopens" {
  rules =
    `"stock": [{"hospitals": ["Town"], "units": 9}], "schedule": [{"weekdays": ["fri", "tue"]}]`
  one = day([1, 0, 0])  // Day 0 is a Thursday.
  expect diary(rules, town, [one, day(), one, day(), day(), day()])
    == ["", "sent 0", "got 0", "", "", "sent 1"]
  expect diary(rules, town, [one, day(closed: [town]), day(closed: [town]), day(), one])
    == ["", "", "", "sent 0", "got 0"]
}

type Level = Int where 1 <= it <= 5

test "with plenty of blood, only patients take a shelf below its level between trucks" (
  level: Level,
) {
  site = sim.one_of([city, town, north])
  weekdays = List.filled_by(1 + Sim.below(4), _ => Sim.below(7))
  send = sim.one_of(["", ", 'send': 'oldest'", ", 'send': 'freshest'"])
  names = weekdays.map(weekday => "'{weekday_names[weekday]}'").join(", ")
  rules = "'stock': [\{'units': {level}{send}}], 'schedule': [\{'weekdays': [{names}]}]"
  scenario = sample(rules.replace("'", "\""))
  shipping_days = scenario.network.sites[site].shipping_days

  var simulation = Simulation(scenario.network, scenario.policies[0], 0), needs = List<Int>()
  for today in 0..40 {
    needs.push(Sim.below(2))
    patient = Patient { site, kind: o_neg, units: needs[today] }
    _ = simulation.play_day(day([3 * level, 0, 0], [patient]))

    // The last truck to arrive left on this day, so it couldn't allow for any later patient.
    left_on = List
        .filled_by(today + 1, past => past)
        .last_where(past => weekdays.has(past % 7) and past + shipping_days <= today)
      else continue
    expect simulation.bank.stocks[site].shelves[o_neg].size + needs[left_on..].sum() >= level
  }
}

test "a run plays each day from the start of the warm-up" {
  scenario = sample()
  var days = List<Day>()
  run(scenario, scenario.policies[0], 1, (bank, _) => days.push(bank.today))
  expect days == List.filled_by(70, index => index - 10)
}
