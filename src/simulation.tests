import ./samples { city, north, o_neg, o_pos, sample, town }

fn day(
  collected: List<Size> = [0, 0, 0],
  patients: List<Patient> = [],
  closed: [Site] = [],
) -> Conditions {
  Conditions { collected, patients, is_closed: List.filled_by(4, site => closed.has(site)) }
}

// Plays these days from day 0, and returns what happened at one site on each.
fn diary(rules: Str, site: Site, days: [Conditions]) -> List<Text> {
  scenario = sample(rules)
  var simulation = Simulation(scenario.network, scenario.policies[0], 0)
  days.map(
    conditions => simulation.play_day(conditions).filter_map(event => event.note(site)).join(", ")
  )
}

fn Event.note(self, here: Site) -> Text? {
  match self {
    :shipped(journey) if journey.to == here => "sent {journey.unit.id}"
    :arrived(journey) if journey.to == here => "got {journey.unit.id}"
    :issued(site, _, unit) if site == here => "issued {unit.id}"
    :discarded(discard) if discard.site == here => "discarded {discard.unit.id}"
    :short(patient) if patient.site == here => "short {patient.units}"
    :uncovered(site) if site == here => "uncovered"
    else => none
  }
}

const north_keeps_two = `"stock": [{"hospitals": ["North"], "units": 2}]`

test "a patient gets what there is, and is short of the rest" {
  patient = Patient { site: north, kind: o_neg, units: 3 }
  expect diary(north_keeps_two, north, [day([3, 0, 0]), day(), day(patients: [patient]), day()])
    == [
      "sent 0, sent 1, uncovered",
      "uncovered",
      "got 0, got 1, issued 0, issued 1, short 1",
      "sent 2, uncovered",
    ]
}

test "a closed road stops departures and holds up arrivals" {
  days = [day([1, 0, 0], closed: [north]), day(), day(), day(closed: [north]), day()]
  expect diary(north_keeps_two, north, days)
    == ["uncovered", "sent 0, uncovered", "uncovered", "uncovered", "got 0"]
}

test "a unit with a shelf life of 10 days is discarded 11 days after it's collected" {
  entries = diary(north_keeps_two, north, [day([1, 0, 0])] + List.filled(11, day()))
  expect entries[10] == "" and entries[11] == "discarded 0, uncovered"
}

test "a substitute doesn't take a unit that a later patient matches exactly" {
  patients: List<Patient> = [
    Patient { site: city, kind: o_pos, units: 3 },
    Patient { site: city, kind: o_neg, units: 1 },
  ]
  expect diary(`"stock": [{"hospitals": ["City"], "units": 2}]`, city, [day([2, 0, 0], patients)])
    == ["sent 0, sent 1, got 0, got 1, issued 0, issued 1, short 2"]
}

test "a reserved unit becomes a substitute when it's near its expiry" {
  rules = `"stock": [{"hospitals": ["City"], "units": 1}], "reserve": [{"until_days_left": 9}]`
  patients: List<Patient> = [Patient { site: city, kind: o_pos, units: 1 }]
  expect diary(rules, city, [day([1, 0, 0], patients), day([0, 0, 0], patients)])
    == ["sent 0, got 0, uncovered, short 1", "issued 0"]
}

test "an aging unit is relieved, returned, and issued at the busy hospital" {
  rules =
    `"stock": [{"hospitals": ["North"], "units": 1}], "returns": [{"to": "City", "days_left": 6}]`
  patients: List<Patient> = [Patient { site: city, kind: o_neg, units: 1 }]
  days = [day([1, 0, 0]), day([1, 0, 0]), day(), day(), day(), day(), day(patients: patients)]
  expect diary(rules, north, days)[..5]
    == ["sent 0, uncovered", "uncovered", "got 0, sent 1", "", "got 1"]
  expect diary(rules, city, days)[4..] == ["sent 0, uncovered", "uncovered", "got 0, issued 0"]
}

test "shipments keep to their weekdays, and one that's missed goes when the road reopens" {
  rules =
    `"stock": [{"hospitals": ["Town"], "units": 9}], "schedule": [{"weekdays": ["fri", "tue"]}]`
  one = day([1, 0, 0])  // Day 0 is a Thursday.
  expect diary(rules, town, [one, day(), one, day(), day(), day()])
    == ["", "sent 0", "got 0", "", "", "sent 1"]
  expect diary(rules, town, [one, day(closed: [town]), day(closed: [town]), day(), one])
    == ["", "", "", "sent 0", "got 0"]
}

test "a run plays each day from the start of the warm-up" {
  scenario = sample()
  var days = List<Day>()
  run(scenario, scenario.policies[0], 1, (bank, _) => days.push(bank.today))
  expect days == List.filled_by(70, index => index - 10)
}
