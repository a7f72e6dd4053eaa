import ./bank { Discard, Journey }
import ./samples { city, north, o_neg, o_pos, sample, sample_text_with }
import ./stock { Unit }
import ./world { Patient }

const scarce = Unit { id: 0, kind: o_neg, expires: 9 }
const common = Unit { id: 1, kind: o_pos, expires: 9 }

fn outcome_of(days: [List<Event>]) -> Outcome {
  network = sample().network
  var outcome = Outcome(network, 1)
  for events in days { outcome.add_day(network, events) }
  outcome
}

fn Counts.summary(self) -> Text {
  Measure.all
    .filter(measure => @get(measure) > 0)
    .map(measure => "{measure.name} {@get(measure)}")
    .join(", ")
}

fn shipped(from: Site, to: Site, mode: Mode = :ordinary) -> Event {
  :shipped(Journey { unit: common, from, to, due: 1, mode })
}

test "events are counted by site and by kind" {
  outcome = outcome_of([
    [
      :collected(common),
      :issued(city, o_pos, common),
      :issued(city, o_pos, scarce),
      :issued(city, o_neg, scarce),
      :short(Patient { site: north, kind: o_pos, units: 3 }),
      :uncovered(north),
      :discarded(Discard { unit: scarce, site: north, was_traveling: true }),
      :discarded(Discard { unit: common, site: center, was_traveling: false }),
    ],
  ])

  expect outcome.by_site.map(counts => counts.summary()) == [
    "collected 1, expired 1",
    "needed 3, issued 3, substitutes 1, scarce_issued 2, scarce_substitutes 1",
    "",
    "needed 3, short 3, patients_short 1, uncovered_days 1, expired 1, scarce_expired 1",
  ]

  expect outcome.by_kind.map(counts => counts.summary()) == [
    "needed 1, issued 2, substitutes 1, expired 1, scarce_issued 2, scarce_substitutes 1, scarce_expired 1",
    "collected 1, needed 5, short 3, patients_short 1, issued 1, expired 1",
    "",
  ]
}

test "a shipment is one route on one day" {
  outcome = outcome_of([
    [shipped(center, city), shipped(center, north), shipped(center, city)],
    [shipped(center, city), shipped(north, city), shipped(north, city)],
  ])
  expect outcome.by_site.map(counts => counts.get(:shipments)) == [0, 3, 0, 1]
  expect outcome.by_site.map(counts => counts.get(:returned)) == [0, 0, 0, 2]
}

test "ordinary, rushed and flown units are separate shipments, and a loan isn't a return" {
  modes: List<Mode> = [:ordinary, :rushed, :flown, :rushed, :flown]
  outcome =
    outcome_of([modes.map(mode => shipped(city, north, mode)), [shipped(center, north, :flown)]])
  expect outcome.by_site.map(counts => counts.summary()) == [
    "urgent_out 1",
    "returned 1, urgent_out 4",
    "",
    "shipments 4, urgent_by_road 1, flights 2, urgent_units 5",
  ]
}

test "the counts balance, and every policy meets the same donors and patients" (
  seed: Seed,
  units: u8,
) {
  rules = "\"stock\": [\{\"units\": {units}}]"
  scenario = Scenario.read(sample_text_with([("trial", rules), ("none", `"stock": []`)]))
  stocked = simulate_outcome(scenario, scenario.policies[0], seed)
  expect stocked.opening.stocked + stocked.opening.traveling + stocked.total(:collected)
    == stocked.total(:issued)
      + stocked.total(:expired)
      + stocked.closing.stocked
      + stocked.closing.traveling

  bare = simulate_outcome(scenario, scenario.policies[1], seed)
  expect bare.total(:collected) == stocked.total(:collected)
  expect bare.total(:short) == stocked.total(:issued) + stocked.total(:short)
}
