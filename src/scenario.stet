// Reads a scenario file, and checks all of it before anything is simulated.
import json { Json }
import time
import ./input { Count, Invalid, PositiveCount, check_distinct }
import ./network { HospitalEntry, Network, ProductEntry }
import ./policy { Policy }
import ./policy_file { PolicyEntry }
import ./policy_resolver
import ./stock { Day }
import ./world { Closure, ClosureEntry }

data ScenarioFile is Json {
  start: time.Date,
  days: PositiveCount,
  warm_up_days: Count? = none,
  products: List<ProductEntry>,
  hospitals: List<HospitalEntry>,
  closures: List<ClosureEntry> = [],
  policies: List<PolicyEntry>,
}

pub data Scenario {
  warm_up_day: Day,  // The simulation begins on this day, with empty shelves.
  first_day: Day,    // Results are counted from this day.
  last_day: Day,
  network: Network,
  closures: List<Closure>,
  policies: List<Policy>,
}

pub fn Scenario.read(source: [u8]) -> Scenario {
  file = json.decode_strict<ScenarioFile>(source, accepts_non_finite: false)
  check_some("products", file.products.size)
  check_some("hospitals", file.hospitals.size)
  check_some("policies", file.policies.size)
  check_distinct("policies", file.policies.map(policy => policy.name))

  longest_shelf_life =
    file.products.map(product => product.shelf_life_days).max() else panic("there's a product")

  // A small surplus takes many shelf lives to build up, and little expires until it has.
  warm_up_days = file.warm_up_days else max(365, longest_shelf_life)
  warm_up_day = offset_day(file.start, -warm_up_days)
  last_day = offset_day(file.start, file.days - 1)
  _ = offset_day(file.start, file.days - 1 + longest_shelf_life)  // The last expiry needs a date.

  network = Network(file.products, file.hospitals)
  var closures = List<Closure>()
  for index, entry in file.closures { closures.push(Closure("closures[{index}]", entry, network)) }
  policies = file.policies.map(entry => policy_resolver.resolve(entry, network))

  Scenario {
    warm_up_day,
    first_day: file.start.day_number(),
    last_day,
    network,
    closures,
    policies,
  }
}

pub fn Scenario.has_urgent_rules(self) -> Bool { @policies.any(policy => policy.has_urgent_rules) }

fn check_some(place: Str, count: Size) {
  if count == 0 { fail Invalid { place, reason: "at least one is needed" } }
}

fn offset_day(start: time.Date, days: Int) -> Day {
  date = start.plus_days(days) else fail Invalid {
    place: "start",
    reason: "all dates, including expiries, must be in the years 0 to 9999",
  }

  date.day_number()
}
