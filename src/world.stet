// Draws each day's donations, patients and road closures from a seed. It knows nothing of policies
// or of stock, so every policy faces the same days.
import json { Json }
import random
import ./bank { Site }
import ./input { Invalid, Name, PositiveCount }
import ./network { Network }
import ./season { Season, all_year }
import ./stock { Day, Kind }

// `trace` takes any of these, so a run that's reported with one can be replayed.
pub type Seed = u32

type Chance = F64 where 0.0 <= it <= 1.0, "must be 0 to 1"

pub data ClosureEntry is Json {
  hospitals: List<Name>,
  season: Season = all_year,
  chance_per_day: Chance = 1.0,
  days: PositiveCount = 1,
}

// It may begin on any day of its season when it isn't already under way, and closes the roads of
// all its sites at once. Closures can overlap, and each runs its own course.
pub data Closure { sites: List<Site>, season: Season, chance_per_day: F64, days: Size }

pub fn Closure.new(place: Str, entry: ClosureEntry, network: Network) -> Closure {
  season_days = entry.season.length()
  if entry.chance_per_day == 1.0 and 1 < entry.days < season_days {
    fail Invalid {
      place,
      reason: "with a chance of 1, it would close the road again after {entry.days} days, "
        + "in a season of {season_days}; leave out \"days\" to close the road for the season",
    }
  }

  Closure {
    sites: entry.hospitals.map(name => network.hospital_named(place, name)),
    season: entry.season,
    chance_per_day: entry.chance_per_day,
    days: entry.days,
  }
}

pub data Patient { site: Site, kind: Kind, units: Size }

// What chance brings on one day.
pub data Conditions {
  collected: List<Size>,    // The number of new units of each kind.
  patients: List<Patient>,  // In the order that they come.
  is_closed: List<Bool>,    // Whether each site's road is closed.
}

// Each source of chance has its own stream, so that adding a closure doesn't change the patients.
pub type World {
  network: read Network,
  closures: [Closure],
  reopening_days: List<Day>,  // For each closure.
  donors: random.Rng,
  patients: random.Rng,
  weather: random.Rng,
}

pub fn World.new(network: Network, closures: [Closure], seed: Seed) -> World {
  World {
    network,
    closures,
    reopening_days: List.filled(closures.size, Int.min_value()),
    donors: random.stream(seed, 0),
    patients: random.stream(seed, 1),
    weather: random.stream(seed, 2),
  }
}

// Call this once for each day, in order.
pub fn World.draw(edit self, today: Day) -> Conditions {
  Conditions {
    collected: @network.kinds.map(kind => poisson(edit @donors, kind.collected_per_day)),
    patients: @draw_patients(),
    is_closed: @draw_closures(today),
  }
}

fn World.draw_patients(edit self) -> List<Patient> {
  var patients = List<Patient>()
  for site, facility in @network.sites {
    for demand in facility.demand {
      count = poisson(edit @patients, demand.patients_per_day)
      patients.grow_by(count, Patient { site, kind: demand.kind, units: demand.units_per_patient })
    }
  }

  // Otherwise the types that are listed first would always get the first pick of substitutes.
  @patients.shuffle(edit patients)
  patients
}

fn World.draw_closures(edit self, today: Day) -> List<Bool> {
  var is_closed = List.filled(@network.sites.size, false)
  for index, closure in @closures {
    is_stormy = @weather.float() < closure.chance_per_day
    if is_stormy and closure.season.has(today) and today >= @reopening_days[index] {
      @reopening_days[index] = today + closure.days
    }

    if today < @reopening_days[index] {
      for site in closure.sites { is_closed[site] = true }
    }
  }

  is_closed
}

// Counts one day's independent events, by adding up the waits between them.
fn poisson(edit rng: random.Rng, mean: F64) -> Size {
  var count: Size = 0, elapsed = 0.0
  loop {
    elapsed -= (1.0 - rng.float()).ln()
    if elapsed >= mean { return count }
    count += 1
  }
}
