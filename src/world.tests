import sim
import time
import ./issuing { Compatibility }
import ./network { BloodType, Demand, Facility }
import ./season { MonthDay }

fn three_hospitals() -> Network {
  demand: List<Demand> = [Demand { kind: 0, patients_per_day: 1.5, units_per_patient: 2 }]
  Network {
    kinds: [BloodType { product: "red", name: "O-", shelf_life_days: 42, collected_per_day: 4.0 }],
    table: Compatibility { substitutes: [[]] },
    sites: [Facility { name: "center", shipping_days: 0, demand: [] }]
      + ["a", "b", "c"].map(name => Facility { name, shipping_days: 1, demand }),
  }
}

// Day 0 is January 1.
fn days(count: Size, seed: Seed, closures: [Closure] = []) -> List<Conditions> {
  network = three_hospitals()
  var world = World(network, closures, seed)
  List.filled_by(count, day => world.draw(day))
}

fn in_january(from: Int, to: Int) -> Season {
  Season { from: MonthDay { month: 1, day: from }, to: MonthDay { month: 1, day: to } }
}

// Draws a site's road, with a # for each day that it's closed.
fn road(drawn: [Conditions], site: Site) -> Text {
  drawn.map(day => if day.is_closed[site] { "#" } else { "." }).join("")
}

test "counts have the mean and the variance that were asked for" {
  mean = each(0.0, 0.05, 3.0, 40.0)
  var rng = random.new(1)
  counts = List.filled_by(20_000, _ => F64(poisson(edit rng, mean)))
  expect (counts.sum() / 20_000.0 - mean).abs() <= mean * 0.1
  expect (counts.sum(count => (count - mean).powi(2)) / 20_000.0 - mean).abs() <= mean * 0.1
}

test "a seed repeats its days, and another seed doesn't" {
  expect days(20, 7) == days(20, 7)
  expect days(20, 7) != days(20, 8)
}

test "a certain closure shuts its hospitals for the season" {
  drawn =
    days(8, 1, [Closure { sites: [1, 3], season: in_january(3, 5), chance_per_day: 1.0, days: 1 }])
  expect [0, 1, 2, 3].map(site => road(drawn, site))
    == ["........", "..###...", "........", "..###..."]
}

test "a closure that begins in its season lasts its full length" {
  drawn =
    days(8, 1, [Closure { sites: [1], season: in_january(2, 3), chance_per_day: 1.0, days: 4 }])
  expect road(drawn, 1) == ".####..."
}

type DayOfYear = Int where 0 <= it < 366

fn month_day(day: Day) -> MonthDay {
  date = time.Date.from_day_number(day)
  MonthDay { month: date.month, day: date.day }
}

test "a certain closure is accepted just if it shuts the road for as long as was written" (
  start: DayOfYear,
  days_after_start: DayOfYear,
) {
  // Whichever of these days the season begins on, the year from then has 02-29.
  first = (time.Date.read("2027-03-01") else panic("that's a date")).day_number() + start
  length = days_after_start + 1
  days = sim.one_of([1, 2, max(length - 1, 1), length, length + 1, 1 + Sim.below(400)])
  season = Season { from: month_day(first), to: month_day(first + days_after_start) }

  network = three_hospitals()
  closures = [Closure { sites: [1], season, chance_per_day: 1.0, days }]
  var world = World(network, closures, 1)
  closed_days = List.filled_by(366, day => world.draw(first + day)).count(day => day.is_closed[1])

  entry = ClosureEntry { hospitals: ["a"], season, days }
  if closed_days == if days == 1 { length } else { min(days, 366) } {
    expect Closure("here", entry, network) == closures[0]
  } else {
    expect Closure("here", entry, network) fails Invalid { place: "here", .. }
  }
}

test "closures that overlap each run their own course" {
  drawn = days(8, 1, [
    Closure { sites: [1, 2], season: in_january(2, 2), chance_per_day: 1.0, days: 3 },
    Closure { sites: [2, 3, 3], season: in_january(4, 6), chance_per_day: 1.0, days: 1 },
  ])
  expect [1, 2, 3].map(site => road(drawn, site)) == [".###....", ".#####..", "...###.."]
}

test "storms come as often as was asked, and don't change the donors or the patients" {
  stormy = days(4000, 1, [Closure { sites: [1], season: all_year, chance_per_day: 0.1, days: 3 }])
  expect 900 <= road(stormy, 1).count("#") <= 1100  // On average, 9 open days and then 3 closed.
  expect stormy.map(day => (day.collected, day.patients))
    == days(4000, 1).map(day => (day.collected, day.patients))
}
