// Generates scenarios for tests, in which each shelf has its own demand and rules. A Plan is what
// the planner means, and the program only sees the file that's written from it.
import sim
import ./samples { weekday_names }
import ./stock { Unit }

// The first three kinds are one product, and the other two are a second with the same type names.
pub const kind_count = 5
const products = [0, 0, 0, 1, 1]
const type_names: List<Text> = ["A", "B", "C", "A", "B"]

// Day 0 is Thursday, January 1, and the run ends in that month.
const day_count = 30

pub data BloodType { shelf_life_days: Int, collected_per_day: Int, accepts: List<Int> }

// The season is a first and a last day, and runs over the new year if the last is earlier.
pub data Level { season: (Int, Int)?, units: Int, min_days_left: Int?, sends_freshest: Bool? }

pub data Reserve { last_units: Int?, until_days_left: Int? }

pub data Return { to: Int, days_left: Int, shipping_days: Int? }

pub data Source { from: Int, shipping_days: Int, by_air: Bool, keep: Int }

pub data Shelf {
  patients_per_day: F64 = 0.0,
  units_per_patient: Int = 1,
  levels: List<Level> = [],
  reserves: List<Reserve> = [],
  returns: Return? = none,
  floor: Int = 0,
  sources: List<Source> = [],  // Empty if the shelf has no urgent rule.
}

pub data Site {
  shipping_days: Int = 0,
  weekdays: List<Int> = [],  // Empty if the site has no schedule.
  closure_chance: F64 = 0.0,
  closure_days: Int = 1,
  shelves: List<Shelf>,
}

// Site 0 is the center.
pub data Plan { kinds: List<BloodType>, sites: List<Site> }

pub fn Plan.level(self, site: Int, kind: Int, day: Int) -> Level {
  var current = Level { season: none, units: 0, min_days_left: none, sends_freshest: none }
  for level in @sites[site].shelves[kind].levels {
    (first, last) = level.season else (0, 364)
    if (day - first).floor_mod(365) <= (last - first).floor_mod(365) { current = level }
  }

  current
}

pub fn Plan.is_scheduled(self, site: Int, day: Int) -> Bool {
  @sites[site].weekdays.is_empty() or @sites[site].weekdays.has(day % 7)
}

pub fn Plan.trip_days(self, from: Int, to: Int, kind: Int) -> Int {
  @sites[from].shelves[kind].returns?.shipping_days
    else (@sites[from].shipping_days + @sites[to].shipping_days)
}

// The units on a shelf that this hospital lets go to a patient of another type, oldest first.
pub fn Plan.not_held(self, site: Int, kind: Int, shelf: [Unit], today: Int) -> List<Unit> {
  units = shelf.sorted_by(unit => unit.expires)
  rule = @sites[site].shelves[kind].reserves.last() else return units
  var held = copy units.last_items(rule.last_units else units.size)
  if rule.until_days_left is some(limit) { held.retain(unit => unit.expires - today > limit) }
  units.filter(unit => not held.has(unit))
}

pub fn Plan.draw() -> Plan {
  shelf_lives = [4 + Sim.below(9), Sim.below(5)]
  kinds = List.filled_by(kind_count, kind => BloodType {
    shelf_life_days: shelf_lives[products[kind]],
    collected_per_day: Sim.below(5),
    // A planner may list a type twice, or as its own substitute.
    accepts: List
      .filled_by(Sim.below(8), _ => Sim.below(kind_count))
      .filter(other => products[other] == products[kind]),
  })

  hospital_count = 1 + Sim.below(4)
  max_sources = Sim.below(4)
  var sites: List<Site> = [Site { shelves: List.filled(kind_count, Shelf {}) }]
  for site in 1..=hospital_count {
    sites.push(Site {
      shipping_days: Sim.below(5),
      weekdays: List.filled_by(Sim.below(2) * Sim.below(4), _ => Sim.below(7)),
      closure_chance: [0.0, 0.1, 0.3][Sim.below(3)],
      closure_days: 1 + Sim.below(4),
      shelves: List.filled_by(kind_count, _ => draw_shelf(hospital_count, max_sources)),
    })
  }

  var plan = Plan { kinds, sites }
  for site in 1..=hospital_count {
    for kind in 0..kind_count {
      if plan.is_on_circle(site, kind) { plan.sites[site].shelves[kind].returns = none }
    }
  }

  plan
}

// A scenario whose returns go in a circle is refused, as return_rules.tests checks.
fn Plan.is_on_circle(self, site: Int, kind: Int) -> Bool {
  var here = site
  for _ in @sites {
    here = @sites[here].shelves[kind].returns?.to else return false
    if here == site { return true }
  }

  false
}

fn draw_shelf(hospital_count: Int, max_sources: Int) -> Shelf {
  to = 1 + Sim.below(hospital_count)
  returns = Return { to, days_left: Sim.below(9), shipping_days: maybe(Sim.below(3)) }
  sources = List.filled_by(Sim.below(max_sources + 1), _ => Source {
    from: Sim.below(hospital_count + 1),
    shipping_days: Sim.below(4),
    by_air: Sim.below(2) == 1,
    keep: Sim.below(2) * Sim.below(4),
  })

  Shelf {
    patients_per_day: [0.0, 0.0, 0.1, 0.5, 2.0][Sim.below(5)],
    units_per_patient: 1 + Sim.below(3),
    levels: List.filled_by(Sim.below(4), _ => Level {
      season: maybe((Sim.below(day_count), Sim.below(day_count))),
      units: Sim.below(7),
      min_days_left: maybe(Sim.below(7)),
      sends_freshest: maybe(Sim.below(2) == 1),
    }),
    reserves: List.filled_by(Sim.below(3), _ => Reserve {
      last_units: maybe(Sim.below(4)),
      until_days_left: maybe(Sim.below(7)),
    }),
    returns,
    floor: if sources.is_empty() { 0 } else { Sim.below(5) },
    sources,
  }
}

fn maybe<T>(take value: T) -> T? {
  if Sim.below(2) == 1 { value } else { none }
}

// Writes the scenario file. Products and hospitals are named by their numbers.
pub fn Plan.file(self) -> Text {
  hospitals = List.filled_by(@sites.size - 1, index => index + 1)
  scheduled = hospitals.filter(site => not @sites[site].weekdays.is_empty())
  """
    \{
      'start': '1970-01-01', 'days': {day_count}, 'warm_up_days': 0,
      'products': {list([0, 1].map(product => @product_entry(product)))},
      'hospitals': {list(hospitals.map(site => @sites[site].entry(site)))},
      'closures': {list(hospitals.map(site => @sites[site].closure_entry(site)))},
      'policies': [\{
        'name': 'drawn',
        'stock': {@rules(shelf => shelf.levels.map(level => level.members()))},
        'reserve': {@rules(shelf => shelf.reserves.map(reserve => reserve.members()))},
        'returns': {@rules(shelf => shelf.return_rules())},
        'urgent': {@rules(shelf => shelf.urgent_rules())},
        'schedule': {list(scheduled.map(site => @sites[site].schedule_rule(site)))}
      }]
    }
    """.replace("'", "\"")
}

fn list(items: [Text]) -> Text { "[{items.join(", ")}]" }

fn Plan.product_entry(self, product: Int) -> Text {
  kinds = List.filled_by(kind_count, kind => kind).filter(kind => products[kind] == product)
  types = kinds.map(kind => {
    accepts = list(@kinds[kind].accepts.map(other => "'{type_names[other]}'"))
    rate = @kinds[kind].collected_per_day
    "\{'name': '{type_names[kind]}', 'collected_per_day': {rate}, 'accepts': {accepts}}"
  })

  shelf_life = @kinds[kinds[0]].shelf_life_days
  "\{'name': '{product}', 'shelf_life_days': {shelf_life}, 'types': {list(types)}}"
}

fn Site.entry(self, site: Int) -> Text {
  demand = List.filled_by(kind_count, kind => {
    Shelf { patients_per_day, units_per_patient, .. } = @shelves[kind]
    "\{'product': '{products[kind]}', 'type': '{type_names[kind]}', "
      + "'patients_per_day': {patients_per_day}, 'units_per_patient': {units_per_patient}}"
  })

  "\{'name': '{site}', 'shipping_days': {@shipping_days}, 'demand': {list(demand)}}"
}

fn Site.closure_entry(self, site: Int) -> Text {
  "\{'hospitals': ['{site}'], 'chance_per_day': {@closure_chance}, 'days': {@closure_days}}"
}

fn Site.schedule_rule(self, site: Int) -> Text {
  "\{'hospitals': ['{site}'], 'weekdays': {list(@weekdays.map(day => "'{weekday_names[day]}'"))}}"
}

// Lists the rules of one sort. `members` gives each of a shelf's rules, apart from its scope.
fn Plan.rules(self, members: fn(Shelf) -> List<Text>) -> Text {
  var rules = List<Text>()
  for site, hospital in @sites {
    for kind, shelf in hospital.shelves {
      scope =
        "'hospitals': ['{site}'], 'product': '{products[kind]}', 'types': ['{type_names[kind]}']"
      for rest in members(shelf) { rules.push("\{{scope}{rest}}") }
    }
  }

  list(rules)
}

fn Level.members(self) -> Text {
  var members = ", 'units': {@units}"
  if @min_days_left is some(days) { members += ", 'min_days_left': {days}" }
  if @sends_freshest is some(is_freshest) {
    members += if is_freshest { ", 'send': 'freshest'" } else { ", 'send': 'oldest'" }
  }

  if @season is some((first, last)) {
    members += ", 'season': \{'from': '{month_day(first)}', 'to': '{month_day(last)}'}"
  }

  members
}

fn month_day(day: Int) -> Text { "01-{(day + 1).zero_pad(2)}" }

fn Reserve.members(self) -> Text {
  (@last_units.map(units => ", 'last_units': {units}") else "")
    + (@until_days_left.map(days => ", 'until_days_left': {days}") else "")
}

fn Shelf.return_rules(self) -> List<Text> {
  rule = @returns else return []
  trip = rule.shipping_days.map(days => ", 'shipping_days': {days}") else ""
  [", 'to': '{rule.to}', 'days_left': {rule.days_left}{trip}"]
}

fn Shelf.urgent_rules(self) -> List<Text> {
  if @sources.is_empty() { return [] }
  [", 'floor': {@floor}, 'sources': {list(@sources.map(source => source.entry()))}"]
}

fn Source.entry(self) -> Text {
  from = if @from == 0 { "center" } else { "{@from}" }
  "\{'from': '{from}', 'shipping_days': {@shipping_days}, 'by_air': {@by_air}, 'keep': {@keep}}"
}
