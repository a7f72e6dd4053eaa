// A policy's rules, worked out for each hospital and kind. Where rules overlap, the last one wins.
import format
import graph
import json { Json }
import ./bank { Site, center }
import ./input { Count, Invalid, Name, rounding_error }
import ./issuing { Reserve, no_reserve }
import ./network { Network }
import ./season { Season, all_year }
import ./stock { Day, Kind }
import ./weekday { Weekday, Weekdays, days_to_next, weekday_of }

pub data PolicyEntry is Json {
  name: Name,
  stock: List<StockRule>,
  reserve: List<ReserveRule> = [],
  returns: List<ReturnRule> = [],
  schedule: List<ScheduleRule> = [],
  urgent: List<UrgentRule> = [],
}

type Names = List<Name> where it.size > 0, "can't be empty; leave it out to mean all"

// What a rule applies to. A field that's left out means all of them.
pub data Scope is Json { hospitals: Names? = none, product: Name? = none, types: Names? = none }

pub data StockRule is Json {
  scope: format.Flat<Scope>,
  season: Season = all_year,
  units: Count = 0,
  days_of_demand: Count = 0,
  min_days_left: Count? = none,
  send: Send? = none,
}

pub type Send = oldest | freshest

// Keeps a shelf, or its last units, for patients of their own type, either always or until they're
// near their expiry.
pub data ReserveRule is Json {
  scope: format.Flat<Scope>,
  last_units: Count? = none,
  until_days_left: Count? = none,
}

pub data ReturnRule is Json {
  scope: format.Flat<Scope>,
  to: Name,
  days_left: Count,
  shipping_days: Count? = none,
}

pub data ScheduleRule is Json { hospitals: Names? = none, weekdays: Weekdays }

pub data UrgentRule is Json {
  scope: format.Flat<Scope>,
  floor: Count,
  sources: List<SourceEntry> = [],
}

pub data SourceEntry is Json {
  from: Name,
  shipping_days: Count,
  by_air: Bool = false,
  keep: Count = 0,
}

// What one stock rule says of one shelf. A field is none if the rule leaves it to its default.
pub data StockSetting {
  season: Season = all_year,
  level: Count,
  min_days_left: Size? = none,
  send: Send? = none,
}

// How the center stocks a shelf on one day. A unit only counts toward the level if it will have
// `min_days_left` when that day's shipment is due.
pub data Target { level: Count, min_days_left: Size, send: Send }

// Where a hospital sends its spare units once they have `days_left` or fewer.
pub data ReturnRoute { to: Site, days_left: Size, shipping_days: Size }

// Where a hospital can get urgent units, as long as `keep` of them are left there.
pub data Source { from: Site, shipping_days: Size, by_air: Bool, keep: Size }

pub data ShelfPlan {
  stock_settings: List<StockSetting> = [],
  return_route: ReturnRoute? = none,
  floor: Size = 0,             // Below this, the shelf asks for urgent units.
  sources: List<Source> = [],  // In order of preference.
}

pub data SitePlan {
  shelves: List<ShelfPlan>,  // For each kind.
  reserves: List<Reserve>,   // For each kind.
  weekdays: Weekdays,        // When shipments set out for the site, and returns leave it.
}

pub data Policy { name: Text, sites: List<SitePlan>, has_urgent_rules: Bool }

pub fn Policy.new(entry: PolicyEntry, network: Network) -> Policy {
  blank = SitePlan {
    shelves: List.filled(network.kinds.size, ShelfPlan {}),
    reserves: List.filled(network.kinds.size, no_reserve),
    weekdays: copy Weekday.all,
  }

  var policy = Policy {
    name: entry.name,
    sites: List.filled(network.sites.size, blank),
    has_urgent_rules: not entry.urgent.is_empty(),
  }

  place = "policy \"{entry.name}\""
  for index, rule in entry.stock {
    policy.add_stock_rule("{place}, stock[{index}]", rule, network)
  }

  for index, rule in entry.reserve {
    policy.add_reserve_rule("{place}, reserve[{index}]", rule, network)
  }

  for index, rule in entry.returns {
    policy.add_return_rule("{place}, returns[{index}]", rule, network)
  }

  for kind in 0..network.kinds.size { policy.check_no_circle("{place}, returns", kind, network) }

  for index, rule in entry.schedule {
    for site in hospitals_named("{place}, schedule[{index}]", rule.hospitals, network) {
      policy.sites[site].weekdays = rule.weekdays
    }
  }

  for index, rule in entry.urgent {
    policy.add_urgent_rule("{place}, urgent[{index}]", rule, network)
  }

  policy
}

pub fn SitePlan.is_scheduled_on(self, day: Day) -> Bool { @weekdays.has(weekday_of(day)) }

pub fn SitePlan.target_on(self, kind: Kind, day: Day) -> Target {
  shelf = @shelves[kind]
  StockSetting { level, min_days_left, send, .. } = shelf.setting_on(day)

  // By default, a unit has to last until the eve of the next shipment. That goes by the schedule
  // alone, since closures aren't foreseen.
  days_left = min_days_left else (days_to_next(@weekdays, weekday_of(day)) - 1)

  match shelf.return_route {
    none => Target { level, min_days_left: days_left, send: send else :oldest }

    // A unit that's old enough to return doesn't count, so that a fresher one is sent to relieve
    // it. The center's oldest units would come straight back.
    some(route) => Target {
      level,
      min_days_left: max(days_left, route.days_left + 1),
      send: send else :freshest,
    }
  }
}

pub fn ShelfPlan.level_on(self, day: Day) -> Count { @setting_on(day).level }

// The last rule that's in season wins. A shelf that has none isn't stocked.
fn ShelfPlan.setting_on(self, day: Day) -> StockSetting {
  @stock_settings.last_where(setting => setting.season.has(day)) else StockSetting { level: 0 }
}

fn Policy.add_stock_rule(edit self, place: Str, rule: StockRule, network: Network) {
  for (site, kind) in rule.scope.value.shelves(place, network) {
    demand = network.sites[site].units_per_day(kind) * F64(rule.days_of_demand)
    units = (demand * (1.0 - rounding_error)).ceil().to_int(0, 1_000_000)
      else fail Invalid { place, reason: "it asks for over a million units on one shelf" }

    @sites[site].shelves[kind].stock_settings.push(StockSetting {
      season: rule.season,
      level: max(units, rule.units),
      min_days_left: rule.min_days_left,
      send: rule.send,
    })
  }
}

fn Policy.add_reserve_rule(edit self, place: Str, rule: ReserveRule, network: Network) {
  for (site, kind) in rule.scope.value.shelves(place, network) {
    @sites[site].reserves[kind] = Reserve {
      last_units: rule.last_units,
      until_days_left: rule.until_days_left,
    }
  }
}

fn Policy.add_return_rule(edit self, place: Str, rule: ReturnRule, network: Network) {
  to = network.hospital_named(place, rule.to)
  if rule.scope.value.hospitals is some(names) and names.has(rule.to) {
    fail Invalid { place, reason: "\"{rule.to}\" can't return units to itself" }
  }

  for (site, kind) in rule.scope.value.shelves(place, network) {
    by_way_of_center = network.sites[site].shipping_days + network.sites[to].shipping_days
    route = ReturnRoute {
      to,
      days_left: rule.days_left,
      shipping_days: rule.shipping_days else by_way_of_center,
    }

    // The rule replaces earlier ones even at the hospital that it sends to, which keeps its units.
    @sites[site].shelves[kind].return_route = if site == to { none } else { route }
  }
}

// Returns must never bring a unit back to a hospital that it has left.
fn Policy.check_no_circle(self, place: Str, kind: Kind, network: Network) {
  routes = graph.Graph.of(@sites, (edges, site) => {
    if site.shelves[kind].return_route is some(route) { edges.add(route.to) }
  })

  _ = routes.reverse_toposort() catch circle {
    names = circle.nodes.map(site => "\"{network.sites[site].name}\"")
    stops = "from {names.join(" to ")} to {names[0]}"
    fail Invalid { place, reason: "they lead {network.kinds[kind].label()} in a circle, {stops}" }
  }
}

fn Policy.add_urgent_rule(edit self, place: Str, rule: UrgentRule, network: Network) {
  if rule.floor > 0 and rule.sources.is_empty() {
    fail Invalid { place, reason: "a floor above 0 needs sources" }
  }

  sources = rule.sources.map(entry => Source {
    from: network.site_named(place, entry.from),
    shipping_days: entry.shipping_days,
    by_air: entry.by_air,
    keep: entry.keep,
  })

  for (site, kind) in rule.scope.value.shelves(place, network) {
    edit shelf = @sites[site].shelves[kind]
    shelf.floor = rule.floor
    shelf.sources = sources
  }
}

fn Scope.shelves(self, place: Str, network: Network) -> List<(Site, Kind)> {
  kinds = @kinds(place, network)
  hospitals_named(place, @hospitals, network).flat_map(site => kinds.map(kind => (site, kind)))
}

fn Scope.kinds(self, place: Str, network: Network) -> List<Kind> {
  var kinds = List.filled_by(network.kinds.size, kind => Kind(kind))
  if @product is some(product) {
    kinds.retain(kind => network.kinds[kind].product == product)
    if kinds.is_empty() {
      fail Invalid { place, reason: "there's no product \"{product}\"" }
    }
  }

  if @types is some(names) {
    kinds.retain(kind => names.has(network.kinds[kind].name))
    for name in names {
      if not kinds.any(kind => network.kinds[kind].name == name) {
        fail Invalid { place, reason: "there's no type \"{name}\"" }
      }
    }
  }

  kinds
}

fn hospitals_named(place: Str, names: Names?, network: Network) -> List<Site> {
  match names {
    some(listed) => listed.map(name => network.hospital_named(place, name))
    none => List.filled_by(network.sites.size, site => Site(site)).filter(site => site != center)
  }
}
