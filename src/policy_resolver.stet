// Checks a policy's rules, and works them out for each hospital and kind. Where rules overlap, the
// last one wins.
import ./input { Invalid, rounding_error }
import ./issuing { Reserve, no_reserve }
import ./network { Network }
import ./policy { Policy, ReturnRoute, ShelfPlan, SitePlan, Source, StockSetting }
import ./policy_file { PolicyEntry, ReserveRule, ReturnRule, ScheduleRule, StockRule, UrgentRule }
import ./return_circles { check_no_circles }
import ./scope { hospitals_named }
import ./weekday { Weekday }

// Each site's plan, under the rules that have been added so far.
type Resolver { network: read Network, sites: List<SitePlan> }

pub fn resolve(entry: PolicyEntry, network: Network) -> Policy {
  var resolver = Resolver(network)
  place = "policy \"{entry.name}\""
  for at, rule in entry.stock { resolver.add_stock_rule("{place}, stock[{at}]", rule) }
  for at, rule in entry.reserve { resolver.add_reserve_rule("{place}, reserve[{at}]", rule) }
  for at, rule in entry.returns { resolver.add_return_rule("{place}, returns[{at}]", rule) }
  check_no_circles("{place}, returns", resolver.sites, network)
  for at, rule in entry.schedule { resolver.add_schedule_rule("{place}, schedule[{at}]", rule) }
  for at, rule in entry.urgent { resolver.add_urgent_rule("{place}, urgent[{at}]", rule) }

  Policy { name: entry.name, sites: resolver.sites, has_urgent_rules: not entry.urgent.is_empty() }
}

fn Resolver.new(network: Network) -> Resolver {
  blank = SitePlan {
    shelves: List.filled(network.kinds.size, ShelfPlan {}),
    reserves: List.filled(network.kinds.size, no_reserve),
    weekdays: copy Weekday.all,
  }

  Resolver { network, sites: List.filled(network.sites.size, blank) }
}

fn Resolver.add_stock_rule(edit self, place: Str, rule: StockRule) {
  for (site, kind) in rule.scope.value.shelves(place, @network) {
    demand = @network.sites[site].units_per_day(kind) * F64(rule.days_of_demand)
    units = (demand * (1.0 - rounding_error)).ceil().to_int(0, 1_000_000)
      else fail Invalid { place, reason: "it asks for over a million units on one shelf" }

    @sites[site].shelves[kind].stock_settings.push(StockSetting {
      season: rule.season,
      level: max(units, rule.units),
      min_days_left: rule.min_days_left,
      send: rule.send,
    })
  }
}

fn Resolver.add_reserve_rule(edit self, place: Str, rule: ReserveRule) {
  for (site, kind) in rule.scope.value.shelves(place, @network) {
    @sites[site].reserves[kind] = Reserve {
      last_units: rule.last_units,
      until_days_left: rule.until_days_left,
    }
  }
}

fn Resolver.add_return_rule(edit self, place: Str, rule: ReturnRule) {
  to = @network.hospital_named(place, rule.to)
  if rule.scope.value.hospitals is some(names) and names.has(rule.to) {
    fail Invalid { place, reason: "\"{rule.to}\" can't return units to itself" }
  }

  for (site, kind) in rule.scope.value.shelves(place, @network) {
    by_way_of_center = @network.sites[site].shipping_days + @network.sites[to].shipping_days
    route = ReturnRoute {
      to,
      days_left: rule.days_left,
      shipping_days: rule.shipping_days else by_way_of_center,
    }

    // The rule replaces earlier ones even at the hospital that it sends to, which keeps its units.
    @sites[site].shelves[kind].return_route = if site == to { none } else { route }
  }
}

fn Resolver.add_schedule_rule(edit self, place: Str, rule: ScheduleRule) {
  for site in hospitals_named(place, rule.hospitals, @network) {
    @sites[site].weekdays = rule.weekdays
  }
}

fn Resolver.add_urgent_rule(edit self, place: Str, rule: UrgentRule) {
  if rule.floor > 0 and rule.sources.is_empty() {
    fail Invalid { place, reason: "a floor above 0 needs sources" }
  }

  sources = rule.sources.map(entry => Source {
    from: @network.site_named(place, entry.from),
    shipping_days: entry.shipping_days,
    by_air: entry.by_air,
    keep: entry.keep,
  })

  for (site, kind) in rule.scope.value.shelves(place, @network) {
    edit shelf = @sites[site].shelves[kind]
    shelf.floor = rule.floor
    shelf.sources = sources
  }
}
