// Sends older stock from hospitals that won't use it to those that will.
import ./bank { Bank, Journey, Site, center }
import ./policy { Policy, ReturnRoute }
import ./shelf { count_good_tail, good_on }
import ./stock { Day, Kind }
import ./timetable { Trip, is_on_a_trip }

// Whether the policy has a rule that returns this unit today, to this hospital and in this time.
pub spec fn is_by_rule(journey: Journey, policy: Policy, today: Day) -> Bool {
  policy.sites.get(journey.from) is some(plan)
    and plan.shelves.get(journey.unit.kind) is some(shelf)
    and shelf.return_route is some(route)
    and journey.to == route.to
    and journey.due == today + route.shipping_days
    and journey.due <= journey.unit.expires <= today + route.days_left
}

// Whether the shelf that this unit left has both today's level and its floor, in units that will
// outlast the trip.
spec fn was_spare(journey: Journey, bank: Bank, policy: Policy) -> Bool {
  policy.sites.get(journey.from) is some(plan)
    and plan.shelves.get(journey.unit.kind) is some(shelf)
    and good_on(bank.shelf(journey.from, journey.unit.kind), journey.due)
      >= max(shelf.level_on(bank.today), shelf.floor)
}

spec fn is_sound(journey: Journey, bank: Bank, policy: Policy, trips: Set<Trip>) -> Bool {
  journey.from != center
    and journey.mode is :ordinary
    and is_on_a_trip(journey, trips)
    and is_by_rule(journey, policy, bank.today)
    and was_spare(journey, bank, policy)
}

// Sends the hospitals' spare units, by today's trips.
pub fn send_back(edit bank: Bank, policy: Policy, trips: Set<Trip>) -> List<Journey> {
  claim bank.has_shipped(old bank, result)
  claim every journey in result { is_sound(journey, bank, policy, trips) }

  var journeys = List<Journey>()
  for site, plan in policy.sites {
    invariant bank.has_shipped(old bank, journeys)
    invariant every journey in journeys { is_sound(journey, bank, policy, trips) }

    if site == center { continue }
    for kind, shelf in plan.shelves {
      route = shelf.return_route else continue
      if not trips.has(Trip { from: site, to: route.to }) { continue }
      minimum = max(shelf.level_on(bank.today), shelf.floor)
      while send_one(edit bank, site, kind, route, minimum) is some(sent) { journeys.push(sent) }
    }
  }

  journeys
}

// Sends the oldest unit that can arrive in date, if it's old enough and the shelf can spare it.
// `minimum` is the larger of the shelf's level and its floor.
fn send_one(
  edit bank: Bank,
  site: Site,
  kind: Kind,
  route: ReturnRoute,
  minimum: Size,
) -> Journey? {
  require site < bank.stocks.size and kind < bank.stocks[site].shelves.size

  // A return isn't sent only to expire on the way, and leaves the shelf its minimum, in units that
  // will outlast the trip.
  claim if result is some(journey) {
    journey.due <= journey.unit.expires and good_on(bank.shelf(site, kind), journey.due) >= minimum
  }

  // All that happens is that one unit goes by this route, or none does.
  claim match result {
    some(journey) => bank.has_shipped(old bank, [journey])
      and (journey.from, journey.unit.kind, journey.to) == (site, kind, route.to)
      and journey.mode is :ordinary
      and journey.due == bank.today + route.shipping_days
      and journey.unit.expires <= bank.today + route.days_left
    none => identical(bank, old bank)
  }

  claim every other_site: Site, other_kind: Kind {
    (other_site == site and other_kind == kind)
      or bank.shelf(other_site, other_kind) == (old bank).shelf(other_site, other_kind)
  }

  // Units that are too old for the trip don't count as cover, since they're about to expire.
  shelf = bank.stocks[site].shelves[kind]
  at = shelf.first_good_on(bank.today + route.shipping_days)
  oldest = try shelf.get(at)
  if shelf.size - at <= minimum or oldest.expires - bank.today > route.days_left { return none }
  proof count_good_tail(bank.shelf(site, kind), at, bank.today + route.shipping_days)
  bank.ship(site, kind, at, route.to, route.shipping_days)
}
