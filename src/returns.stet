// Sends older stock from hospitals that won't use it to those that will.
import ./bank { Bank, Journey, Site }
import ./policy { Policy, ReturnRoute }
import ./stock { Kind }

// `is_served` says which sites can send today, and `is_closed` which can't be reached.
pub fn send_back(
  edit bank: Bank,
  policy: Policy,
  is_served: [Bool],
  is_closed: [Bool],
) -> List<Journey> {
  var journeys = List<Journey>()
  for site, plan in policy.sites {
    if not is_served[site] { continue }
    for kind, shelf in plan.shelves {
      route = shelf.return_route else continue
      if is_closed[route.to] { continue }
      level = shelf.target_on(bank.today).units
      while send_one(edit bank, site, kind, route, level) is some(journey) {
        journeys.push(journey)
      }
    }
  }

  journeys
}

// Sends the oldest unit that can arrive in date, if it's old enough and the shelf can spare it.
fn send_one(edit bank: Bank, site: Site, kind: Kind, route: ReturnRoute, level: Size) -> Journey? {
  require site < bank.stocks.size and kind < bank.stocks[site].shelves.size

  // A return never takes a shelf below its level, and isn't sent only to expire on the way.
  claim match result {
    some(journey) =>
      bank.stocks[site].shelves[kind].size >= level and journey.due <= journey.unit.expires
    none => identical(bank, old bank)
  }

  // Units that are too old for the trip don't count as cover, since they're about to expire.
  shelf = bank.stocks[site].shelves[kind]
  at = bank.stocks[site].first_good_on(kind, bank.today + route.shipping_days)
  if shelf.size - at <= level or shelf[at].expires - bank.today > route.days_left { return none }
  bank.ship(site, kind, at, route.to, route.shipping_days)
}
