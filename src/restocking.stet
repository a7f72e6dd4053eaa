// Restocks the hospitals from the center. Returns and urgent units have their own modules.
import ./bank { Bank, Journey, Site, center }
import ./network { Network }
import ./policy { Policy, Send }
import ./shelf { Shelf }
import ./stock { Day, Kind }
import ./timetable { Trip, is_on_a_trip }

// One hospital's call for one kind. Its counts include the units that are already on their way.
data Order {
  site: Site,
  level: Size,
  send: Send,
  arrival: Day,      // When today's shipment is due.
  fresh_until: Day,  // A unit only counts toward the level if it's still good on this day.
  usable: Size,      // The units that will be good on the day of arrival.
  fresh: Size,       // The units that count toward the level.
} where arrival <= fresh_until

// Nothing is sent where it can't go today, or if it would expire before it's due.
spec fn is_sound(journey: Journey, trips: Set<Trip>) -> Bool {
  journey.mode is :ordinary and is_on_a_trip(journey, trips) and journey.due <= journey.unit.expires
}

// Whether this leaves the center today, and takes its hospital's shipping time.
pub spec fn is_from_center(journey: Journey, network: Network, today: Day) -> Bool {
  journey.from == center and is_due_on(network, journey.to, today, journey.due)
}

spec fn is_due_on(network: Network, site: Site, today: Day, due: Day) -> Bool {
  network.sites.get(site) is some(facility) and due == today + facility.shipping_days
}

spec fn is_ordered(orders: [Order], site: Site, due: Day) -> Bool {
  any order in orders { order.site == site and order.arrival == due }
}

// Ships from the center to bring hospitals up to their levels, by today's trips.
pub fn restock(
  edit bank: Bank,
  network: Network,
  policy: Policy,
  trips: Set<Trip>,
) -> List<Journey> {
  claim every journey in result { is_sound(journey, trips) }
  claim every journey in result { is_from_center(journey, network, bank.today) }
  claim bank.has_shipped(old bank, result)

  var journeys = List<Journey>()
  for kind in 0..network.kinds.size {
    orders = open_orders(bank, network, policy, kind)
    journeys.append(fill_orders(edit bank, kind, orders, trips))
  }

  journeys
}

// Units are dealt one at a time, so that a shortfall is shared.
fn fill_orders(
  edit bank: Bank,
  kind: Kind,
  take orders: List<Order>,
  trips: Set<Trip>,
) -> List<Journey> {
  claim every journey in result { is_sound(journey, trips) }
  claim every journey in result {
    journey.from == center and is_ordered(old orders, journey.to, journey.due)
  }

  claim bank.has_shipped(old bank, result)

  var journeys = List<Journey>(), queue = Heap.of(orders, is_dealt_before)
  while queue.pop(is_dealt_before) is some(order) {
    invariant every queued in queue.items() { is_ordered(old orders, queued.site, queued.arrival) }

    if order.fresh >= order.level or not trips.has(Trip { from: center, to: order.site }) {
      continue
    }

    at = order.pick(bank.stocks[center].shelves[kind]) else continue
    journey = bank.ship(center, kind, at, order.site, order.arrival - bank.today)
    journeys.push(journey)
    queue.push(order.with_unit(journey.unit.expires), is_dealt_before)
  }

  journeys
}

fn open_orders(bank: Bank, network: Network, policy: Policy, kind: Kind) -> List<Order> {
  claim every order in result { is_due_on(network, order.site, bank.today, order.arrival) }

  var orders = List<Order>()
  for site, facility in network.sites {
    shelf = bank.stocks[site].shelves[kind]
    target = policy.sites[site].target_on(kind, bank.today)
    arrival = bank.today + facility.shipping_days
    fresh_until = arrival + target.min_days_left
    orders.push(Order {
      site,
      level: target.level,
      send: target.send,
      arrival,
      fresh_until,
      usable: shelf.count_good_on(arrival),
      fresh: shelf.count_good_on(fresh_until),
    })
  }

  for journey in bank.traveling {
    edit order = orders[journey.to]
    if journey.unit.kind == kind and journey.due <= order.arrival {
      order = order.with_unit(journey.unit.expires)
    }
  }

  orders.retain(order => order.level > 0)
  orders
}

fn Order.with_unit(self, expires: Day) -> Order {
  Order {
    ..self,
    usable: @usable + Int(expires >= @arrival),
    fresh: @fresh + Int(expires >= @fresh_until),
  }
}

// The shelf that's emptiest for its level comes first, and then the hospital that's farthest away.
fn is_dealt_before(a: Order, b: Order) -> Bool {
  (a.usable * b.level, b.arrival, a.site) < (b.usable * a.level, a.arrival, b.site)
}

// Returns the position on the center's shelf of the unit to send.
fn Order.pick(self, shelf: Shelf) -> Size? {
  claim if result is some(at) { at < shelf.size and shelf.units()[at].expires >= @arrival }

  freshest = try Size.of(shelf.size - 1)
  oldest_fresh = shelf.first_good_on(@fresh_until)
  if oldest_fresh <= freshest {
    return match @send {
      :oldest => oldest_fresh
      :freshest => freshest
    }
  }

  // Nothing is as fresh as the policy asks, but an older unit is better than a gap on the shelf.
  if @usable < @level and shelf.count_good_on(@arrival) > 0 { freshest } else { none }
}
