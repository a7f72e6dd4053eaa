// Decides which trips are made each day. One that a closure stops is made when the road reopens.
import ./bank { Journey, Site, center }
import ./policy { Policy }
import ./stock { Day }

// A trip from the center to a hospital, or from a hospital to one that takes its returns.
pub data Trip { from: Site, to: Site }

pub spec fn is_on_a_trip(journey: Journey, trips: Set<Trip>) -> Bool {
  trips.has(Trip { from: journey.from, to: journey.to })
}

pub type Timetable {
  policy: read Policy,
  is_owed: Map<Trip, Bool>,  // For each trip, whether a closed road is holding it up.
}

pub fn Timetable.new(policy: Policy) -> Timetable {
  var is_owed = Map<Trip, Bool>()
  for site, plan in policy.sites {
    if site == center { continue }
    is_owed[Trip { from: center, to: site }] = false
    for shelf in plan.shelves {
      if shelf.return_route is some(route) { is_owed[Trip { from: site, to: route.to }] = false }
    }
  }

  Timetable { policy, is_owed }
}

// Returns the trips that are made today. Call this once for each day, in order.
pub fn Timetable.set_out(edit self, today: Day, is_closed: [Bool]) -> Set<Trip> {
  claim every trip in result {
    is_closed.get(trip.from) == false and is_closed.get(trip.to) == false
  }

  var trips = Set<Trip>()
  for trip, edit is_owed in @is_owed {
    hospital = if trip.from == center { trip.to } else { trip.from }
    is_due = is_owed or @policy.sites[hospital].is_scheduled_on(today)
    is_open = not is_closed[trip.from] and not is_closed[trip.to]
    if is_due and is_open { trips.add(trip) }
    is_owed = is_due and not is_open
  }

  trips
}
