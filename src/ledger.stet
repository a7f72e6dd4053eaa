// What it means for a day's events to be true. Only claims use this.
import ./bank { Bank, Discard, Issue, Journey, Site, center }
import ./simulation { Event }
import ./stock { Day, Unit }

// Whether these events are all that the bank has done since `start`, and nothing that it hasn't.
pub spec fn is_record(events: [Event], start: Bank, bank: Bank) -> Bool {
  opaque
  bank.table == start.table
    and bank.collected == start.collected + collections(events)
    and bank.issued == start.issued + issues(events, bank.today)
    and bank.discarded == start.discarded + discards(events)
    and explains_stock(events, start, bank)
    and explains_travel(events, start, bank)
}

// The same, for a step within one day.
pub spec fn is_step(events: [Event], before: Bank, bank: Bank) -> Bool {
  bank.today == before.today and is_record(events, before, bank)
}

spec fn collections(events: [Event]) -> [Unit] {
  events.filter_map(event => if event is :collected(unit) { some(unit) } else { none })
}

spec fn issues(events: [Event], day: Day) -> [Issue] {
  events.filter_map(event => if event is :issued(_, wanted, unit) {
    some(Issue { unit, wanted, day })
  } else {
    none
  })
}

spec fn discards(events: [Event]) -> [Discard] {
  events.filter_map(event => if event is :discarded(discard) { some(discard) } else { none })
}

spec fn explains_stock(events: [Event], start: Bank, bank: Bank) -> Bool {
  every site: Site, unit: Unit {
    bank.copies_at(site, unit)
      == start.copies_at(site, unit) + events.sum(event => stock_change(event, site, unit))
  }
}

// 1 if the event stocks this unit at this site, and -1 if it takes it from there.
spec fn stock_change(event: Event, site: Site, unit: Unit) -> Int {
  match event {
    :collected(new) => Int(new == unit and site == center)
    :arrived(journey) => Int(journey.unit == unit and journey.to == site)
    :shipped(journey) => -Int(journey.unit == unit and journey.from == site)
    :issued(at, _, given) => -Int(given == unit and at == site)
    :discarded(discard) => -Int(discard == Discard { unit, site, was_traveling: false })
    :short(_) | :uncovered(_) => 0
  }
}

// A journey is unchanged from when it's shipped until it arrives, or its unit expires.
spec fn explains_travel(events: [Event], start: Bank, bank: Bank) -> Bool {
  every journey: Journey {
    carried_over = if journey.unit.expires >= bank.today {
      start.traveling.count_of(journey)
    } else {
      0
    }

    bank.traveling.count_of(journey) + events.count_of(:arrived(journey))
      == carried_over + events.count_of(:shipped(journey))
  }
}

pub proof fn records_join(earlier: [Event], later: [Event], start: Bank, middle: Bank, end: Bank) {
  about is_record(earlier + later, start, end), is_step(later, middle, end)
  claim if is_record(earlier, start, middle) and is_step(later, middle, end) {
    is_record(earlier + later, start, end)
  }
}

pub proof fn arrivals_add_up(journeys: [Journey]) {
  spec events = journeys.map(journey => Event.arrived(journey))
  claim every site: Site, unit: Unit {
    events.sum(event => stock_change(event, site, unit))
      == journeys.count(journey => journey.to == site and journey.unit == unit)
  }

  claim every journey: Journey {
    events.count_of(:arrived(journey)) == journeys.count_of(journey)
      and events.count_of(:shipped(journey)) == 0
  }
}

pub proof fn shipments_are_a_step(journeys: [Journey], before: Bank, bank: Bank) {
  require bank.has_shipped(before, journeys)
  claim is_step(journeys.map(journey => Event.shipped(journey)), before, bank)

  shipments_add_up(journeys)
}

proof fn shipments_add_up(journeys: [Journey]) {
  spec events = journeys.map(journey => Event.shipped(journey))
  claim every site: Site, unit: Unit {
    events.sum(event => stock_change(event, site, unit))
      == -journeys.count(journey => journey.from == site and journey.unit == unit)
  }

  claim every journey: Journey {
    events.count_of(:shipped(journey)) == journeys.count_of(journey)
      and events.count_of(:arrived(journey)) == 0
  }
}
