// The state of every unit. Only this module can move one, so its claims hold whatever a policy
// does.
import ./issuing { Compatibility, Reserve, Rules, comes_before }
import ./stock { Day, Kind, Stock, Unit, copies_in }

// The center or a hospital, by its position in the scenario's list.
pub type Site = Size

pub const center: Site = 0

// An urgent unit is either rushed by road or flown.
pub type Mode = ordinary | rushed | flown

// `due` is the first day on which the unit can arrive.
pub data Journey { unit: Unit, from: Site, to: Site, due: Day, mode: Mode = :ordinary }

pub data Issue { unit: Unit, wanted: Kind, day: Day }

// `site` is where the unit was stocked, or where it was going.
pub data Discard { unit: Unit, site: Site, was_traveling: Bool }

pub type Bank {
  pub readonly today: Day,
  pub readonly table: Compatibility,
  pub readonly collected: List<Unit> = [],
  pub readonly stocks: List<Stock>,
  pub readonly traveling: List<Journey> = [],
  pub readonly issued: List<Issue> = [],
  pub readonly discarded: List<Discard> = [],
}
  claim every id, unit in @collected { unit.id == id }

  // Every collected unit is in exactly one state, and there are no other units.
  claim every unit: Unit {
    stocked_copies(@stocks, unit)
        + traveling_copies(@traveling, unit)
        + @issued.count(issue => issue.unit == unit)
        + discarded_copies(@discarded, unit)
      == Int(@collected.get(unit.id) == unit)
  }

  // No unit has been issued after its expiry, or against the table.
  claim every issue in @issued {
    issue.day <= issue.unit.expires and @table.accepts(issue.wanted, issue.unit.kind)
  }

  // A unit is discarded when it has expired, and not before.
  claim every stock in @stocks { is_in_date(stock, @today) }
  claim every journey in @traveling { journey.unit.expires >= @today }
  claim every discard in @discarded { discard.unit.expires < @today }

// How many times this site stocks this unit, which is never more than once.
pub spec fn Bank.copies_at(self, site: Site, unit: Unit) -> Int { site_copies(@stocks, site, unit) }

pub spec fn Bank.others_as_fresh(self, site: Site, unit: Unit) -> Int {
  if site < @stocks.size { @stocks[site].others_as_fresh(unit) } else { 0 }
}

pub spec fn Bank.shelf(self, site: Site, kind: Kind) -> [Unit] {
  if site < @stocks.size and kind < @stocks[site].shelves.size {
    @stocks[site].shelves[kind].units()
  } else {
    []
  }
}

// Whether all that has happened since `before` is that these journeys began.
pub spec fn Bank.has_shipped(self, before: Bank, journeys: [Journey]) -> Bool {
  @today == before.today
    and @table == before.table
    and @collected == before.collected
    and @issued == before.issued
    and @discarded == before.discarded
    and @traveling == before.traveling + journeys
    and every site: Site, unit: Unit {
      @copies_at(site, unit)
          + journeys.count(journey => journey.from == site and journey.unit == unit)
        == before.copies_at(site, unit)
    }
}

pub spec fn is_held_up(journey: Journey, is_closed: [Bool]) -> Bool {
  journey.mode is not :flown and is_closed.get(journey.to) == true
}

spec fn site_copies(stocks: [Stock], site: Site, unit: Unit) -> Int {
  if site < stocks.size { stocks[site].copies(unit) } else { 0 }
}

spec fn stocked_copies(stocks: [Stock], unit: Unit) -> Int {
  stocks.sum(stock => stock.copies(unit))
}

spec fn traveling_copies(journeys: [Journey], unit: Unit) -> Int {
  journeys.count(journey => journey.unit == unit)
}

spec fn discarded_copies(discards: [Discard], unit: Unit) -> Int {
  discards.count(discard => discard.unit == unit)
}

spec fn is_in_date(stock: Stock, today: Day) -> Bool {
  every unit: Unit {
    if unit.expires < today { stock.copies(unit) == 0 }
  }
}

// The shelf's freshest `last_units`, or all of it if the reserve gives no number.
spec fn last_units_on(shelf: [Unit], reserve: Reserve) -> [Unit] {
  shelf[max(shelf.size - (reserve.last_units else shelf.size), 0)..]
}

pub fn Bank.new(today: Day, take table: Compatibility, site_count: Size) -> Bank {
  stocks = List.filled(site_count, Stock(table.substitutes.size))
  Bank { today, table, stocks }
}

// Adds a new unit to the center's stock.
pub fn Bank.collect(edit self, kind: Kind, shelf_life_days: Size) -> Unit {
  claim result.kind == kind and result.expires == @today + shelf_life_days
  claim @collected == old @collected + [result]
  claim every site: Site, unit: Unit {
    @copies_at(site, unit)
      == (old self).copies_at(site, unit) + Int(site == center and unit == result)
  }

  unit = Unit { id: @collected.size, kind, expires: @today + shelf_life_days }
  @collected.push(unit)
  @stocks[center].add(unit)
  unit
}

// Gives a patient one unit from this site's stock, or returns none if that's a shortage.
pub fn Bank.issue(edit self, site: Site, wanted: Kind, reserves: [Reserve]) -> Unit? {
  require site < @stocks.size
  claim match result {
    some(given) => (old @stocks)[site].copies(given) > 0
      and @issued == old @issued + [Issue { unit: given, wanted, day: @today }]
    none => identical(self, old self)
  }

  claim every other: Site, unit: Unit {
    @copies_at(other, unit)
      == (old self).copies_at(other, unit) - Int(other == site and result == unit)
  }

  // The unit is of the patient's own type, or is one that the table accepts and no reserve holds.
  claim if result is some(given) {
    Rules { table: @table, reserves, today: @today }.allow(
      wanted,
      given,
      (old @stocks)[site].others_as_fresh(given),
    )
  }

  // A patient of another type leaves a shelf all the units that were held on it. The claim above is
  // about the unit that goes, and this one is about those that stay. It finds them by their places
  // on the shelf, so that it would catch a mistake in how `Rules.allow` counts.
  claim every kind, reserve in reserves {
    every unit in last_units_on((old self).shelf(site, kind), reserve) {
      kind == wanted
        or (reserve.until_days_left is some(limit) and unit.expires - @today <= limit)
        or @shelf(site, kind).has(unit)
    }
  }

  // It takes the oldest unit of one shelf.
  claim every other: Site, kind: Kind {
    shelf = (old self).shelf(other, kind)
    if result is some(given) and other == site and kind == given.kind {
      shelf.first() == given and @shelf(other, kind) == shelf.without(0)
    } else {
      @shelf(other, kind) == shelf
    }
  }

  // The patient only goes short if nothing is allowed, and nothing that's allowed was better.
  claim every unit: Unit {
    rules = Rules { table: @table, reserves, today: @today }
    stock = (old @stocks)[site]
    if stock.copies(unit) > 0 and rules.allow(wanted, unit, stock.others_as_fresh(unit)) {
      result is some(given) and not comes_before(unit, given, wanted)
    }
  }

  chosen = try @choose(site, wanted, reserves)
  unit = @stocks[site].remove(chosen.kind, 0)
  @issued.push(Issue { unit, wanted, day: @today })
  unit
}

// Returns the unit that `issue` would give.
pub fn Bank.choose(self, site: Site, wanted: Kind, reserves: [Reserve]) -> Unit? {
  Rules { table: @table, reserves, today: @today }.choose(@stocks[site], wanted)
}

// Starts the next day, and returns the units that expired overnight.
pub fn Bank.next_day(edit self) -> List<Discard> {
  claim @today == old @today + 1
  claim @discarded == old @discarded + result
  claim @traveling == (old @traveling).filter(journey => journey.unit.expires >= @today)

  // Each discard names the site that its unit was stocked at, or was going to.
  claim every site: Site, unit: Unit {
    @copies_at(site, unit) + result.count_of(Discard { unit, site, was_traveling: false })
      == (old self).copies_at(site, unit)
  }

  claim every discard in result {
    if discard.was_traveling {
      any journey in old @traveling { journey.unit == discard.unit and journey.to == discard.site }
    }
  }

  today = @today + 1
  var discards = List<Discard>()
  for site in 0..@stocks.size {
    invariant every unit: Unit {
      stocked_copies(@stocks, unit) + discarded_copies(discards, unit)
        == stocked_copies(old @stocks, unit)
    }

    invariant every other: Site, unit: Unit {
      site_copies(@stocks, other, unit)
          + discards.count_of(Discard { unit, site: other, was_traveling: false })
        == site_copies(old @stocks, other, unit)
    }

    invariant every discard in discards { not discard.was_traveling }
    invariant every done in 0..site { is_in_date(@stocks[done], today) }
    invariant every discard in discards { discard.unit.expires < today }

    expired = @stocks[site].remove_expired(today)
    prove every other: Site, gone: Unit {
      expired
          .map(unit => Discard { unit, site, was_traveling: false })
          .count_of(Discard { unit: gone, site: other, was_traveling: false })
        == if other == site { copies_in(expired, gone) } else { 0 }
    }

    discards.append(expired.map(unit => Discard { unit, site, was_traveling: false }))
  }

  late = @traveling.filter(journey => journey.unit.expires < today)
  @traveling.retain(journey => journey.unit.expires >= today)
  discards.append(late.map(journey => Discard {
    unit: journey.unit,
    site: journey.to,
    was_traveling: true,
  }))

  @today = today
  @discarded.extend(discards)
  discards
}

// Sends off the unit that's at this position on a shelf.
pub fn Bank.ship(
  edit self,
  from: Site,
  kind: Kind,
  at: Size,
  to: Site,
  days: Size,
  mode: Mode = :ordinary,
) -> Journey {
  require from < @stocks.size
  claim result.from == from
    and result.to == to
    and result.due == @today + days
    and result.mode == mode
  claim @has_shipped(old self, [result])
  claim result.unit.kind == kind and (old self).shelf(from, kind).get(at) == result.unit
  claim @shelf(from, kind) == (old self).shelf(from, kind).without(at)
  claim every site: Site, other: Kind {
    (site == from and other == kind) or @shelf(site, other) == (old self).shelf(site, other)
  }

  journey = Journey { unit: @stocks[from].remove(kind, at), from, to, due: @today + days, mode }
  @traveling.push(journey)
  journey
}

// Stocks the units that are due, and returns their journeys. Those whose road is closed wait,
// unless they're flown.
pub fn Bank.deliver(edit self, is_closed: [Bool]) -> List<Journey> {
  claim every journey in result {
    journey.due <= @today and (journey.mode is :flown or is_closed.get(journey.to) == false)
  }

  claim @traveling
    == (old @traveling).filter(journey => journey.due > @today or is_held_up(journey, is_closed))
  claim every journey: Journey {
    @traveling.count_of(journey) + result.count_of(journey) == (old @traveling).count_of(journey)
  }

  // Each unit is stocked at the site that it was going to.
  claim every site: Site, unit: Unit {
    @copies_at(site, unit)
      == (old self).copies_at(site, unit)
        + result.count(journey => journey.to == site and journey.unit == unit)
  }

  var arrived = List<Journey>(), waiting = List<Journey>()
  for at, journey in @traveling {
    invariant every unit: Unit {
      stocked_copies(@stocks, unit) + traveling_copies(waiting, unit)
        == stocked_copies(old @stocks, unit) + traveling_copies(@traveling[..at], unit)
    }

    if journey.due > @today or (is_closed[journey.to] and journey.mode is not :flown) {
      waiting.push(journey)
    } else {
      @stocks[journey.to].add(journey.unit)
      arrived.push(journey)
    }
  }

  @traveling = waiting
  arrived
}
