// Brings shelves up to their floors without waiting for the schedule, from a neighbor or by air.
import ./bank { Bank, Journey, Mode, Site }
import ./lender_cover { keeps_cover, uncovers, uncovers_by_rule }
import ./network { Network }
import ./policy { Policy, Source }
import ./shelf { good_on }
import ./stock { Day, Kind }

// What today's urgent units of one kind go by.
data Supply { network: read Network, policy: read Policy, is_closed: [Bool], kind: Kind }

// A hospital's request to one of its sources. Each source has its own due day, and so its own count
// of the units that are on their way and count toward the floor.
data Request { source: Source, coming: Size }

// Whether the policy lists this route and shipping time for the shelf that the unit is going to. It
// has to be open, or listed as by air, and the unit has to last until it's due.
pub spec fn is_by_rule(journey: Journey, policy: Policy, today: Day, is_closed: [Bool]) -> Bool {
  journey.from != journey.to
    and journey.due <= journey.unit.expires
    and (journey.mode is :flown
      or (is_closed.get(journey.from) == false and is_closed.get(journey.to) == false))
    and any source in sources_of(policy, journey.to, journey.unit.kind) {
      is_from(journey, source, today)
    }
}

// Whether no shelf has lost a unit that it needed for its floor.
spec fn keeps_floors(before: Bank, bank: Bank, policy: Policy) -> Bool {
  every site: Site, kind: Kind {
    bank.shelf(site, kind).size >= min(before.shelf(site, kind).size, floor_of(policy, site, kind))
  }
}

spec fn is_from(journey: Journey, source: Source, today: Day) -> Bool {
  journey.from == source.from
    and journey.due == today + source.shipping_days
    and if source.by_air { journey.mode is :flown } else { journey.mode is :rushed }
}

spec fn sources_of(policy: Policy, site: Site, kind: Kind) -> [Source] {
  if policy.sites.get(site) is some(plan) and plan.shelves.get(kind) is some(shelf) {
    shelf.sources
  } else {
    []
  }
}

spec fn floor_of(policy: Policy, site: Site, kind: Kind) -> Int {
  if policy.sites.get(site) is some(plan) and plan.shelves.get(kind) is some(shelf) {
    shelf.floor
  } else {
    0
  }
}

// Whether a source passes the five tests in README.md.
spec fn Supply.passes(self, bank: Bank, to: Site, source: Source) -> Bool {
  from = source.from
  due = bank.today + source.shipping_days
  from != to
    and (source.by_air or (@is_closed.get(from) == false and @is_closed.get(to) == false))
    and good_on(bank.shelf(to, @kind), due) + @coming(bank.traveling, to, due)
      < floor_of(@policy, to, @kind)
    and good_on(bank.shelf(from, @kind), due) > max(source.keep, floor_of(@policy, from, @kind))
    and bank.shelf(from, @kind).last() is some(freshest)
    and not uncovers_by_rule(bank, @network, @policy, from, freshest)
}

// How many of these journeys count toward a site's floor, for a unit that would be due on this day.
spec fn Supply.coming(self, journeys: [Journey], to: Site, due: Int) -> Int {
  journeys.count(
    journey => journey.to == to
      and journey.unit.kind == @kind
      and journey.unit.expires >= due
      and match journey.mode {
        :flown => true
        :rushed => @is_closed.get(to) == false
        :ordinary => @is_closed.get(to) == false and journey.due <= due
      }
  )
}

// Whether these are a site's requests, with these journeys counted.
spec fn Supply.lists(
  self,
  site: Site,
  requests: [Request],
  journeys: [Journey],
  today: Day,
) -> Bool {
  sources = sources_of(@policy, site, @kind)
  requests.size == sources.size and every at, request in requests {
    request.source == sources[at]
      and request.coming == @coming(journeys, site, today + request.source.shipping_days)
  }
}

// Sends all of today's urgent units.
pub fn send(edit bank: Bank, network: Network, policy: Policy, is_closed: [Bool]) -> List<Journey> {
  claim bank.has_shipped(old bank, result)
  claim every journey in result { is_by_rule(journey, policy, bank.today, is_closed) }

  // All of a day's loans together, of whatever types, leave no lender exposed.
  claim keeps_floors(old bank, bank, policy)
  claim keeps_cover(old bank, bank, network, policy)

  if not policy.has_urgent_rules { return [] }

  farthest_first = List
    .filled_by(network.sites.size, site => Site(site))
    .sorted_by(site => -network.sites[site].shipping_days)
  var journeys = List<Journey>()
  for kind in 0..network.kinds.size {
    supply = Supply { network, policy, is_closed, kind }
    journeys.append(supply.take_turns(edit bank, farthest_first))
  }

  journeys
}

// Goes round the sites in this order, until none of them can get another unit.
fn Supply.take_turns(self, edit bank: Bank, order: [Site]) -> List<Journey> {
  claim bank.has_shipped(old bank, result)
  claim every journey in result { is_by_rule(journey, @policy, bank.today, @is_closed) }
  claim keeps_floors(old bank, bank, @policy)
  claim keeps_cover(old bank, bank, @network, @policy)

  var requests = @open_requests(bank), journeys = List<Journey>()

  // Sources only lose units here, so a site that gets nothing is done, unless it lends a unit. It
  // may then lack one that would have lasted until a slow source's due day.
  var is_done = List.filled(order.size, false)
  while is_done.has(false) {
    invariant every site, listed in requests { @lists(site, listed, bank.traveling, bank.today) }

    for site in order {
      if is_done[site] { continue }
      journey = @take_turn(edit bank, site, requests[site]) else {
        is_done[site] = true
        continue
      }

      @count_coming(edit requests[site], journey, bank.today)
      is_done[journey.from] = false
      journeys.push(journey)
    }
  }

  journeys
}

// Returns each site's requests, in order of preference.
fn Supply.open_requests(self, bank: Bank) -> List<List<Request>> {
  claim every site, requests in result { @lists(site, requests, bank.traveling, bank.today) }

  var requests = @policy.sites.map(plan => plan.shelves[@kind].sources.map(source => Request {
    source,
    coming: 0,
  }))

  for at, journey in bank.traveling {
    invariant every site, listed in requests {
      @lists(site, listed, bank.traveling[..at], bank.today)
    }

    @count_coming(edit requests[journey.to], journey, bank.today)
  }

  requests
}

// `requests` are those of the site that the journey goes to.
fn Supply.count_coming(self, edit requests: List<Request>, journey: Journey, today: Day) {
  claim requests.size == old requests.size
  claim every at, request in requests {
    request.source == (old requests)[at].source
      and request.coming
        == (old requests)[at].coming
          + @coming([journey], journey.to, today + request.source.shipping_days)
  }

  if journey.unit.kind != @kind or (@is_closed[journey.to] and journey.mode is not :flown) {
    return
  }

  for edit request in requests {
    due = today + request.source.shipping_days
    if journey.unit.expires >= due and (journey.mode is not :ordinary or journey.due <= due) {
      request.coming += 1
    }
  }
}

// Sends a site the freshest unit at its first source that may send one.
fn Supply.take_turn(self, edit bank: Bank, to: Site, requests: [Request]) -> Journey? {
  proved require @lists(to, requests, bank.traveling, bank.today)
  claim match result {
    some(journey) =>
      bank.has_shipped(old bank, [journey]) and is_by_rule(journey, @policy, bank.today, @is_closed)
    none => identical(bank, old bank)
  }

  // The unit is the freshest at the first source that passes, and is only refused if none does.
  spec sources = sources_of(@policy, to, @kind)
  claim match sources.find_where(source => @passes(old bank, to, source)) {
    some(first) => result is some(journey)
      and journey.to == to
      and is_from(journey, sources[first], bank.today)
      and (old bank).shelf(journey.from, @kind).last() == journey.unit
    none => result is none
  }

  claim keeps_floors(old bank, bank, @policy)
  claim keeps_cover(old bank, bank, @network, @policy)

  source = (try requests.first_where(request => @may_send(bank, to, request))).source
  @send_freshest(edit bank, to, source)
}

fn Supply.send_freshest(self, edit bank: Bank, to: Site, source: Source) -> Journey {
  proved require @passes(bank, to, source)
  claim bank.has_shipped(old bank, [result])
  claim result.to == to and is_from(result, source, bank.today)
  claim (old bank).shelf(source.from, @kind).last() == result.unit
  claim result.unit.kind == @kind and result.due <= result.unit.expires

  // The five tests are enough to protect the lender.
  claim bank.shelf(source.from, @kind).size >= source.keep
  claim keeps_floors(old bank, bank, @policy)
  claim keeps_cover(old bank, bank, @network, @policy)

  freshest = bank.stocks[source.from].shelves[@kind].size - 1
  mode = if source.by_air { Mode.flown } else { Mode.rushed }
  journey = bank.ship(source.from, @kind, freshest, to, source.shipping_days, mode)
  proof lender_cover.rule_foresees_running_out(old bank, bank, @policy, journey)
  journey
}

fn Supply.may_send(self, bank: Bank, to: Site, request: Request) -> Bool {
  proved require request.coming
    == @coming(bank.traveling, to, bank.today + request.source.shipping_days)
  claim result == @passes(bank, to, request.source)

  Source { from, shipping_days, by_air, keep } = request.source
  due = bank.today + shipping_days
  from != to
    and (by_air or not (@is_closed[from] or @is_closed[to]))
    and bank.stocks[to].shelves[@kind].count_good_on(due) + request.coming < @floor(to)
    and bank.stocks[from].shelves[@kind].count_good_on(due) > max(keep, @floor(from))
    and not uncovers(bank, @network, @policy, from, @kind)
}

fn Supply.floor(self, site: Site) -> Size { @policy.sites[site].shelves[@kind].floor }
