// A slow, plain simulation, written from README.md and NOTES.md. The audit says that nothing
// forbidden happens. This says exactly what does, down to how each tie is broken.
import ./bank { Discard, Journey }
import ./plans { Plan, Source, kind_count }
import ./scenario { Scenario }
import ./simulation { Event }
import ./stock { Unit }
import ./world { Conditions, Patient, Seed, World }

type Model {
  plan: Plan,
  stocks: List<List<Unit>>,                  // For each site, in the order that they came.
  last_trips: Map<(Int, Int), Int> = Map(),  // For each pair of sites, from and to.
  traveling: List<Journey> = [],
  today: Int = -1,
  next_id: Size = 0,
  events: List<Event> = [],
}

fn Model.play_day(edit self, conditions: Conditions) -> List<Event> {
  @today += 1
  @expire()
  @collect(conditions.collected)
  @deliver(conditions.is_closed)

  var served = List<Int>()
  for site in 1..@plan.sites.size {
    if @makes_trip(0, site, conditions.is_closed) { served.push(site) }

    var reached = List<Int>()
    for to in 1..@plan.sites.size {
      if @makes_trip(site, to, conditions.is_closed) { reached.push(to) }
    }

    for kind in 0..kind_count { @send_back(site, kind, reached) }
  }

  for kind in 0..kind_count { @send_urgent(kind, conditions.is_closed) }
  for kind in 0..kind_count { @restock(served, kind) }
  @deliver(conditions.is_closed)
  @check_cover()
  @treat(conditions.patients)
  replace(edit @events, [])
}

fn Model.makes_trip(edit self, from: Int, to: Int, is_closed: [Bool]) -> Bool {
  hospital = if from == 0 { to } else { from }
  last_trip = @last_trips.get((from, to)) else -1
  is_due = any day in last_trip + 1..=@today { @plan.is_scheduled(hospital, day) }
  if not is_due or is_closed[from] or is_closed[to] { return false }
  @last_trips[(from, to)] = @today
  true
}

fn Model.expire(edit self) {
  for site in 0..@plan.sites.size {
    expired = @stocks[site].filter(unit => unit.expires < @today)
    for unit in expired.sorted_by(unit => unit.kind) {
      @stocks[site].retain(other => other != unit)
      @events.push(:discarded(Discard { unit, site, was_traveling: false }))
    }
  }

  for journey in @traveling.filter(journey => journey.unit.expires < @today) {
    @traveling.retain(other => other != journey)
    @events.push(:discarded(Discard { unit: journey.unit, site: journey.to, was_traveling: true }))
  }
}

fn Model.collect(edit self, counts: [Size]) {
  for kind, count in counts {
    for _ in 0..count {
      unit = Unit { id: @next_id, kind, expires: @today + @plan.kinds[kind].shelf_life_days }
      @next_id += 1
      @stocks[0].push(unit)
      @events.push(:collected(unit))
    }
  }
}

fn Model.deliver(edit self, is_closed: [Bool]) {
  for journey in @traveling.filter(journey => journey.due <= @today) {
    if is_closed[journey.to] and journey.mode != :flown { continue }
    @traveling.retain(other => other != journey)
    @stocks[journey.to].push(journey.unit)
    @events.push(:arrived(journey))
  }
}

// The units on a shelf that will still be good on a day, oldest first.
fn Model.good_on(self, site: Int, kind: Int, day: Int) -> List<Unit> {
  @stocks[site]
    .filter(unit => unit.kind == kind and unit.expires >= day)
    .sorted_by(unit => unit.expires)
}

fn Model.ship(edit self, unit: Unit, from: Int, to: Int) {
  @set_out(Journey { unit, from, to, due: @today + @plan.trip_days(from, to, unit.kind) })
}

fn Model.set_out(edit self, journey: Journey) {
  @stocks[journey.from].retain(other => other != journey.unit)
  @traveling.push(journey)
  @events.push(:shipped(journey))
}

fn Model.send_back(edit self, site: Int, kind: Int, reached: [Int]) {
  rule = @plan.sites[site].shelves[kind].returns else return
  if not reached.has(rule.to) { return }

  fit = @good_on(site, kind, @today + @plan.trip_days(site, rule.to, kind))
  kept = max(@plan.level(site, kind, @today).units, @plan.sites[site].shelves[kind].floor)
  spare = max(fit.size - kept, 0)
  for unit in fit[..spare] {
    if unit.expires <= @today + rule.days_left { @ship(unit, site, rule.to) }
  }
}

fn Model.send_urgent(edit self, kind: Int, is_closed: [Bool]) {
  hospitals = List
    .filled_by(@plan.sites.size - 1, index => index + 1)
    .sorted_by(site => (-@plan.sites[site].shipping_days, site))
  loop {
    earlier_events = @events.size
    for site in hospitals {
      offers = @plan.sites[site].shelves[kind].sources.filter_map(
        source => @urgent_offer(site, kind, source, is_closed)
      )
      if offers.first() is some(journey) { @set_out(journey) }
    }

    if @events.size == earlier_events { return }
  }
}

// What a source would send, if it passes the five tests.
fn Model.urgent_offer(self, to: Int, kind: Int, source: Source, is_closed: [Bool]) -> Journey? {
  from = source.from
  if from == to { return none }
  if (is_closed[from] or is_closed[to]) and not source.by_air { return none }

  due = @today + source.shipping_days
  coming = @traveling
    .filter(
      journey => journey.to == to and journey.unit.kind == kind and journey.unit.expires >= due
    )
    .filter(journey => journey.mode != :ordinary or journey.due <= due)
    .filter(journey => journey.mode == :flown or not is_closed[to])
  if @good_on(to, kind, due).size + coming.size >= @plan.sites[to].shelves[kind].floor {
    return none
  }

  fit = @good_on(from, kind, due)
  if fit.size <= source.keep or fit.size <= @plan.sites[from].shelves[kind].floor { return none }

  unit = fit[fit.size - 1]
  var after = copy self
  after.stocks[from].retain(other => other != unit)
  for wanted, shelf in @plan.sites[from].shelves {
    is_lost = @best(from, wanted) is not none and after.best(from, wanted) is none
    if shelf.patients_per_day > 0.0 and is_lost { return none }
  }

  Journey { unit, from, to, due, mode: if source.by_air { :flown } else { :rushed } }
}

fn Model.restock(edit self, served: [Int], kind: Int) {
  loop {
    offers = served.filter_map(site => @offer(site, kind).map(unit => (site, unit)))
    (to, sent) = offers.min_by(((site, _)) => {
      fullness = F64(@expected(site, kind, 0)) / F64(@plan.level(site, kind, @today).units)
      (fullness, -@plan.sites[site].shipping_days, site)
    }) else return

    @ship(sent, 0, to)
  }
}

// How many units with this many days left a hospital will have, when today's shipment is due.
fn Model.expected(self, site: Int, kind: Int, days_left: Int) -> Int {
  arrival = @today + @plan.sites[site].shipping_days
  coming = @traveling
    .filter(journey => journey.to == site and journey.due <= arrival)
    .map(journey => journey.unit)
  (@stocks[site] + coming).count(unit => unit.kind == kind and unit.expires >= arrival + days_left)
}

// The next unit that the center would send to this shelf, if no other wanted it.
fn Model.offer(self, site: Int, kind: Int) -> Unit? {
  level = @plan.level(site, kind, @today)
  returns = @plan.sites[site].shelves[kind].returns
  var next_truck = @today + 1
  while not @plan.is_scheduled(site, next_truck) { next_truck += 1 }
  min_days_left = level.min_days_left else (next_truck - @today - 1)
  days_left = max(min_days_left, returns.map(rule => rule.days_left + 1) else 0)
  if @expected(site, kind, days_left) >= level.units { return none }

  arrival = @today + @plan.sites[site].shipping_days
  fresh = @good_on(0, kind, arrival + days_left)
  if fresh.is_empty() {
    if @expected(site, kind, 0) >= level.units { return none }
    return @good_on(0, kind, arrival).last()
  }

  sends_freshest = level.sends_freshest else (returns is not none)
  if sends_freshest { fresh.last() } else { fresh.first() }
}

// The unit that a patient would get next.
fn Model.best(self, site: Int, wanted: Int) -> Unit? {
  substitutes = @plan.kinds[wanted].accepts.flat_map(
    kind => @plan.not_held(site, kind, @good_on(site, kind, @today), @today)
  )
  (@good_on(site, wanted, @today) + substitutes.sorted_by(unit => unit.expires)).first()
}

fn Model.check_cover(edit self) {
  for site, hospital in @plan.sites {
    is_covered = every kind, shelf in hospital.shelves {
      shelf.patients_per_day == 0.0 or @best(site, kind) is not none
    }

    if not is_covered { @events.push(:uncovered(site)) }
  }
}

fn Model.treat(edit self, take patients: List<Patient>) {
  for takes_substitutes in [false, true] {
    for edit patient in patients {
      while patient.units > 0 and @best(patient.site, patient.kind) is some(unit) {
        if unit.kind != patient.kind and not takes_substitutes { break }
        @stocks[patient.site].retain(other => other != unit)
        @events.push(:issued(patient.site, patient.kind, unit))
        patient.units -= 1
      }

      if takes_substitutes and patient.units > 0 { @events.push(:short(patient)) }
    }
  }
}

test "every day's events are those of a plain model" (seed: Seed) {
  plan = Plan.draw()
  scenario = Scenario.read(plan.file())
  var world = World(scenario.network, scenario.closures, seed)
  var model = Model { stocks: List.filled(plan.sites.size, List<Unit>()), plan }

  simulation.run(scenario, scenario.policies[0], seed, (bank, events) => {
    expect events == model.play_day(world.draw(bank.today))
  })
}
