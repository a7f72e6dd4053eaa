// Runs generated scenarios, and checks each event against the rules in NOTES.md. The auditor keeps
// its own record of every unit, and goes by the plan and not by what the program read, so it shares
// only the random draws with the program.
import ./bank { Journey, Mode }
import ./plans { Plan, kind_count }
import ./scenario { Scenario }
import ./simulation { Event }
import ./stock { Unit }
import ./world { Conditions, Seed, World }

type State = stocked(site: Int) | traveling(to: Int, due: Int, mode: Mode) | gone

// `moved_at` counts the moves before this unit's last one.
data Record { unit: Unit, state: State, moved_at: Int = 0 }

type Auditor {
  plan: Plan,
  today: Int = -1,
  records: List<Record> = [],
  move_count: Int = 0,
  awaiting_trips: Set<(Int, Int)> = Set(),  // Each from one site to another.
}

// In the order that they came, which says which are held, of those that expire on the same day.
fn Auditor.shelf(self, site: Int, kind: Int) -> List<Unit> {
  @records
    .filter(record => record.state == :stocked(site) and record.unit.kind == kind)
    .sorted_by(record => record.moved_at)
    .map(record => record.unit)
}

// The units that a patient may have.
fn Auditor.candidates(self, site: Int, wanted: Int) -> List<Unit> {
  exact = @shelf(site, wanted)
  if not exact.is_empty() { return exact }
  @plan.kinds[wanted].accepts.flat_map(
    kind => @plan.not_held(site, kind, @shelf(site, kind), @today)
  )
}

fn Auditor.move(edit self, unit: Unit, from: State, to: State) {
  expect @records[unit.id].unit == unit and @records[unit.id].state == from
  @records[unit.id] = Record { unit, state: to, moved_at: @move_count }
  @move_count += 1
}

// Every trip that's scheduled is made, on the first day that the roads at both its ends are open.
fn Auditor.todays_trips(edit self, is_closed: [Bool]) -> List<(Int, Int)> {
  for site in 1..@plan.sites.size {
    if not @plan.is_scheduled(site, @today) { continue }
    @awaiting_trips.add((0, site))
    for to in 1..@plan.sites.size { @awaiting_trips.add((site, to)) }
  }

  trips = @awaiting_trips.keys().filter(((from, to)) => not is_closed[from] and not is_closed[to])
  @awaiting_trips.retain(trip => not trips.has(trip))
  trips
}

fn Auditor.check_day(edit self, conditions: Conditions, events: [Event]) {
  @today += 1
  trips = @todays_trips(conditions.is_closed)

  var treated = List<(Int, Int)>()  // The site and the patient's kind, for each unit.
  for event in events {
    @check(event, conditions.is_closed, trips)
    if event is :issued(site, wanted, _) { treated.push((site, wanted)) }
    if event is :short(patient) { treated.grow_by(patient.units, (patient.site, patient.kind)) }
  }

  var needed = List<(Int, Int)>()
  for patient in conditions.patients { needed.grow_by(patient.units, (patient.site, patient.kind)) }
  expect treated.sorted() == needed.sorted()
  for kind, count in conditions.collected {
    expect events.count(event => event is :collected(unit) and unit.kind == kind) == count
  }

  // Nothing is left that should have been discarded or delivered.
  for record in @records {
    expect record.state is :gone or record.unit.expires >= @today
    if record.state is :traveling(to, due, mode) {
      expect due > @today or (conditions.is_closed[to] and mode != :flown)
    }
  }

  for (from, to) in trips {
    for kind in 0..kind_count {
      if from == 0 { @check_level(to, kind, events) } else { @check_spares(from, to, kind, events) }
    }
  }
}

// A trip between hospitals left behind no spare unit that was old enough to go with it.
fn Auditor.check_spares(self, from: Int, to: Int, kind: Int, events: [Event]) {
  rule = @plan.sites[from].shelves[kind].returns else return
  if rule.to != to { return }

  // A unit that was shipped here today came too late for the trip.
  due = @today + @plan.trip_days(from, to, kind)
  left = @shelf(from, kind).filter(
    unit => unit.expires >= due
      and not events.any(event => event is :shipped(journey) and journey.unit == unit)
  )
  expect left.size <= @plan.level(from, kind, @today).units
    or left.size <= @plan.sites[from].shelves[kind].floor
    or left.all(unit => unit.expires > @today + rule.days_left)
}

// If the center still has a unit that could get to a hospital, that hospital was brought up to its
// level before the day's patients came.
fn Auditor.check_level(self, site: Int, kind: Int, events: [Event]) {
  arrival = @today + @plan.sites[site].shipping_days
  if not @shelf(0, kind).any(unit => unit.expires >= arrival) { return }

  held = @records.count(
    record => record.unit.kind == kind and record.unit.expires >= arrival and match record.state {
      :stocked(at) => at == site
      :traveling(to, due, _) => to == site and due <= arrival
      :gone => false
    }
  )
  used = events.count(
    event => event is :issued(at, _, unit)
      and at == site
      and unit.kind == kind
      and unit.expires >= arrival
  )
  expect held + used >= @plan.level(site, kind, @today).units
}

// An urgent unit goes by a route that the policy lists, is needed, and does its lender no harm.
fn Auditor.check_urgent(edit self, journey: Journey, is_closed: [Bool]) {
  Journey { unit, from, to, due, mode } = journey
  expect from != to and unit.expires >= due
  expect mode == :flown or not (is_closed[from] or is_closed[to])
  expect @count_toward_floor(journey, is_closed[to]) < @plan.sites[to].shelves[unit.kind].floor

  covered = @cover(from)
  @move(unit, :stocked(from), :traveling(to, due, mode))
  expect @cover(from) == covered

  left = @shelf(from, unit.kind).count(other => other.expires >= due)
  expect left >= @plan.sites[from].shelves[unit.kind].floor
  expect any source in @plan.sites[to].shelves[unit.kind].sources {
    (source.from, @today + source.shipping_days, source.by_air) == (from, due, mode == :flown)
      and left >= source.keep
  }
}

fn Auditor.count_toward_floor(self, journey: Journey, is_closed: Bool) -> Int {
  @records
    .filter(record => record.unit.kind == journey.unit.kind and record.unit.expires >= journey.due)
    .count(record => match record.state {
      :stocked(at) => at == journey.to
      :traveling(to, _, :flown) => to == journey.to
      :traveling(to, _, :rushed) => to == journey.to and not is_closed
      :traveling(to, due, :ordinary) => to == journey.to and not is_closed and due <= journey.due
      :gone => false
    })
}

// For each kind of patient, whether the site sees them and has a unit for them.
fn Auditor.cover(self, site: Int) -> List<Bool> {
  List.filled_by(
    kind_count,
    kind => @plan.sites[site].shelves[kind].patients_per_day > 0.0
      and not @candidates(site, kind).is_empty(),
  )
}

fn Auditor.check(edit self, event: Event, is_closed: [Bool], trips: [(Int, Int)]) {
  match event {
    :collected(unit) => {
      expect unit.id == @records.size
        and unit.expires == @today + @plan.kinds[unit.kind].shelf_life_days
      @records.push(Record { unit, state: :stocked(0) })
    }
    :shipped(journey) if journey.mode != :ordinary => @check_urgent(journey, is_closed)
    :shipped(journey) => {
      due = @today + @plan.trip_days(journey.from, journey.to, journey.unit.kind)
      expect not is_closed[journey.from]
        and not is_closed[journey.to]
        and journey.unit.expires >= due
      @move(journey.unit, :stocked(journey.from), :traveling(journey.to, due, :ordinary))
      expect trips.has((journey.from, journey.to))
      if journey.from != 0 {
        expect @plan.sites[journey.from].shelves[journey.unit.kind].returns is some(rule)
          and journey.to == rule.to
          and journey.unit.expires <= @today + rule.days_left
        left = @shelf(journey.from, journey.unit.kind).count(unit => unit.expires >= due)
        expect left >= @plan.level(journey.from, journey.unit.kind, @today).units
        expect left >= @plan.sites[journey.from].shelves[journey.unit.kind].floor
      }
    }
    :arrived(journey) => {
      expect journey.due <= @today and (journey.mode == :flown or not is_closed[journey.to])
      @move(journey.unit, :traveling(journey.to, journey.due, journey.mode), :stocked(journey.to))
    }
    :issued(site, wanted, unit) => {
      candidates = @candidates(site, wanted)
      expect unit.expires >= @today and candidates.has(unit)
      expect candidates.all(other => unit.expires <= other.expires)
      @move(unit, :stocked(site), :gone)
    }
    :discarded(discard) => {
      state = @records[discard.unit.id].state
      expect discard.unit.expires == @today - 1
      expect if discard.was_traveling {
        state is :traveling(to, _, _) and to == discard.site
      } else {
        state == :stocked(discard.site)
      }

      @move(discard.unit, state, :gone)
    }
    :short(patient) => expect @candidates(patient.site, patient.kind).is_empty()
    :uncovered(site) => {
      shelves = @plan.sites[site].shelves
      expect any kind, shelf in shelves {
        shelf.patients_per_day > 0.0 and @candidates(site, kind).is_empty()
      }
    }
  }
}

test "every policy keeps the rules, on any network" (seed: Seed) {
  plan = Plan.draw()
  scenario = Scenario.read(plan.file())
  var auditor = Auditor { plan }

  // This world never meets the policy, so the run has to be on the days that the seed alone gives.
  var world = World(scenario.network, scenario.closures, seed)
  simulation.run(scenario, scenario.policies[0], seed, (bank, events) => {
    auditor.check_day(world.draw(bank.today), events)
  })
}
