// Plays days under one policy, and says what happened on each.
import ./bank { Bank, Discard, Journey, Site, is_held_up }
import ./day_rules {
  awaits_exact_match, has_nothing_for, has_substitutes, is_dated_by_rule, is_substitution,
  shelf_size, travels_by_rule, treats_by_rule, units_answered, units_needed,
}
import ./restocking
import ./ledger { is_record, is_step }
import ./network { Network }
import ./policy { Policy }
import ./returns
import ./scenario { Scenario }
import ./stock { Day, Kind, Unit }
import ./timetable { Timetable }
import ./urgent
import ./world { Conditions, Patient, Seed, World }

pub type Event =
  | collected(Unit)
  | shipped(Journey)
  | arrived(Journey)
  | issued(site: Site, wanted: Kind, unit: Unit)
  | discarded(Discard)
  | short(Patient)   // Its `units` are those that the patient didn't get.
  | uncovered(Site)  // The hospital had nothing for some type of patient, whether or not one came.

pub type Simulation {
  network: read Network,
  policy: read Policy,
  pub readonly bank: Bank,
  timetable: Timetable,
}

pub fn Simulation.new(network: Network, policy: Policy, first_day: Day) -> Simulation {
  Simulation {
    network,
    policy,
    bank: Bank(first_day - 1, network.table, network.sites.size),
    timetable: Timetable(policy),
  }
}

// Plays the whole scenario, with its warm-up. `on_day` sees each day's events, and the bank as that
// day ends.
pub fn run<E>(scenario: Scenario, policy: Policy, seed: Seed, on_day: fn(Bank, [Event]) fails E) {
  var world = World(scenario.network, scenario.closures, seed)
  var simulation = Simulation(scenario.network, policy, scenario.warm_up_day)
  for day in scenario.warm_up_day..=scenario.last_day {
    events = simulation.play_day(world.draw(day))
    on_day(simulation.bank, events)
  }
}

pub fn Simulation.play_day(edit self, conditions: Conditions) -> List<Event> {
  // The events, which are all that the reports count, are what the bank really did.
  claim @bank.today == old @bank.today + 1 and is_record(result, old @bank, @bank)

  claim every event in result { is_dated_by_rule(event, @network, @bank.today) }
  claim every event in result {
    travels_by_rule(event, @network, @policy, @bank.today, conditions.is_closed)
  }

  // Only a closed road at the far end holds up a unit that's due, and never one that's flown.
  claim every journey in @bank.traveling {
    journey.due > @bank.today or is_held_up(journey, conditions.is_closed)
  }

  // Every unit that a patient needs is either issued or counted short.
  claim every site: Site, kind: Kind {
    units_answered(result, site, kind) == units_needed(conditions.patients, site, kind)
  }

  // Each patient is treated by the table, and by the reserves of their own hospital.
  claim every event in result { treats_by_rule(event, @bank, @policy) }

  var events = @start_day()
  events.append(@collect(conditions.collected))
  events.append(@transport(conditions.is_closed))
  events.append(@check_cover())
  events.append(@treat(conditions.patients))
  events
}

fn Simulation.start_day(edit self) -> List<Event> {
  claim @bank.today == old @bank.today + 1 and is_record(result, old @bank, @bank)
  claim every event in result { event is :discarded(_) }

  @bank.next_day().map(discard => Event.discarded(discard))
}

fn Simulation.collect(edit self, counts: [Size]) -> List<Event> {
  claim is_step(result, old @bank, @bank)
  claim every event in result { event is :collected(_) }
  claim every event in result { is_dated_by_rule(event, @network, @bank.today) }

  var events = List<Event>()
  for kind, count in counts {
    invariant is_step(events, old @bank, @bank)

    for _ in 0..count {
      invariant is_step(events, old @bank, @bank)

      events.push(:collected(@bank.collect(kind, @network.kinds[kind].shelf_life_days)))
    }
  }

  events
}

fn Simulation.transport(edit self, is_closed: [Bool]) -> List<Event> {
  claim is_step(result, old @bank, @bank)
  claim every event in result { event is :shipped(_) | :arrived(_) }
  claim every event in result {
    travels_by_rule(event, @network, @policy, @bank.today, is_closed)
  }

  claim every journey in @bank.traveling {
    journey.due > @bank.today or is_held_up(journey, is_closed)
  }

  var events = @deliver(is_closed)
  events.append(@ship(is_closed))
  events.append(@deliver(is_closed))  // Some shipments take no days.
  events
}

fn Simulation.deliver(edit self, is_closed: [Bool]) -> List<Event> {
  claim is_step(result, old @bank, @bank)
  claim every event in result {
    travels_by_rule(event, @network, @policy, @bank.today, is_closed)
  }

  arrived = @bank.deliver(is_closed)
  proof ledger.arrivals_add_up(arrived)
  arrived.map(journey => Event.arrived(journey))
}

fn Simulation.ship(edit self, is_closed: [Bool]) -> List<Event> {
  claim is_step(result, old @bank, @bank)
  claim every event in result {
    travels_by_rule(event, @network, @policy, @bank.today, is_closed)
  }

  trips = @timetable.set_out(@bank.today, is_closed)

  // Returns and urgent units go first, so that the center can allow for them.
  returned = returns.send_back(edit @bank, @policy, trips)
  urgently_sent = urgent.send(edit @bank, @network, @policy, is_closed)
  restocked = restocking.restock(edit @bank, @network, @policy, trips)
  journeys = returned + urgently_sent + restocked
  prove @bank.has_shipped(old @bank, journeys)
  proof ledger.shipments_are_a_step(journeys, old @bank, @bank)
  journeys.map(journey => Event.shipped(journey))
}

// A remote hospital sees so few patients that its shortages say little about how exposed it was.
fn Simulation.check_cover(self) -> List<Event> {
  claim is_step(result, @bank, @bank)
  claim every event in result { event is :uncovered(_) }
  claim every site: Site {
    result.count_of(:uncovered(site)) == Int(day_rules.is_uncovered(@bank, @network, @policy, site))
  }

  var events = List<Event>()
  for site, facility in @network.sites {
    invariant every done: Site {
      events.count_of(:uncovered(done))
        == Int(done < site and day_rules.is_uncovered(@bank, @network, @policy, done))
    }

    reserves = @policy.sites[site].reserves
    is_uncovered = facility.demand.any(
      demand => demand.patients_per_day > 0.0 and @bank.choose(site, demand.kind, reserves) is none
    )
    if is_uncovered { events.push(:uncovered(site)) }
  }

  events
}

// All of the day's exact matches are issued first, so that a substitute never takes a unit from a
// patient of its own type.
fn Simulation.treat(edit self, patients: [Patient]) -> List<Event> {
  claim is_step(result, old @bank, @bank)
  claim every event in result { event is :issued(_, _, _) | :short(_) }
  claim @bank.traveling == old @bank.traveling
  claim every site: Site, kind: Kind {
    units_answered(result, site, kind) == units_needed(patients, site, kind)
  }

  claim every event in result { treats_by_rule(event, @bank, @policy) }

  var events = List<Event>(), waiting = copy patients
  events.reserve(patients.size)
  for at, edit patient in waiting {
    invariant is_step(events, old @bank, @bank)
    invariant every site: Site, kind: Kind {
      units_answered(events, site, kind) + units_needed(waiting, site, kind)
        == units_needed(patients, site, kind)
    }

    invariant every event in events { treats_by_rule(event, @bank, @policy) }
    invariant every event in events { event is :issued(_, _, _) | :short(_) }
    invariant not has_substitutes(events)
    invariant every done in waiting[..at] { not awaits_exact_match(@bank, done) }

    exact = min(patient.units, @bank.stocks[patient.site].shelves[patient.kind].size)
    patient.units -= @issue(Patient { ..patient, units: exact }, edit events)
  }

  for at, patient in waiting {
    invariant is_step(events, old @bank, @bank)
    invariant every site: Site, kind: Kind {
      units_answered(events, site, kind) + units_needed(waiting[at..], site, kind)
        == units_needed(patients, site, kind)
    }

    invariant every event in events { treats_by_rule(event, @bank, @policy) }
    invariant every event in events { event is :issued(_, _, _) | :short(_) }
    invariant every other in waiting { not awaits_exact_match(@bank, other) }

    missing = patient.units - @issue(patient, edit events)
    prove every short: Patient { is_step([Event.short(short)], @bank, @bank) }
    if missing > 0 { events.push(:short(Patient { ..patient, units: missing })) }
  }

  events
}

// Returns how many units the patient got.
fn Simulation.issue(edit self, patient: Patient, edit events: List<Event>) -> Size {
  proved require every event in events { treats_by_rule(event, @bank, @policy) }

  // An exact match that came after a substitute could take a unit that had been counted as held.
  proved require not (has_substitutes(events) and awaits_exact_match(@bank, patient))

  // The planner's rules: each patient is treated by the table and the reserves, and the events
  // record what the bank did.
  claim every event in events { treats_by_rule(event, @bank, @policy) }
  claim every start: Bank {
    if is_step(old events, start, old @bank) { is_step(events, start, @bank) }
  }

  // The planner's rules: a patient gets no more than they need, each unit counts for them, and they
  // only get less if nothing is left for them.
  claim result <= patient.units
  claim every site: Site, kind: Kind {
    units_answered(events, site, kind) - units_answered(old events, site, kind)
      == if site == patient.site and kind == patient.kind { result } else { 0 }
  }

  claim if result < patient.units { has_nothing_for(@bank, @policy, patient.site, patient.kind) }

  // The planner's rule: the patient's own shelf is emptied before they get a substitute.
  spec exact = shelf_size(old @bank, patient.site, patient.kind)
  claim result >= min(patient.units, exact)
  claim shelf_size(@bank, patient.site, patient.kind) == max(exact - result, 0)

  // The rest only serve the proof of `treat`, which needs to know when substitutes began, that an
  // empty shelf stays empty, and which events were added.
  claim has_substitutes(events) == (has_substitutes(old events) or result > exact)
  claim every site: Site, kind: Kind {
    shelf_size(@bank, site, kind) <= shelf_size(old @bank, site, kind)
  }

  claim every event in events { event is :issued(_, _, _) or (old events).has(event) }

  for given in 0..patient.units {
    invariant every start: Bank {
      if is_step(old events, start, old @bank) { is_step(events, start, @bank) }
    }

    invariant has_substitutes(events) == (has_substitutes(old events) or given > exact)
    invariant shelf_size(@bank, patient.site, patient.kind) == max(exact - given, 0)

    event = @issue_one(patient.site, patient.kind) else return given
    events.push(event)
  }

  patient.units
}

// Returns none if the hospital has nothing that the patient may have.
fn Simulation.issue_one(edit self, site: Site, wanted: Kind) -> Event? {
  // The planner's rules: a patient is treated by the table and the reserves, the event records what
  // the bank did, and they only go without if nothing is left for them.
  claim if result is some(event) { treats_by_rule(event, @bank, @policy) }
  claim if result is some(event) { is_step([event], old @bank, @bank) }
  spec has_exact = shelf_size(old @bank, site, wanted) > 0
  claim if result is none {
    identical(@bank, old @bank) and not has_exact and has_nothing_for(@bank, @policy, site, wanted)
  }

  // The rest only serve the proof of `issue`, which needs to know which shelf the unit left, and
  // that the day's earlier events still keep the rules.
  claim if result is some(event) {
    event is :issued(at, needed, given)
      and (at, needed) == (site, wanted)
      and (given.kind == wanted) == has_exact
      and every other: Site, kind: Kind {
        shelf_size(@bank, other, kind)
          == shelf_size(old @bank, other, kind) - Int(other == site and kind == given.kind)
      }
  }

  claim every earlier: Event {
    if treats_by_rule(earlier, old @bank, @policy)
        and not (is_substitution(earlier) and has_exact) {
      treats_by_rule(earlier, @bank, @policy)
    }
  }

  prove if @bank.shelf(site, wanted).first() is some(exact) {
    exact.kind == wanted and @bank.copies_at(site, exact) > 0
  }

  unit = try @bank.issue(site, wanted, @policy.sites[site].reserves)
  proof day_rules.issue_keeps_rules(old @bank, @bank, @policy, site, wanted, unit)
  :issued(site, wanted, unit)
}
