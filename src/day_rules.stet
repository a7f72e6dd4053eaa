// The rules that each of a day's events has to keep. Only claims use this.
import ./bank { Bank, Site, center }
import ./restocking
import ./issuing { Rules, comes_before }
import ./network { Network }
import ./policy { Policy }
import ./returns
import ./shelf { good_on }
import ./simulation { Event }
import ./stock { Day, Kind, Unit }
import ./urgent
import ./world { Patient }

// A unit only leaves if it will be in date when its shipping time is up, and only arrives once it's
// due. Unless it's on a flight that the policy lists, it needs the roads at both ends open to
// leave, and the far one to arrive.
pub spec fn travels_by_rule(
  event: Event,
  network: Network,
  policy: Policy,
  today: Day,
  is_closed: [Bool],
) -> Bool {
  match event {
    :shipped(journey) if journey.mode is not :ordinary =>
      urgent.is_by_rule(journey, policy, today, is_closed)
    :shipped(journey) => is_closed.get(journey.to) == false
      and journey.due <= journey.unit.expires
      and if journey.from == center {
        restocking.is_from_center(journey, network, today)
      } else {
        is_closed.get(journey.from) == false and returns.is_by_rule(journey, policy, today)
      }
    :arrived(journey) =>
      journey.due <= today and (journey.mode is :flown or is_closed.get(journey.to) == false)
    else => true
  }
}

// How many units these patients need, of those that have this kind and are at this hospital.
pub spec fn units_needed(patients: [Patient], site: Site, kind: Kind) -> Int {
  patients.sum(patient => need(patient, site, kind))
}

// How many of those were issued or counted short.
pub spec fn units_answered(events: [Event], site: Site, kind: Kind) -> Int {
  events.sum(event => match event {
    :issued(at, wanted, _) => Int(at == site and wanted == kind)
    :short(patient) => need(patient, site, kind)
    else => 0
  })
}

spec fn need(patient: Patient, site: Site, kind: Kind) -> Int {
  if patient.site == site and patient.kind == kind { patient.units } else { 0 }
}

// Whether the table, and this hospital's own reserves, let a patient there have this unit today,
// when its shelf has this many others that are at least as fresh.
pub spec fn would_allow(
  bank: Bank,
  policy: Policy,
  site: Site,
  wanted: Kind,
  unit: Unit,
  others_as_fresh: Int,
) -> Bool {
  policy.sites.get(site) is some(plan)
    and Rules { table: bank.table, reserves: plan.reserves, today: bank.today }.allow(
      wanted, unit, others_as_fresh,
    )
}

// The same, going by what's on that shelf now.
spec fn is_allowed(bank: Bank, policy: Policy, site: Site, wanted: Kind, unit: Unit) -> Bool {
  would_allow(bank, policy, site, wanted, unit, bank.others_as_fresh(site, unit))
}

pub spec fn has_nothing_for(bank: Bank, policy: Policy, site: Site, wanted: Kind) -> Bool {
  every unit: Unit {
    if bank.copies_at(site, unit) > 0 { not is_allowed(bank, policy, site, wanted, unit) }
  }
}

// A patient's unit was in date and allowed, and neither it nor a better one is left at their
// hospital. If they went short, nothing that's allowed is left there. `bank` is from later on the
// same day. So unless a substitute was near its expiry, its shelf still has the last units that its
// reserve holds.
pub spec fn treats_by_rule(event: Event, bank: Bank, policy: Policy) -> Bool {
  opaque
  match event {
    :issued(site, wanted, given) => given.expires >= bank.today
      and bank.copies_at(site, given) == 0
      and is_allowed(bank, policy, site, wanted, given)
      and every left: Unit {
        if bank.copies_at(site, left) > 0 and is_allowed(bank, policy, site, wanted, left) {
          not comes_before(left, given, wanted)
        }
      }
    :short(patient) =>
      patient.units > 0 and has_nothing_for(bank, policy, patient.site, patient.kind)
    else => true
  }
}

// Whether a hospital has nothing for one of the types of patient that may come there.
pub spec fn is_uncovered(bank: Bank, network: Network, policy: Policy, site: Site) -> Bool {
  network.sites.get(site) is some(facility) and any demand in facility.demand {
    demand.patients_per_day > 0.0 and has_nothing_for(bank, policy, site, demand.kind)
  }
}

// A new unit is good for its product's shelf life, counted from today.
pub spec fn is_dated_by_rule(event: Event, network: Network, today: Day) -> Bool {
  if event is :collected(unit) {
    network.kinds.get(unit.kind) is some(kind) and unit.expires == today + kind.shelf_life_days
  } else {
    true
  }
}

pub spec fn is_substitution(event: Event) -> Bool {
  event is :issued(_, wanted, given) and given.kind != wanted
}

pub spec fn has_substitutes(events: [Event]) -> Bool {
  events.count(event => is_substitution(event)) > 0
}

pub spec fn shelf_size(bank: Bank, site: Site, kind: Kind) -> Int {
  opaque

  claim result >= 0

  bank.shelf(site, kind).size
}

pub spec fn awaits_exact_match(bank: Bank, patient: Patient) -> Bool {
  patient.units > 0 and shelf_size(bank, patient.site, patient.kind) > 0
}

// Issuing a shelf's oldest unit can't put an earlier event in the wrong, as long as no exact match
// comes after a substitute.
pub proof fn issue_keeps_rules(
  before: Bank,
  bank: Bank,
  policy: Policy,
  site: Site,
  wanted: Kind,
  given: Unit,
) {
  require bank.today == before.today and bank.table == before.table
  require is_allowed(before, policy, site, wanted, given)
  require before.shelf(site, given.kind).first() == given
  require every other: Site, kind: Kind {
    shelf = before.shelf(other, kind)
    bank.shelf(other, kind)
      == if other == site and kind == given.kind { shelf.without(0) } else { shelf }
  }

  claim every event: Event {
    if treats_by_rule(event, before, policy)
        and not (is_substitution(event) and given.kind == wanted) {
      treats_by_rule(event, bank, policy)
    }
  }

  claim bank.copies_at(site, given) == 0 and is_allowed(bank, policy, site, wanted, given)
  claim every other: Site, unit: Unit {
    good_on(bank.shelf(other, unit.kind), unit.expires)
      <= good_on(before.shelf(other, unit.kind), unit.expires)
  }

  prove every other: Site, unit: Unit {
    bank.copies_at(other, unit) <= before.copies_at(other, unit)
  }

  prove every other: Site, unit: Unit {
    good_on(bank.shelf(other, unit.kind), unit.expires)
      == good_on(before.shelf(other, unit.kind), unit.expires)
        - Int(other == site and unit.kind == given.kind and given.expires >= unit.expires)
  }

  prove every unit: Unit {
    if unit.kind == given.kind and unit.expires <= given.expires {
      good_on(before.shelf(site, unit.kind), unit.expires) == before.shelf(site, given.kind).size
    }
  }
}
