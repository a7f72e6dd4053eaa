// The rules that each of a day's events has to keep. Only claims use this.
import ./bank { Bank, Site, center }
import ./dispatch
import ./network { Network }
import ./policy { Policy }
import ./returns
import ./simulation { Event }
import ./stock { Day, Kind }
import ./world { Patient }

// A unit only leaves if the roads at both ends are open, and it will be in date when its shipping
// time is up. It only arrives once it's due, and if the road at the far end is open.
pub spec fn travels_by_rule(
  event: Event,
  network: Network,
  policy: Policy,
  today: Day,
  is_closed: [Bool],
) -> Bool {
  match event {
    :shipped(journey) => is_closed.get(journey.to) == false
      and journey.due <= journey.unit.expires
      and if journey.from == center {
        dispatch.is_from_center(journey, network, today)
      } else {
        is_closed.get(journey.from) == false and returns.is_by_rule(journey, policy, today)
      }
    :arrived(journey) => journey.due <= today and is_closed.get(journey.to) == false
    else => true
  }
}

// How many units these patients need, of those that have this kind and are at this hospital.
pub spec fn units_needed(patients: [Patient], site: Site, kind: Kind) -> Int {
  patients.sum(patient => need(patient, site, kind))
}

// How many of those were issued or counted short.
pub spec fn units_answered(events: [Event], site: Site, kind: Kind) -> Int {
  events.sum(event => match event {
    :issued(at, wanted, _) => Int(at == site and wanted == kind)
    :short(patient) => need(patient, site, kind)
    else => 0
  })
}

spec fn need(patient: Patient, site: Site, kind: Kind) -> Int {
  if patient.site == site and patient.kind == kind { patient.units } else { 0 }
}
