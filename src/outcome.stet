// Adds up the events of one run.
import ./bank { Bank, Mode, Site, center }
import ./network { Network }
import ./policy { Policy }
import ./scenario { Scenario }
import ./simulation { Event }
import ./stock { Kind }
import ./world { Seed }

// These count units, unless their names say otherwise. Their names and order don't affect the
// planner's CSV, whose columns are listed in `csv_numbers` in report.stet.
pub type Measure =
  | collected
  | needed
  | short
  | patients_short
  | uncovered_days
  | issued
  | substitutes
  | expired
  | shipments
  | returned
  | scarce_issued
  | scarce_substitutes
  | scarce_expired
  | urgent_by_road  // This counts shipments.
  | flights
  | urgent_units  // These count for the site that they go to.
  | urgent_out    // The same units, for the site that they leave.

pub type Counts { values: List<Int> }

pub fn Counts.new() -> Counts { Counts { values: List.filled(Measure.all.size, 0) } }

pub fn Counts.get(self, measure: Measure) -> Int { @values[Int(measure)] }

fn Counts.add(edit self, measure: Measure, amount: Int) { @values[Int(measure)] += amount }

// The units that haven't yet been issued or discarded.
pub data Census { stocked: Int = 0, traveling: Int = 0 }

// By kind, a need or a shortage counts for the patient's type, and the rest for the unit's.
pub data Outcome {
  seed: Seed,
  by_site: List<Counts>,
  by_kind: List<Counts>,
  opening: Census = Census {},  // As the warm-up ended.
  closing: Census = Census {},
}

pub fn simulate_outcome(scenario: Scenario, policy: Policy, seed: Seed) -> Outcome {
  var outcome = Outcome(scenario.network, seed)
  simulation.run(scenario, policy, seed, (bank, events) => {
    if bank.today >= scenario.first_day { outcome.add_day(scenario.network, events) }
    if bank.today == scenario.first_day - 1 { outcome.opening = census(bank) }
    if bank.today == scenario.last_day { outcome.closing = census(bank) }
  })

  outcome
}

pub fn Outcome.total(self, measure: Measure) -> Int { @by_site.sum(counts => counts.get(measure)) }

fn Outcome.new(network: Network, seed: Seed) -> Outcome {
  Outcome {
    seed,
    by_site: List.filled(network.sites.size, Counts()),
    by_kind: List.filled(network.kinds.size, Counts()),
  }
}

fn census(bank: Bank) -> Census {
  Census { stocked: bank.stocks.sum(stock => stock.size()), traveling: bank.traveling.size }
}

fn Outcome.add_day(edit self, network: Network, events: [Event]) {
  var routes = Set<(Site, Site, Mode)>()
  for event in events {
    match event {
      :collected(unit) => @add(:collected, center, unit.kind)
      :shipped(journey) => {
        routes.add((journey.from, journey.to, journey.mode))
        match journey.mode {
          :ordinary => if journey.from != center {
            @add(:returned, journey.from, journey.unit.kind)
          }
          :rushed | :flown => {
            @add(:urgent_units, journey.to, journey.unit.kind)
            @add(:urgent_out, journey.from, journey.unit.kind)
          }
        }
      }
      :arrived(_) => {}
      :issued(site, wanted, unit) => {
        is_scarce = network.kinds[unit.kind].is_scarce
        @add(:needed, site, wanted)
        @add(:issued, site, unit.kind)
        if is_scarce { @add(:scarce_issued, site, unit.kind) }
        if unit.kind != wanted { @add(:substitutes, site, unit.kind) }
        if unit.kind != wanted and is_scarce { @add(:scarce_substitutes, site, unit.kind) }
      }
      :discarded(discard) => {
        kind = discard.unit.kind
        @add(:expired, discard.site, kind)
        if network.kinds[kind].is_scarce { @add(:scarce_expired, discard.site, kind) }
      }
      :short(patient) => {
        @add(:needed, patient.site, patient.kind, patient.units)
        @add(:short, patient.site, patient.kind, patient.units)
        @add(:patients_short, patient.site, patient.kind)
      }
      :uncovered(site) => @by_site[site].add(:uncovered_days, 1)
    }
  }

  // All that leaves one site for another on one day, by one mode, is one shipment. It's counted
  // where it's going.
  for (_, to, mode) in routes {
    @by_site[to].add(:shipments, 1)
    if mode is :rushed { @by_site[to].add(:urgent_by_road, 1) }
    if mode is :flown { @by_site[to].add(:flights, 1) }
  }
}

fn Outcome.add(edit self, measure: Measure, site: Site, kind: Kind, amount: Int = 1) {
  @by_site[site].add(measure, amount)
  @by_kind[kind].add(measure, amount)
}
