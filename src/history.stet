// Writes a run's events as CSV, so that any unit can be followed from donor to patient.
import csv
import time
import ./bank { Site, center }
import ./network { Network }
import ./simulation { Event }
import ./stock { Day, Kind, Unit }

const columns: List<Text> = [
  "date", "event", "site", "other_site", "product", "unit", "type", "expires", "patient_type",
  "units_short",
]

data Row {
  event: Str,
  site: Site,
  other_site: Site? = none,  // Where a shipment is going, or where it came from.
  unit: Unit? = none,
  wanted: Kind? = none,
  units_short: Size? = none,
}

pub fn header() -> Text { "{columns.join(",")}\n" }

// With `only_unit`, this leaves out the events of other units, and those that have no unit.
pub fn day_as_csv(network: Network, day: Day, events: [Event], only_unit: Size?) -> Text {
  var writer = csv.Writer.for_people(',', line_ending: :lf)
  for event in events {
    row = row_for(event)
    if only_unit is none or row.unit?.id == only_unit { writer.write_row(row.cells(network, day)) }
  }

  writer.take_text()
}

fn row_for(event: Event) -> Row {
  match event {
    :collected(unit) => Row { event: "collected", site: center, unit }
    :shipped(journey) => Row {
      event: match journey.mode {
        :ordinary => "shipped"
        :rushed => "rushed"
        :flown => "flown"
      },
      site: journey.from,
      other_site: journey.to,
      unit: journey.unit,
    }
    :arrived(journey) => Row {
      event: "arrived",
      site: journey.to,
      other_site: journey.from,
      unit: journey.unit,
    }
    :issued(site, wanted, unit) => Row { event: "issued", site, unit, wanted }
    :discarded(discard) => Row {
      event: if discard.was_traveling { "discarded_on_the_way" } else { "discarded" },
      site: discard.site,
      unit: discard.unit,
    }
    :short(patient) => Row {
      event: "short",
      site: patient.site,
      wanted: patient.kind,
      units_short: patient.units,
    }
    :uncovered(site) => Row { event: "uncovered", site }
  }
}

fn Row.cells(self, network: Network, day: Day) -> List<Text> {
  [
    date_text(day),
    @event,
    network.sites[@site].name,
    cell(@other_site, site => network.sites[site].name),
    cell(@unit?.kind else @wanted, kind => network.kinds[kind].product),
    cell(@unit, unit => "{unit.id}"),
    cell(@unit, unit => network.kinds[unit.kind].name),
    cell(@unit, unit => date_text(unit.expires)),
    cell(@wanted, kind => network.kinds[kind].name),
    cell(@units_short, units => "{units}"),
  ]
}

fn cell<T>(value: T?, show: fn(T) -> Text) -> Text {
  if value is some(present) { show(present) } else { "" }
}

fn date_text(day: Day) -> Text { "{time.Date.from_day_number(day)}" }
