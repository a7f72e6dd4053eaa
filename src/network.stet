// The products, the hospitals and their demand: all that's the same under every policy.
import json { Json }
import ./bank { Site, center }
import ./input { Count, Invalid, Name, PositiveCount, Rate, check_distinct, rounding_error }
import ./issuing { Compatibility }
import ./stock { Kind }

// These entries are written in the scenario file, where things refer to each other by name.

pub data ProductEntry is Json {
  name: Name,
  shelf_life_days: Count,
  types: List<TypeEntry>,
  scarce: List<Name>? = none,
}

pub data TypeEntry is Json {
  name: Name,
  collected_per_day: Rate,
  patient_share: Rate = 0.0,
  accepts: List<Name> = [],
}

pub data HospitalEntry is Json { name: Name, shipping_days: Count, demand: List<DemandEntry> }

pub data DemandEntry {
  product: Name,
  blood_type: Name? = none,
  patients_per_day: Rate,
  units_per_patient: PositiveCount = 1,
}

pub DemandEntry is Json { blood_type as "type" }

// The simulation uses these, where kinds and sites are positions in the Network's lists.

pub data BloodType {
  product: Name,
  name: Name,
  shelf_life_days: Size,
  collected_per_day: F64,
  is_scarce: Bool = false,
}

pub data Demand { kind: Kind, patients_per_day: F64, units_per_patient: Size }

pub data Facility { name: Text, shipping_days: Size, demand: List<Demand> }

// The first site is the center, and the rest are hospitals.
pub data Network { kinds: List<BloodType>, table: Compatibility, sites: List<Facility> }

pub fn Network.new(products: [ProductEntry], hospitals: [HospitalEntry]) -> Network {
  check_distinct("products", products.map(product => product.name))
  check_distinct("hospitals", hospitals.map(hospital => hospital.name))

  var network = Network {
    kinds: [],
    table: Compatibility { substitutes: [] },
    sites: [Facility { name: "center", shipping_days: 0, demand: [] }],
  }

  for product in products { network.add_product(product) }
  for hospital in hospitals { network.add_hospital(hospital, products) }
  for product in products { network.mark_scarce(product) }
  network
}

pub fn Network.hospital_named(self, place: Str, name: Str) -> Site {
  site = @sites.find_where(site => site.name == name) else center
  if site == center {
    fail Invalid { place, reason: "there's no hospital \"{name}\"" }
  }

  site
}

pub fn Network.site_named(self, place: Str, name: Str) -> Site {
  if name == @sites[center].name { center } else { @hospital_named(place, name) }
}

pub fn BloodType.label(self) -> Text { "{@product} {@name}" }

// The mean number of units of this kind that the site's patients need in a day.
pub fn Facility.units_per_day(self, kind: Kind) -> F64 {
  @demand
    .filter(demand => demand.kind == kind)
    .sum(demand => demand.patients_per_day * F64(demand.units_per_patient))
}

fn Network.kind_named(self, place: Str, product: Str, name: Str) -> Kind {
  @kinds.find_where(kind => kind.product == product and kind.name == name)
    else fail Invalid { place, reason: "\"{product}\" has no type \"{name}\"" }
}

fn Network.add_product(edit self, product: ProductEntry) {
  place = "product \"{product.name}\""
  if product.types.is_empty() { fail Invalid { place, reason: "it has no types" } }
  check_distinct(place, product.types.map(entry => entry.name))

  for entry in product.types {
    @kinds.push(BloodType {
      product: product.name,
      name: entry.name,
      shelf_life_days: product.shelf_life_days,
      collected_per_day: entry.collected_per_day,
    })
  }

  for entry in product.types {
    substitutes = entry.accepts.map(name => @kind_named(place, product.name, name))
    @table.substitutes.push(substitutes)
  }
}

fn Network.add_hospital(edit self, hospital: HospitalEntry, products: [ProductEntry]) {
  place = "hospital \"{hospital.name}\""
  if hospital.name == @sites[center].name {
    fail Invalid { place, reason: "that name is kept for the center" }
  }

  demand = hospital.demand.flat_map(entry => @demand_by_kind(place, entry, products))
  @sites.push(Facility { name: hospital.name, shipping_days: hospital.shipping_days, demand })
}

// Demand that names no type is divided among the product's types by their shares of patients.
fn Network.demand_by_kind(
  self,
  place: Str,
  entry: DemandEntry,
  products: [ProductEntry],
) -> List<Demand> {
  product = products.first_where(product => product.name == entry.product)
    else fail Invalid { place, reason: "there's no product \"{entry.product}\"" }
  units_per_patient = entry.units_per_patient

  if entry.blood_type is some(name) {
    kind = @kind_named(place, product.name, name)
    return [Demand { kind, patients_per_day: entry.patients_per_day, units_per_patient }]
  }

  all_shares = product.types.sum(blood_type => blood_type.patient_share)
  if all_shares == 0.0 {
    fail Invalid {
      place,
      reason: "its demand names no type, and no type of \"{product.name}\" has a patient_share",
    }
  }

  product.types.map(blood_type => Demand {
    kind: @kind_named(place, product.name, blood_type.name),
    patients_per_day: entry.patients_per_day * (blood_type.patient_share / all_shares),
    units_per_patient,
  })
}

fn Network.mark_scarce(edit self, product: ProductEntry) {
  scarce = match product.scarce {
    some(names) => names.map(name => @kind_named("product \"{product.name}\"", product.name, name))
    none => @least_supplied(product.name)
  }

  for kind in scarce { @kinds[kind].is_scarce = true }
}

// Of the product's types that are both collected and needed, takes those with the least collected
// for each unit that's needed, and of those, the ones that are collected least.
fn Network.least_supplied(self, product: Str) -> List<Kind> {
  var supplies = List<(Kind, F64)>()
  for kind, blood_type in @kinds {
    needed = @sites.sum(site => site.units_per_day(kind))
    if blood_type.product == product and blood_type.collected_per_day > 0.0 and needed > 0.0 {
      supplies.push((kind, blood_type.collected_per_day / needed))
    }
  }

  (_, least) = supplies.min_by(((_, supply)) => supply) else return []
  tied = supplies
    .filter(((_, supply)) => supply <= least * (1.0 + rounding_error))
    .map(((kind, _)) => kind)
  tied.filter(
    kind => tied.all(other => @kinds[kind].collected_per_day <= @kinds[other].collected_per_day)
  )
}
