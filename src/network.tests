const products_json = `
  [
    {"name": "red", "shelf_life_days": 42, "types": [
      {"name": "O+", "collected_per_day": 6, "patient_share": 75, "accepts": ["O-"]},
      {"name": "O-", "collected_per_day": 1, "patient_share": 25}
    ]},
    {"name": "platelets", "shelf_life_days": 7, "types": [
      {"name": "O-", "collected_per_day": 1, "accepts": ["O+"]},
      {"name": "O+", "collected_per_day": 1}
    ]}
  ]
  `

const hospitals_json = `
  [
    {"name": "City", "shipping_days": 0, "demand": [
      {"product": "red", "patients_per_day": 2, "units_per_patient": 2},
      {"product": "red", "type": "O-", "patients_per_day": 0.5}
    ]},
    {"name": "North", "shipping_days": 2, "demand": []}
  ]
  `

// Reads the sample, after replacing some of its text.
fn sample(before: Str = "unchanged", after: Str = "") -> Network {
  Network(
    json.decode_strict<List<ProductEntry>>(products_json.replace(before, after)),
    json.decode_strict<List<HospitalEntry>>(hospitals_json.replace(before, after)),
  )
}

fn mistake(before: Str, after: Str) -> Text {
  _ = sample(before, after) catch Invalid(e) { return "{e.place}: {e.reason}" }
  "accepted"
}

fn scarce(network: Network) -> List<Text> {
  network.kinds.filter(kind => kind.is_scarce).map(kind => "{kind.product} {kind.name}")
}

test "each product has a table of its own" {
  expect sample().table == Compatibility { substitutes: [[1], [], [3], []] }
}

test "demand is divided by the shares of patients, unless it names a type" {
  city = sample().sites[1]
  expect [0, 1, 2].map(kind => city.units_per_day(kind)) == [3.0, 1.5, 0.0]
}

test "the scarce types are those that are named, or else the least supplied" {
  expect scarce(sample()) == ["red O-"]
  expect scarce(sample(`"collected_per_day": 6`, `"collected_per_day": 2`)) == ["red O-"]
  expect scarce(sample(`"collected_per_day": 6`, `"collected_per_day": 1.9`)) == ["red O+"]
  expect scarce(sample(`"collected_per_day": 1,`, `"collected_per_day": 0,`)) == ["red O+"]
  expect scarce(sample("42,", `42, "scarce": ["O+"],`)) == ["red O+"]
  expect scarce(sample("42,", `42, "scarce": [],`)).is_empty()
}

// A type's daily rates, in tenths of a unit. Those aren't exact in binary, but here they are.
type Tenths = Int where 0 <= it <= 6
data Rates { collected: Tenths, needed: Tenths }
type Product = List<Rates> where 1 <= it.size <= 8

fn Rates.is_in_use(self) -> Bool { @collected > 0 and @needed > 0 }

fn Rates.is_scarcer_than(self, other: Rates) -> Bool {
  (@collected * other.needed, @collected) < (other.collected * @needed, other.collected)
}

// Products and types are named by their positions.
fn network_of(products: [Product]) -> Network {
  var entries = List<ProductEntry>(), demand = List<DemandEntry>()
  for index, product in products {
    var types = List<TypeEntry>()
    for at, rates in product {
      types.push(TypeEntry { name: "{at}", collected_per_day: F64(rates.collected) / 10.0 })
      patients_per_day = F64(rates.needed) / 10.0
      demand.push(DemandEntry { product: "{index}", blood_type: "{at}", patients_per_day })
    }

    entries.push(ProductEntry { name: "{index}", shelf_life_days: 42, types })
  }

  Network(entries, [HospitalEntry { name: "City", shipping_days: 0, demand }])
}

test "a type is scarce by default if it's collected and needed, and no such type is scarcer" (
  first: Product,
  second: Product,
) {
  expected = [first, second].flat_map(
    product => product.map(
      rates => rates.is_in_use()
        and not product.any(other => other.is_in_use() and other.is_scarcer_than(rates))
    )
  )
  expect network_of([first, second]).kinds.map(kind => kind.is_scarce) == expected
}

test "names that are unknown or repeated are refused" {
  expect mistake(`["O-"]`, `["0-"]`) == `product "red": "red" has no type "0-"`
  expect mistake(`"name": "O-"`, `"name": "O+"`) == `product "red": "O+" is listed twice`
  expect mistake("platelets", "red") == `products: "red" is listed twice`
  expect mistake("North", "City") == `hospitals: "City" is listed twice`
  expect mistake("North", "center") == `hospital "center": that name is kept for the center`
  expect mistake(`"product": "red"`, `"product": "x"`) == `hospital "City": there's no product "x"`
  expect mistake(`"type": "O-"`, `"type": "B"`) == `hospital "City": "red" has no type "B"`
  expect sample().hospital_named("here", "North") == 2
  expect sample().hospital_named("here", each("center", "South")) fails Invalid { .. }
}

test "demand can't be divided without shares" {
  expect mistake(`"product": "red", "patients`, `"product": "platelets", "patients`)
    == `hospital "City": its demand names no type, and no type of "platelets" has a patient_share`
}
