const products_json = `
  [
    {"name": "red", "shelf_life_days": 42, "types": [
      {"name": "O+", "collected_per_day": 6, "patient_share": 75, "accepts": ["O-"]},
      {"name": "O-", "collected_per_day": 1, "patient_share": 25}
    ]},
    {"name": "platelets", "shelf_life_days": 7, "types": [
      {"name": "O-", "collected_per_day": 1, "accepts": ["O+"]},
      {"name": "O+", "collected_per_day": 1}
    ]}
  ]
  `

const hospitals_json = `
  [
    {"name": "City", "shipping_days": 0, "demand": [
      {"product": "red", "patients_per_day": 2, "units_per_patient": 2},
      {"product": "red", "type": "O-", "patients_per_day": 0.5}
    ]},
    {"name": "North", "shipping_days": 2, "demand": []}
  ]
  `

// Reads the sample, after replacing some of its text.
fn sample(before: Str = "unchanged", after: Str = "") -> Network {
  Network(
    json.decode_strict<List<ProductEntry>>(products_json.replace(before, after)),
    json.decode_strict<List<HospitalEntry>>(hospitals_json.replace(before, after)),
  )
}

fn mistake(before: Str, after: Str) -> Text {
  _ = sample(before, after) catch Invalid(e) { return "{e.place}: {e.reason}" }
  "accepted"
}

fn scarce(network: Network) -> List<Text> {
  network.kinds.filter(kind => kind.is_scarce).map(kind => "{kind.product} {kind.name}")
}

test "each product has a table of its own" {
  expect sample().table == Compatibility { substitutes: [[1], [], [3], []] }
}

test "demand is divided by the shares of patients, unless it names a type" {
  city = sample().sites[1]
  expect [0, 1, 2].map(kind => city.units_per_day(kind)) == [3.0, 1.5, 0.0]
}

test "the scarce types are those that are named, or else the least supplied" {
  expect scarce(sample()) == ["red O-"]
  expect scarce(sample(`"collected_per_day": 6`, `"collected_per_day": 2`)) == ["red O-"]
  expect scarce(sample(`"collected_per_day": 6`, `"collected_per_day": 1.9`)) == ["red O+"]
  expect scarce(sample(`"collected_per_day": 1,`, `"collected_per_day": 0,`)) == ["red O+"]
  expect scarce(sample("42,", `42, "scarce": ["O+"],`)) == ["red O+"]
  expect scarce(sample("42,", `42, "scarce": [],`)).is_empty()
}

test "names that are unknown or repeated are refused" {
  expect mistake(`["O-"]`, `["0-"]`) == `product "red": "red" has no type "0-"`
  expect mistake(`"name": "O-"`, `"name": "O+"`) == `product "red": "O+" is listed twice`
  expect mistake("platelets", "red") == `products: "red" is listed twice`
  expect mistake("North", "City") == `hospitals: "City" is listed twice`
  expect mistake("North", "center") == `hospital "center": that name is kept for the center`
  expect mistake(`"product": "red"`, `"product": "x"`) == `hospital "City": there's no product "x"`
  expect mistake(`"type": "O-"`, `"type": "B"`) == `hospital "City": "red" has no type "B"`
  expect sample().hospital_named("here", "North") == 2
  expect sample().hospital_named("here", each("center", "South")) fails Invalid { .. }
}

test "demand can't be divided without shares" {
  expect mistake(`"product": "red", "patients`, `"product": "platelets", "patients`)
    == `hospital "City": its demand names no type, and no type of "platelets" has a patient_share`
}
