// A small scenario that the tests of several modules share.
import ./scenario { Scenario }

pub const o_neg = 0
pub const o_pos = 1
pub const platelets = 2

pub const city = 1
pub const town = 2
pub const north = 3

// Day 0 is the start, which is a Thursday.
const template = `
  {
    "start": "1970-01-01", "days": 60, "warm_up_days": 10,
    "products": [
      {"name": "red", "shelf_life_days": 10, "scarce": ["O-"], "types": [
        {"name": "O-", "collected_per_day": 2, "patient_share": 1},
        {"name": "O+", "collected_per_day": 3, "patient_share": 3, "accepts": ["O-"]}
      ]},
      {"name": "platelets", "shelf_life_days": 3, "types": [{"name": "any", "collected_per_day": 1}]}
    ],
    "hospitals": [
      {"name": "City", "shipping_days": 0, "demand": [{"product": "red", "patients_per_day": 4}]},
      {"name": "Town", "shipping_days": 1, "demand": []},
      {"name": "North", "shipping_days": 2, "demand": [
        {"product": "red", "type": "O-", "patients_per_day": 0.1, "units_per_patient": 3}
      ]}
    ],
    "closures": [{"hospitals": ["North"], "chance_per_day": 0.1, "days": 3}],
    "policies": [{"name": "trial", RULES}]
  }
  `

// `rules` is the members of its one policy, apart from the name.
pub fn sample_text(rules: Str = `"stock": []`) -> Text { template.replace("RULES", rules) }

pub fn sample(rules: Str = `"stock": []`) -> Scenario { Scenario.read(sample_text(rules)) }
