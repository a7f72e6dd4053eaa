// A small scenario that the tests of several modules share, and a way to stock its sites.
import ./bank { Bank, Site, center }
import ./scenario { Scenario }
import ./stock { Kind }

pub const o_neg = 0
pub const o_pos = 1
pub const platelets = 2

pub const city = 1
pub const town = 2
pub const north = 3

// Day 0 is January 1, 1970, which is a Thursday.
pub const weekday_names: List<Text> = ["thu", "fri", "sat", "sun", "mon", "tue", "wed"]

// It starts on day 0.
const template = `
  {
    "start": "1970-01-01", "days": 60, "warm_up_days": 10,
    "products": [
      {"name": "red", "shelf_life_days": 10, "scarce": ["O-"], "types": [
        {"name": "O-", "collected_per_day": 2, "patient_share": 1},
        {"name": "O+", "collected_per_day": 3, "patient_share": 3, "accepts": ["O-"]}
      ]},
      {"name": "platelets", "shelf_life_days": 3, "types": [{"name": "any", "collected_per_day": 1}]}
    ],
    "hospitals": [
      {"name": "City", "shipping_days": 0, "demand": [{"product": "red", "patients_per_day": 4}]},
      {"name": "Town", "shipping_days": 1, "demand": []},
      {"name": "North", "shipping_days": 2, "demand": [
        {"product": "red", "type": "O-", "patients_per_day": 0.1, "units_per_patient": 3}
      ]}
    ],
    "closures": [{"hospitals": ["North"], "chance_per_day": 0.1, "days": 3}],
    "policies": [POLICIES]
  }
  `

// `rules` is the members of its one policy, apart from the name.
pub fn sample_text(rules: Str = `"stock": []`) -> Text { sample_text_with([("trial", rules)]) }

// The same with any number of policies, each given as its name and its other members.
pub fn sample_text_with(policies: [(Str, Str)]) -> Text {
  entries = policies.map(((name, rules)) => "\{\"name\": \"{name}\", {rules}}")
  template.replace("POLICIES", entries.join(", "))
}

pub fn sample(rules: Str = `"stock": []`) -> Scenario { Scenario.read(sample_text(rules)) }

// Units of one kind at one site, by the days on which they expire.
pub data Units { site: Site, expiries: List<Size>, kind: Kind }

pub fn at(site: Site, expiries: [Size], kind: Kind = o_neg) -> Units {
  Units { site, expiries, kind }
}

// Makes the sample's bank on day 0. The center's units have to be listed last.
pub fn bank_with(stock: [Units]) -> Bank {
  var bank = Bank(0, sample().network.table, 4)
  for units in stock {
    for expires in units.expiries {
      _ = bank.collect(units.kind, expires)
      if units.site != center { _ = bank.ship(center, units.kind, 0, units.site, 0) }
    }
  }

  _ = bank.deliver([false; 4])
  bank
}
