// Generates lists of return rules that overlap in any way, and checks where they lead the units.
import sim
import ./input { Invalid }
import ./scenario { Scenario }
import ./simulation

// Hospitals are named by their sites, 1 to 5.
const hospitals: List<Int> = [1, 2, 3, 4, 5]

// The product and the type of each kind.
const kinds: List<(Text, Text)> = [("red", "A"), ("red", "B"), ("plasma", "A")]

// Nobody uses the blood and no shelf keeps any, apart from what the center sends on day 0. So every
// unit goes as far as the rules lead it.
const template = `
  {
    "start": "1970-01-01", "days": 10, "warm_up_days": 0,
    "products": [
      {"name": "red", "shelf_life_days": 20, "types": [
        {"name": "A", "collected_per_day": 30}, {"name": "B", "collected_per_day": 30}
      ]},
      {"name": "plasma", "shelf_life_days": 20, "types": [{"name": "A", "collected_per_day": 30}]}
    ],
    "hospitals": [
      {"name": "1", "shipping_days": 0, "demand": []},
      {"name": "2", "shipping_days": 0, "demand": []},
      {"name": "3", "shipping_days": 0, "demand": []},
      {"name": "4", "shipping_days": 0, "demand": []},
      {"name": "5", "shipping_days": 0, "demand": []}
    ],
    "policies": [{
      "name": "drawn",
      "stock": [{"units": 1, "season": {"from": "01-01", "to": "01-01"}}],
      "returns": [RULES]
    }]
  }
  `

type RuleCount = Int where 0 <= it <= 8

data Rule { from: List<Int>?, product: Text?, blood_type: Text?, to: Int }

fn Rule.draw() -> Rule {
  to = sim.one_of(hospitals)
  from = List.filled_by(1 + Sim.below(2), _ => sim.one_of(hospitals.filter(site => site != to)))
  (product, blood_type) = sim.one_of(kinds)
  Rule {
    from: if Sim.below(4) == 0 { none } else { from },
    product: if Sim.below(3) == 0 { product } else { none },
    blood_type: if Sim.below(3) == 0 { blood_type } else { none },
    to,
  }
}

fn Rule.entry(self) -> Text {
  scope = (@from.map(sites => "'hospitals': [{sites.map(site => "'{site}'").join(", ")}], ")
      else "")
    + (@product.map(name => "'product': '{name}', ") else "")
    + (@blood_type.map(name => "'types': ['{name}'], ") else "")
  "\{{scope}'to': '{@to}', 'days_left': 20}".replace("'", "\"")
}

fn Rule.covers(self, site: Int, kind: Int) -> Bool {
  (product, blood_type) = kinds[kind]
  (@from else hospitals).has(site)
    and (@product else product) == product
    and (@blood_type else blood_type) == blood_type
}

// The hospitals that a unit should pass through, from its first. It stops once there are too many
// to be different.
fn trail(rules: [Rule], first: Int, kind: Int) -> List<Int> {
  var sites: List<Int> = [first], here = first
  while sites.size <= hospitals.size {
    rule = rules.last_where(rule => rule.covers(here, kind)) else break
    if rule.to == here { break }
    here = rule.to
    sites.push(here)
  }

  sites
}

// The kind of each unit that left the center, and the hospitals that it came to.
fn trails_in_run(scenario: Scenario) -> List<(Int, List<Int>)> {
  var trails = Map<Int, (Int, List<Int>)>()
  simulation.run(scenario, scenario.policies[0], 1, (_, events) => {
    for event in events {
      :arrived(journey) = event else continue
      trails.get_or_insert(journey.unit.id, (journey.unit.kind, [])).1.push(journey.to)
    }
  })

  trails.values()
}

test "returns go by each shelf's last rule, and never bring a unit back" (count: RuleCount) {
  rules = List.filled_by(count, _ => Rule.draw())
  file = template.replace("RULES", rules.map(rule => rule.entry()).join(", "))
  scenario = Scenario.read(file) catch Invalid(invalid) {
    expect invalid.place == `policy "drawn", returns`
    expect any site in hospitals, kind in 0..kinds.size { trail(rules, site, kind)[1..].has(site) }
    return
  }

  trails = trails_in_run(scenario)
  expect trails.size == hospitals.size * kinds.size
  for (kind, sites) in trails {
    expect Set.of(sites).size == sites.size
    expect sites == trail(rules, sites[0], kind)
  }
}
