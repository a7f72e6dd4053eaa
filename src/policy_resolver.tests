import json
import ./bank { center }
import ./input { Count }
import ./samples { city, north, o_neg, o_pos, sample, town }
import ./stock { Day }

// Returns the level of each kind, at each site.
fn levels(rules: Str, day: Day = 0) -> List<List<Count>> {
  policy = sample("\"stock\": [{rules}]").policies[0]
  policy.sites.map(site => site.shelves.map(shelf => shelf.level_on(day)))
}

fn mistake(rules: Str) -> Text {
  _ = sample(rules) catch e {
    return match e {
      Invalid(invalid) => "{invalid.place}: {invalid.reason}"
      json.Error(error) => "{error.path}: {error.reason}"
    }
  }

  "accepted"
}

test "a rule covers the hospitals, product and types that it names, and never the center" {
  expect levels(`{"units": 1}`) == [[0, 0, 0], [1, 1, 1], [1, 1, 1], [1, 1, 1]]
  expect levels(`{"product": "red", "units": 1}`)[city] == [1, 1, 0]
  expect levels(`{"hospitals": ["Town"], "types": ["O+", "any"], "units": 2}`)
    == [[0, 0, 0], [0, 0, 0], [0, 2, 2], [0, 0, 0]]
}

test "a level is the larger of the units and the days of demand, rounded up" {
  expect levels(`{"days_of_demand": 2, "units": 3}`)[city] == [3, 6, 3]
  expect levels(`{"days_of_demand": 4}`)[north] == [2, 0, 0]

  // In binary, 0.1 * 3 * 10 is above 3.
  expect levels(`{"days_of_demand": 10}`)[north] == [3, 0, 0]
}

test "the last rule that's in season wins" {
  rules = `{"units": 5}, {"units": 2, "season": {"from": "01-02", "to": "01-03"}}`
  expect [0, 1, 2, 3].map(day => levels(rules, day)[north][o_neg]) == [5, 2, 2, 5]
}

test "a stock rule with a mistake is refused" {
  expect mistake(`"stock": [{}, {"hospitals": ["South"]}]`)
    == `policy "trial", stock[1]: there's no hospital "South"`
  expect mistake(`"stock": [{"product": "x"}]`)
    == `policy "trial", stock[0]: there's no product "x"`
  expect mistake(`"stock": [{"product": "red", "types": ["any"]}]`)
    == `policy "trial", stock[0]: there's no type "any"`
  expect mistake(`"stock": [{"days_of_demand": 1000000}]`)
    == `policy "trial", stock[0]: it asks for over a million units on one shelf`
  expect mistake(`"stock": [{"types": []}]`)
    == "policies[0].stock[0].types: can't be empty; leave it out to mean all"
  expect mistake(`"stock": [{"unit": 2}]`).starts_with("policies[0].stock[0].unit: ")
}

test "a reserve rule narrows substitution where it applies" {
  sites = sample(
    `"stock": [], "reserve": [{"types": ["O-"]}, {"hospitals": ["City"], "product": "red", "until_days_left": 2}]`
  ).policies[0].sites
  until_two = Reserve { until_days_left: 2 }
  expect sites[city].reserves == [until_two, until_two, no_reserve]
  expect sites[north].reserves == [Reserve {}, no_reserve, no_reserve]
  expect mistake(`"stock": [], "reserve": [{"types": ["B"]}]`)
    == `policy "trial", reserve[0]: there's no type "B"`
}

test "the last reserve rule replaces both of an earlier one's limits" {
  rules = `
    "stock": [],
    "reserve": [
      {"last_units": 2, "until_days_left": 3},
      {"hospitals": ["Town"], "last_units": 0},
      {"hospitals": ["North"]}
    ]
    `
  sites = sample(rules).policies[0].sites
  expect [city, town, north].map(site => sites[site].reserves[o_neg])
    == [Reserve { last_units: 2, until_days_left: 3 }, no_reserve, Reserve {}]
}

test "last_units is a whole number with the usual limits" {
  rules = `"stock": [], "reserve": [{"last_units": COUNT}]`
  expect mistake(rules.replace("COUNT", "1000000")) == "accepted"
  expect mistake(rules.replace("COUNT", each("-1", "1000001", "1.5", `"2"`, "true", "[2]")))
    .starts_with("policies[0].reserve[0].last_units: ")
}

test "a return takes as long as going by way of the center, unless its rule says otherwise" {
  sites = sample(
    `"stock": [], "returns": [{"to": "Town", "days_left": 5}, {"hospitals": ["City"], "to": "North", "days_left": 6, "shipping_days": 1}]`
  ).policies[0].sites
  expect sites.map(site => site.shelves[o_neg].return_route) == [
    none,
    ReturnRoute { to: north, days_left: 6, shipping_days: 1 },
    none,
    ReturnRoute { to: town, days_left: 5, shipping_days: 3 },
  ]
}

test "a return rule without hospitals leaves no rule on the shelves that it sends to" {
  stock = `"stock": [{"units": 2}]`
  earlier = `{"hospitals": ["City"], "to": "Town", "days_left": 5}`
  later = `{"types": ["O-"], "to": "City", "days_left": 3}`
  shelves = sample("{stock}, \"returns\": [{earlier}, {later}]").policies[0].sites[city].shelves
  expect shelves[o_neg] == sample(stock).policies[0].sites[city].shelves[o_neg]
  expect shelves[o_pos].return_route?.to == town
}

test "a circle is refused, even if no unit could make its trips in date" {
  rules = `
    "stock": [],
    "returns": [
      {"to": "North", "days_left": 0},
      {"hospitals": ["North"], "product": "platelets", "to": "Town", "days_left": 0}
    ]
    `
  expect mistake(rules).starts_with(`policy "trial", returns: they lead platelets any in a circle`)
}

test "units are returned to another hospital" {
  expect mistake(`"stock": [], "returns": [{"to": "center", "days_left": 1}]`)
    == `policy "trial", returns[0]: there's no hospital "center"`
  expect mistake(`"stock": [], "returns": [{"hospitals": ["City"], "to": "City", "days_left": 1}]`)
    == `policy "trial", returns[0]: "City" can't return units to itself`
}

test "the last urgent rule replaces both the floor and the sources" {
  rules = `
    "stock": [],
    "urgent": [
      {"floor": 2, "sources": [{"from": "Town", "shipping_days": 1}]},
      {"hospitals": ["North"], "types": ["O-"], "floor": 3, "sources": [
        {"from": "center", "shipping_days": 0, "by_air": true, "keep": 4}
      ]},
      {"product": "platelets", "floor": 0}
    ]
    `
  sites = sample(rules).policies[0].sites
  expect sites.map(site => site.shelves.map(shelf => shelf.floor))
    == [[0, 0, 0], [2, 2, 0], [2, 2, 0], [3, 2, 0]]
  expect sites[north].shelves.map(shelf => shelf.sources) == [
    [Source { from: center, shipping_days: 0, by_air: true, keep: 4 }],
    [Source { from: town, shipping_days: 1, by_air: false, keep: 0 }],
    [],
  ]
}

fn urgent_mistake(rules: Str) -> Text { mistake("\"stock\": [], \"urgent\": [{rules}]") }

test "an urgent rule with a mistake is refused, even if it would have no effect" {
  expect urgent_mistake(`{"floor": 0, "sources": [{"from": "South", "shipping_days": 0}]}`)
    == `policy "trial", urgent[0]: there's no hospital "South"`
  expect urgent_mistake(each(`{"floor": 1}, {"floor": 0}`, `{"floor": 1, "sources": []}`))
    == `policy "trial", urgent[0]: a floor above 0 needs sources`
  expect urgent_mistake("\{}").contains("floor")
  expect urgent_mistake(`{"floor": 1, "sources": [{"from": "City"}]}`).contains("shipping_days")
}

test "an urgent rule's numbers have the usual limits" {
  rule = `{"floor": 1, "sources": [{"from": "City", "shipping_days": 2, "keep": 3}]}`
  number = each("1", "2", "3")
  expect urgent_mistake(rule.replace(number, "1000000")) == "accepted"
  expect urgent_mistake(rule.replace(number, each("-1", "1000001")))
    .ends_with(": must be 0 to 1000000")
}
