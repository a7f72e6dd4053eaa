const o_neg = 0
const o_pos = 1
const a_neg = 2
const a_pos = 3

const usual = Compatibility { substitutes: [[], [o_neg], [o_neg], [a_neg, o_pos, o_neg]] }

// Returns the position in `units`, each a kind and an expiry, of the one that's chosen on day 10.
fn chosen(wanted: Kind, units: [(Kind, Day)], o_neg_reserve: Reserve = no_reserve) -> Size? {
  var stock = Stock(4)
  for id, (kind, expires) in units { stock.add(Unit { id, kind, expires }) }
  reserves: List<Reserve> = [o_neg_reserve, no_reserve, no_reserve, no_reserve]
  Rules { table: usual, reserves, today: 10 }.choose(stock, wanted)?.id
}

test "an exact match is used before a substitute that expires sooner" {
  expect chosen(a_pos, [(o_neg, 10), (a_pos, 40), (a_pos, 30)]) == 2
}

test "the substitute that expires first is used, and the table's order breaks a tie" {
  expect chosen(a_pos, [(a_neg, 20), (o_neg, 12), (o_pos, 15)]) == 1
  expect chosen(a_pos, [(o_neg, 12), (o_pos, 12)]) == 1
}

test "the table only works in the direction that it's written" {
  expect chosen(o_neg, [(o_pos, 20), (a_neg, 20), (a_pos, 20)]) is none
  expect chosen(a_pos, []) is none
}

test "a reserved type still goes to its own patients" {
  expect chosen(o_pos, [(o_neg, 10)], Reserve {}) is none
  expect chosen(a_pos, [(o_neg, 10), (o_pos, 30)], Reserve {}) == 1
  expect chosen(o_neg, [(o_neg, 30)], Reserve {}) == 0
}

test "a reserved type can be released near its expiry" {
  expect chosen(o_pos, [(o_neg, 13)], Reserve { until_days_left: 3 }) == 0
  expect chosen(o_pos, [(o_neg, 14)], Reserve { until_days_left: 3 }) is none
}

test "only a shelf's last units are held, and its own patients may have those" {
  last_two = Reserve { last_units: 2 }
  expect chosen(o_pos, [(o_neg, 30), (o_neg, 20), (o_neg, 40)], last_two) == 1
  expect chosen(o_pos, [(o_neg, 30), (o_neg, 30), (o_neg, 30)], last_two) == 0
  expect chosen(o_pos, [(o_neg, 30), (o_neg, 20)], last_two) is none
  expect chosen(o_pos, [(o_neg, 10)], last_two) is none
  expect chosen(o_neg, [(o_neg, 30), (o_neg, 20)], last_two) == 1
}

test "held units are passed over for a fresher substitute, which doesn't count toward them" {
  expect chosen(a_pos, [(o_neg, 11), (o_neg, 12), (o_pos, 30)], Reserve { last_units: 2 }) == 2
}

test "one of the last units isn't held once it's near its expiry" {
  reserve = Reserve { last_units: 2, until_days_left: 3 }
  expect chosen(o_pos, [(o_neg, 13), (o_neg, 30)], reserve) == 0
  expect chosen(o_pos, [(o_neg, 14), (o_neg, 30)], reserve) is none
  expect chosen(o_pos, [(o_neg, 14), (o_neg, 30), (o_neg, 30)], reserve) == 0
}
