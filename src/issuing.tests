const o_neg = 0
const o_pos = 1
const a_neg = 2
const a_pos = 3

const usual = Compatibility { substitutes: [[], [o_neg], [o_neg], [a_neg, o_pos, o_neg]] }

// Returns the position in `units`, each a kind and an expiry, of the one that's chosen on day 10.
fn chosen(wanted: Kind, units: [(Kind, Day)], o_neg_release: Release = :freely) -> Size? {
  var stock = Stock(4)
  for id, (kind, expires) in units { stock.add(Unit { id, kind, expires }) }
  releases: List<Release> = [o_neg_release, :freely, :freely, :freely]
  Rules { table: usual, releases, today: 10 }.choose(stock, wanted)?.id
}

test "an exact match is used before a substitute that expires sooner" {
  expect chosen(a_pos, [(o_neg, 10), (a_pos, 40), (a_pos, 30)]) == 2
}

test "the substitute that expires first is used, and the table's order breaks a tie" {
  expect chosen(a_pos, [(a_neg, 20), (o_neg, 12), (o_pos, 15)]) == 1
  expect chosen(a_pos, [(o_neg, 12), (o_pos, 12)]) == 1
}

test "the table only works in the direction that it's written" {
  expect chosen(o_neg, [(o_pos, 20), (a_neg, 20), (a_pos, 20)]) is none
  expect chosen(a_pos, []) is none
}

test "a reserved type still goes to its own patients" {
  expect chosen(o_pos, [(o_neg, 10)], :reserved) is none
  expect chosen(a_pos, [(o_neg, 10), (o_pos, 30)], :reserved) == 1
  expect chosen(o_neg, [(o_neg, 30)], :reserved) == 0
}

test "a reserved type can be released near its expiry" {
  expect chosen(o_pos, [(o_neg, 13)], :near_expiry(3)) == 0
  expect chosen(o_pos, [(o_neg, 14)], :near_expiry(3)) is none
}
