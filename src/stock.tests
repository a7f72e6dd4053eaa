// The units are numbered in the order that they're given, each as a kind and an expiry.
fn stock_of(units: [(Kind, Day)]) -> Stock {
  var stock = Stock(2)
  for id, (kind, expires) in units { stock.add(Unit { id, kind, expires }) }
  stock
}

fn ids(units: [Unit]) -> List<Size> { units.map(unit => unit.id) }

fn ids_on(shelf: Shelf) -> List<Size?> { List.filled_by(shelf.size, at => shelf.get(at)?.id) }

test "a shelf is in order of expiry, and ties keep the order of arrival" {
  stock = stock_of([(0, 9), (0, 5), (1, 1), (0, 9), (0, 5)])
  expect ids_on(stock.shelves[0]) == [1, 4, 0, 3]
  expect ids_on(stock.shelves[1]) == [2]
  expect stock.size() == 5
}

test "a unit is good on the day that it expires, and no later" {
  var stock = stock_of([(0, 5), (0, 6), (1, 5)])
  expect stock.shelves[0].count_good_on(5) == 2 and stock.shelves[0].count_good_on(6) == 1
  expect stock.remove_expired(5).is_empty()
  expect ids(stock.remove_expired(6)) == [0, 2]
  expect stock.remove(0, 0).id == 1
  expect stock.size() == 0
}
