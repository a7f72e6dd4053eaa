const o_neg = 0
const o_pos = 1
const hospital = 1
const open: List<Bool> = [false, false]
const closed: List<Bool> = [false, true]
const reserves: List<Reserve> = [issuing.no_reserve, issuing.no_reserve]

// On day 0, sends the hospital one O- unit that's good through day 3.
fn bank_with_shipment(shipping_days: Size, mode: Mode = :ordinary) -> Bank {
  var bank = Bank(0, Compatibility { substitutes: [[], [o_neg]] }, 2)
  _ = bank.collect(o_neg, 3)
  _ = bank.ship(center, o_neg, 0, hospital, shipping_days, mode)
  bank
}

test "a unit can be issued once it has arrived, and only once" {
  var bank = bank_with_shipment(1)
  expect bank.deliver(open).is_empty()
  expect bank.issue(hospital, o_pos, reserves) is none
  _ = bank.next_day()
  expect bank.deliver(open).size == 1
  expect bank.issue(hospital, o_pos, reserves) == Unit { id: 0, kind: o_neg, expires: 3 }
  expect bank.issue(hospital, o_neg, reserves) is none
}

test "a unit can be issued on its last day, and is discarded the next morning" {
  var bank = bank_with_shipment(0)
  _ = bank.deliver(open)
  for _ in 0..3 { expect bank.next_day().is_empty() }
  expect bank.choose(hospital, o_neg, reserves) is not none
  expect bank.next_day()
    == [Discard { unit: bank.collected[0], site: hospital, was_traveling: false }]
  expect bank.issue(hospital, o_neg, reserves) is none
}

test "a unit waits at a closed road, and can expire there" {
  var bank = bank_with_shipment(1, each(Mode.ordinary, :rushed))
  for _ in 0..3 {
    expect bank.next_day().is_empty()
    expect bank.deliver(closed).is_empty()
  }

  expect bank.next_day()
    == [Discard { unit: bank.collected[0], site: hospital, was_traveling: true }]
  expect bank.deliver(open).is_empty()
}

test "a flight arrives when it's due, though the road is closed" {
  var bank = bank_with_shipment(1, :flown)
  expect bank.deliver(closed).is_empty()
  _ = bank.next_day()
  expect bank.deliver(closed).size == 1
}
