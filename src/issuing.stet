// Chooses the unit that a patient gets.
import ./stock { Day, Kind, Stock, Unit }

// The planner's table. For each kind that a patient may need, it lists the other kinds that they
// can be given. Nothing is inferred: if A takes B and B takes C, then A still doesn't take C.
pub data Compatibility { substitutes: List<List<Kind>> }

// The units on a shelf that are held for patients of their own type. It can only narrow the table.
pub data Reserve {
  last_units: Size? = none,       // It holds this many, the freshest, or else the whole shelf.
  until_days_left: Size? = none,  // It never holds a unit with this many days left, or fewer.
}

pub const no_reserve = Reserve { last_units: 0 }

pub spec fn Compatibility.accepts(self, wanted: Kind, given: Kind) -> Bool {
  given == wanted or (wanted < @substitutes.size and @substitutes[wanted].has(given))
}

spec fn is_released(reserves: [Reserve], unit: Unit, others_as_fresh: Int, today: Day) -> Bool {
  reserves.get(unit.kind) is some(reserve)
    and ((reserve.last_units is some(held) and others_as_fresh >= held)
      or (reserve.until_days_left is some(days_left) and unit.expires <= today + days_left))
}

// What a hospital goes by on one day. `reserves` has an entry for each kind.
pub data Rules { table: read Compatibility, reserves: [Reserve], today: Day }

// Whether both the table and the policy let this patient have this unit, when its shelf has this
// many others that are at least as fresh.
pub spec fn Rules.allow(self, wanted: Kind, unit: Unit, others_as_fresh: Int) -> Bool {
  unit.kind == wanted
    or (@table.accepts(wanted, unit.kind) and is_released(@reserves, unit, others_as_fresh, @today))
}

// Exact matches come before substitutes, and then the earliest expiry comes first.
pub spec fn comes_before(a: Unit, b: Unit, wanted: Kind) -> Bool {
  if (a.kind == wanted) == (b.kind == wanted) { a.expires < b.expires } else { a.kind == wanted }
}

// Returns the unit to issue, which is at the front of its shelf. Between substitutes that expire on
// the same day, it takes the one that the table lists first.
pub fn Rules.choose(self, stock: Stock, wanted: Kind) -> Unit? {
  claim if result is some(chosen) {
    stock.copies(chosen) > 0
      and stock.shelves[chosen.kind].units().first() == chosen
      and @allow(wanted, chosen, stock.others_as_fresh(chosen))
  }

  // Nothing is chosen only if nothing is allowed, and nothing that's allowed is better.
  claim every unit: Unit {
    if stock.copies(unit) > 0 and @allow(wanted, unit, stock.others_as_fresh(unit)) {
      result is some(chosen) and not comes_before(unit, chosen, wanted)
    }
  }

  if stock.shelves[wanted].get(0) is some(exact) { return exact }

  var best: Unit? = none
  for kind in @table.substitutes[wanted] {
    oldest = stock.shelves[kind].get(0) else continue
    if @reserves[kind].holds_oldest(stock.shelves[kind].size, oldest.expires - @today) { continue }
    if best is some(earlier) and earlier.expires <= oldest.expires { continue }
    best = oldest
  }

  best
}

// Whether the oldest unit on a shelf of this size is held. If it is, so are all the others.
pub fn Reserve.holds_oldest(self, shelf_size: Int, days_left: Int) -> Bool {
  if @last_units is some(held) and shelf_size > held { return false }
  if @until_days_left is some(limit) { days_left > limit } else { true }
}
