// The units that one site holds, in order of expiry.
import ./shelf { Shelf, good_on }

// A day's number, counted as `time.Date.day_number` counts it.
pub type Day = Int

// A blood type of one product, such as O- red cells, by its position in the scenario's list.
pub type Kind = Size

// `expires` is the last day on which the unit may be issued.
pub data Unit { id: Size, kind: Kind, expires: Day }

// How many times a list has this unit. The rule that no unit is lost or doubled is stated with it.
pub spec fn copies_in(units: [Unit], unit: Unit) -> Int { units.count(each => each == unit) }

// There's a shelf for each kind.
pub type Stock { pub readonly shelves: List<Shelf> }
  claim every kind, shelf in @shelves {
    every unit in shelf.units() { unit.kind == kind }
  }

pub spec fn Stock.copies(self, unit: Unit) -> Int {
  if unit.kind < @shelves.size { copies_in(@shelves[unit.kind].units(), unit) } else { 0 }
}

// How many units on this one's shelf are at least as fresh as it is. The unit itself never counts,
// whether it's still there or not.
pub spec fn Stock.others_as_fresh(self, unit: Unit) -> Int {
  shelf = @shelves.get(unit.kind) else return 0
  itself = Int(@copies(unit) > 0)
  good_on(shelf.units(), unit.expires) - itself
}

pub fn Stock.new(kind_count: Size) -> Stock {
  claim every unit: Unit { result.copies(unit) == 0 }

  Stock { shelves: List.filled(kind_count, Shelf()) }
}

pub fn Stock.size(self) -> Int { @shelves.sum(shelf => shelf.size) }

pub fn Stock.add(edit self, added: Unit) {
  claim every unit: Unit {
    @copies(unit) == (old self).copies(unit) + Int(unit == added)
  }

  @shelves[added.kind].add(added)
}

pub fn Stock.remove(edit self, kind: Kind, at: Size) -> Unit {
  require kind < @shelves.size and at < @shelves[kind].size
  claim result == (old @shelves)[kind].units()[at]
  claim every unit: Unit {
    @copies(unit) == (old self).copies(unit) - Int(unit == result)
  }

  @shelves[kind].remove(at)
}

// Removes and returns the units that are past their expiry.
pub fn Stock.remove_expired(edit self, today: Day) -> List<Unit> {
  claim every unit: Unit {
    @copies(unit) == if unit.expires < today { 0 } else { (old self).copies(unit) }
  }

  claim every unit: Unit {
    @copies(unit) + copies_in(result, unit) == (old self).copies(unit)
  }

  var expired = List<Unit>()
  for kind in 0..@shelves.size {
    invariant every unit: Unit {
      @copies(unit) + copies_in(expired, unit) == (old self).copies(unit)
    }

    invariant every unit: Unit {
      if unit.kind < kind and unit.expires < today {
        @copies(unit) == 0
      } else {
        copies_in(expired, unit) == 0
      }
    }

    expired.append(@remove_expired_of(kind, today))
  }

  expired
}

fn Stock.remove_expired_of(edit self, kind: Kind, today: Day) -> List<Unit> {
  require kind < @shelves.size
  claim @shelves.size == old @shelves.size
  claim every unit: Unit {
    @copies(unit) + copies_in(result, unit) == (old self).copies(unit)
  }

  claim every unit: Unit {
    if unit.kind == kind and unit.expires < today {
      @copies(unit) == 0
    } else {
      copies_in(result, unit) == 0
    }
  }

  var expired = List<Unit>()
  while @shelves[kind].get(0) is some(oldest) and oldest.expires < today {
    expired.push(@remove(kind, 0))
  }

  expired
}
