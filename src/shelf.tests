import random

fn Shelf.list(self) -> List<Unit> {
  List.filled_by(@size, at => @get(at) else panic("every position has a unit"))
}

// The shelf grows to several blocks, and is then emptied.
test "a deep shelf acts as a plain list in order of expiry" (seed: u32) {
  var rng = random.new(seed), shelf = Shelf(), plain = List<Unit>()
  for id in 0..3 * max_block_size {
    unit = Unit { id, kind: 0, expires: rng.below(9) }
    shelf.add(unit)
    plain.push(unit)
  }

  plain.sort_by(unit => unit.expires)
  expect shelf.list() == plain and shelf.get(plain.size) is none
  expect shelf.blocks.all(block => block.size <= max_block_size)

  while not plain.is_empty() {
    at = [0, rng.below(plain.size), plain.size - 1][rng.below(3)]
    expect shelf.remove(at) == plain.remove(at)
    day = rng.below(10)
    expect shelf.first_good_on(day) == plain.partition_point(unit => unit.expires < day)
  }

  expect shelf.size == 0 and shelf.get(0) is none and shelf.blocks.size == 1
}
