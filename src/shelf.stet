// Units in order of expiry. A shelf of a product that keeps for a year can hold 100,000 of them, so
// they're kept in blocks, and adding or removing one only moves the others in its block.
import ./stock { Day, Unit }

const max_block_size = 512

pub type Shelf {
  blocks: List<List<Unit>>,
  starts: List<Size>,  // The position of each block's first unit.
  pub readonly size: Size,
}
  claim is_laid_out(@blocks, @starts)
  claim @size == joined(@blocks).size
  claim is_by_expiry(joined(@blocks))

// The units, with the one that expires first at the front. A position is an index in this list.
pub spec fn Shelf.units(self) -> [Unit] { joined(@blocks) }

pub spec fn good_on(shelf: [Unit], day: Int) -> Int { shelf.count(unit => unit.expires >= day) }

spec fn joined(blocks: [List<Unit>]) -> [Unit] { blocks.flat_map(block => block) }

// Each block starts where the one before it ends. There's always a last one, and only it may be
// empty.
spec fn is_laid_out(blocks: [List<Unit>], starts: [Size]) -> Bool {
  starts.size == blocks.size > 0 and starts[0] == 0 and every i in 1..blocks.size {
    blocks[i - 1].size > 0 and starts[i] == starts[i - 1] + blocks[i - 1].size
  }
}

spec fn is_by_expiry(units: [Unit]) -> Bool {
  every i in 0..units.size, j in i..units.size { units[i].expires <= units[j].expires }
}

pub fn Shelf.new() -> Shelf {
  claim result.units() == []

  Shelf { blocks: [[]], starts: [0], size: 0 }
}

pub fn Shelf.get(self, at: Size) -> Unit? {
  claim result == @units().get(at)

  block = @block_at(at)
  proof around_block(@blocks, @starts, block)
  @blocks[block].get(at - @starts[block])
}

// Returns the position of the first unit that's still good on this day.
pub fn Shelf.first_good_on(self, day: Day) -> Size {
  claim result <= @size
  claim every at, unit in @units() { (unit.expires >= day) == (at >= result) }

  block = @blocks[..@blocks.size - 1].partition_point(units => units[units.size - 1].expires < day)
  proof around_block(@blocks, @starts, block)
  @starts[block] + @blocks[block].partition_point(unit => unit.expires < day)
}

pub fn Shelf.count_good_on(self, day: Day) -> Size {
  claim result == good_on(@units(), day)

  first = @first_good_on(day)
  proof count_good_tail(@units(), first, day)
  @size - first
}

// Among units that expire on the same day, the one that was added first stays in front.
pub fn Shelf.add(edit self, added: Unit) {
  claim is_permutation(@units(), (old self).units() + [added])

  at = @first_good_on(added.expires + 1)
  block = @block_at(at)
  proof around_block(@blocks, @starts, block)
  @blocks[block].insert(at - @starts[block], added)
  for edit start in @starts[block + 1..] { start += 1 }
  @size += 1
  proof around_block(@blocks, @starts, block)
  prove @blocks[..block] == (old @blocks)[..block]
    and @blocks[block + 1..] == (old @blocks)[block + 1..]
  prove @units() == (old self).units()[..at] + [added] + (old self).units()[at..]
  if @blocks[block].size > max_block_size { @split(block) }
}

pub fn Shelf.remove(edit self, at: Size) -> Unit {
  require at < @size
  claim result == (old self).units()[at] and @units() == (old self).units().without(at)

  block = @block_at(at)
  proof around_block(@blocks, @starts, block)
  unit = @blocks[block].remove(at - @starts[block])
  for edit start in @starts[block + 1..] { start -= 1 }
  @size -= 1
  spec rest = @blocks[block]

  if @blocks[block].is_empty() and block < @blocks.size - 1 {
    _ = @blocks.remove(block)
    _ = @starts.remove(block)
    prove @blocks == (old @blocks)[..block] + (old @blocks)[block + 1..]
  } else {
    prove @blocks == (old @blocks)[..block] + [rest] + (old @blocks)[block + 1..]
  }

  prove @units() == joined((old @blocks)[..block]) + rest + joined((old @blocks)[block + 1..])
  prove @units() == (old self).units().without(at)
  unit
}

fn Shelf.split(edit self, block: Size) {
  proved require block < @blocks.size and @blocks[block].size > max_block_size
  claim @units() == (old self).units()

  proof around_block(@blocks, @starts, block)
  back_half = @blocks[block].split_off(max_block_size / 2)
  @blocks.insert(block + 1, back_half)
  @starts.insert(block + 1, @starts[block] + max_block_size / 2)
  prove @blocks
    == (old @blocks)[..block] + [@blocks[block], @blocks[block + 1]] + (old @blocks)[block + 1..]
}

// Returns the block that has this position, or the last one if none does.
fn Shelf.block_at(self, at: Size) -> Size {
  claim result < @blocks.size and @starts[result] <= at
  claim result == @blocks.size - 1 or at < @starts[result] + @blocks[result].size

  @starts[1..].partition_point(start => start <= at)
}

proof fn around_block(blocks: [List<Unit>], starts: [Size], block: Int) {
  require is_laid_out(blocks, starts) and 0 <= block < blocks.size
  claim joined(blocks) == joined(blocks[..block]) + blocks[block] + joined(blocks[block + 1..])
  claim starts[block] == joined(blocks[..block]).size
  claim every at, unit in blocks[block] { joined(blocks)[starts[block] + at] == unit }
  decreases block

  if block > 0 { around_block(blocks, starts, block - 1) }
}

pub proof fn count_good_tail(shelf: [Unit], first: Int, day: Int) {
  require 0 <= first <= shelf.size
  require every at, unit in shelf { (unit.expires >= day) == (at >= first) }
  claim good_on(shelf, day) == shelf.size - first
}
