// A fixed row of bits that counts the ones before any position in constant time.

const block_size = 32

// The count is kept beside its bits, so a lookup reads a single 8-byte block.
type Block { bits: u32, ones_before: u32 }

// There's a block for the position just past the last bit, so that position needs no special case.
pub type BitRow { blocks: List<Block>, pub readonly size: Size }
  where blocks.size == size / block_size + 1

// What the blocks say about a position. `BitRow.of` claims that it's the true count.
pub spec fn BitRow.rank(self, position: Int) -> Int {
  opaque
  if 0 <= position <= @size {
    @blocks[position / block_size].rank(position % block_size)
  } else {
    0
  }
}

spec fn Block.rank(self, offset: Int) -> Int {
  require 0 <= offset < block_size

  @ones_before + (@bits & u32((1 << offset) - 1)).count_ones()
}

// Returns the row that has a one for each item that passes the test.
pub inline fn BitRow.of<T>(items: [T], is_one: fn(T) -> Bool) -> BitRow {
  claim result.size == items.size
  claim every position in 0..=items.size {
    result.rank(position) == items[..position].count(is_one)
  }

  var blocks = List<Block>(), ones = 0
  blocks.reserve(items.size / block_size + 1)
  for number in 0..items.size / block_size + 1 {
    invariant blocks.size == number
    invariant ones == items[..min(number * block_size, items.size)].count(is_one)
    invariant every position in 0..min(number * block_size, items.size + 1) {
      blocks[position / block_size].rank(position % block_size) == items[..position].count(is_one)
    }

    start = number * block_size
    bits = packed(items[start..min(start + block_size, items.size)], is_one)
    blocks.push(Block { bits, ones_before: u32(ones) })
    ones += bits.count_ones()
  }

  BitRow { blocks, size: items.size }
}

inline fn packed<T>(items: [T], is_one: fn(T) -> Bool) -> u32 {
  require items.size <= block_size
  claim result.count_ones() == items.count(is_one)
  claim every n in 0..=items.size {
    (result & u32((1 << n) - 1)).count_ones() == items[..n].count(is_one)
  }

  var bits = u32(0)
  for i, item in items {
    invariant bits.count_ones() == items[..i].count(is_one)
    invariant every n in 0..=i {
      (bits & u32((1 << n) - 1)).count_ones() == items[..n].count(is_one)
    }

    proof adding_a_bit(bits, i, is_one(item))
    bits |= u32(is_one(item)) << i
  }

  bits
}

proof fn adding_a_bit(bits: u32, at: Int, is_one: Bool) {
  require 0 <= at < block_size, bits < 1 << at

  spec after = bits | u32(Int(is_one) << at)
  claim after < 1 << (at + 1)
  claim after.count_ones() == bits.count_ones() + Int(is_one)
  claim after & u32((1 << (at + 1)) - 1) == after
  claim every n in 0..=32 {
    if n <= at { after & u32((1 << n) - 1) == bits & u32((1 << n) - 1) }
  }
}

pub fn BitRow.ones_before(self, position: Size) -> Size {
  require position <= @size
  claim result == @rank(position)

  block = @blocks[position / block_size]
  earlier_bits = (u32(1) << (position % block_size)) - 1
  Int(block.ones_before) + (block.bits & earlier_bits).count_ones()
}
