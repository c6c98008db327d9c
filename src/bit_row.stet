// A fixed row of bits that counts the ones before any position in constant time.

const block_size = 32

// The count is kept beside its bits, so a lookup reads a single 8-byte block.
type Block { bits: u32, ones_before: u32 }

// There's a block for the position just past the last bit, so that position needs no special case.
pub type BitRow { blocks: List<Block>, pub readonly size: Size }
  where blocks.size == size / block_size + 1

// Returns the row that has a one for each item that passes the test.
pub inline fn BitRow.of<T>(items: [T], is_one: fn(T) -> Bool) -> BitRow {
  var blocks = List<Block>(), ones = 0
  blocks.reserve(items.size / block_size + 1)
  for start in 0..=items.size by block_size {
    var bits = u32(0)
    for i, item in items[start..min(start + block_size, items.size)] {
      bits |= u32(is_one(item)) << i
    }

    blocks.push(Block { bits, ones_before: u32(ones) })
    ones += bits.count_ones()
  }

  BitRow { blocks, size: items.size }
}

pub fn BitRow.ones_before(self, position: Size) -> Size {
  require position <= @size

  block = @blocks[position / block_size]
  earlier_bits = (u32(1) << (position % block_size)) - 1
  Int(block.ones_before) + (block.bits & earlier_bits).count_ones()
}
