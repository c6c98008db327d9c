fn expect_plain_counts(bits: [Bool]) {
  row = BitRow.of(bits, bit => bit)
  expect row.size == bits.size
  for position in 0..=bits.size {
    expect row.ones_before(position) == bits[..position].count(bit => bit)
  }
}

test "a row counts its ones as a plain list does" (bits: List<Bool>) { expect_plain_counts(bits) }

test "a row that ends at or near the edge of a block counts its ones" {
  size = each(0, 1, 31, 32, 33, 63, 64, 65, 200)
  gap = each(1, 2, 7, 32)
  expect_plain_counts(List.filled_by(size, i => (i + 1) % gap == 0))
}
