import ./sizes { block_size }

type Granule = u32 where it < 1024

test "a bitmap of two blocks agrees with a Set" (granules: List<Granule>) {
  var bitmap = Bitmap.new()
  bitmap.cover(2)
  addresses = Set.of(granules.map(granule => granule * granule_size))
  for address in addresses { bitmap.add(address) }

  // The third block isn't covered, and has no members.
  for address in 0..3 * block_size by granule_size {
    expect bitmap.has(u32(address)) == addresses.has(u32(address))
  }

  expect bitmap.count_in_block(1) == addresses.count(address => address >= block_size)
  bitmap.clear()
  expect bitmap.count_in_block(0) + bitmap.count_in_block(1) == 0
}

expect lowest_address(2, 0b1100) == 1024 + 16
