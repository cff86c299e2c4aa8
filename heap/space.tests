fn space_of(block_count: Size) -> Space {
  var space = Space.new()
  space.grow(block_count)
  space
}

test "a block gives out each of its slots once, in order" {
  class = SizeClass(each(0..class_count))
  size = sizes.slot_size(class)
  var space = space_of(2)
  for block in 0..2 {
    for slot in 0..block_size / size {
      expect space.allocate(size, 8) == u32(block * block_size + slot * size)
    }
  }

  expect space.allocate(size, 8) is none
  expect space.usage.free == 0 and space.empty_blocks == 0
  expect space.usage.live + space.usage.overhead == 2 * block_size
}

test "each size has blocks of its own" {
  var space = space_of(2)
  expect space.allocate(16, 8) == 0
  expect space.allocate(20, 8) == 4096
  expect space.allocate(9, 8) == 16
  expect space.allocate(32, 8) is none
  space.grow(1)
  expect space.allocate(32, 8) == 8192
}

test "headers, padding and a block's tail are overhead" {
  var space = space_of(2)
  _ = space.allocate(20, 8)

  // The slot has 24 bytes, and 170 of those leave 16 at the end of the block.
  expect space.usage == Usage { live: 12, overhead: 8 + 4 + 16, free: 169 * 24 + 4096 }
}
