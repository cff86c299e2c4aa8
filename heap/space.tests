fn space_of(block_count: Size) -> Space {
  var space = Space.new()
  space.grow(block_count)
  space
}

test "a block gives out each of its slots once, in order" {
  class = SizeClass(each(0..class_count))
  size = sizes.slot_size(class)
  var space = space_of(2)
  for block in 0..2 {
    for slot in 0..block_size / size {
      expect space.allocate(size, 8) == u32(block * block_size + slot * size)
    }
  }

  expect space.allocate(size, 8) is none
  expect space.usage.free == 0 and space.empty_blocks == 0
  expect space.usage.live + space.usage.overhead == 2 * block_size
}

test "each size has blocks of its own" {
  var space = space_of(2)
  expect space.allocate(16, 8) == 0
  expect space.allocate(20, 8) == 4096
  expect space.allocate(9, 8) == 16
  expect space.allocate(32, 8) is none
  space.grow(1)
  expect space.allocate(32, 8) == 8192
}

test "headers, padding and a block's tail are overhead" {
  var space = space_of(2)
  _ = space.allocate(20, 8)

  // The slot has 24 bytes, and 170 of those leave 16 at the end of the block.
  expect space.usage == Usage { live: 12, overhead: 8 + 4 + 16, free: 169 * 24 + 4096 }
}

test "a large object takes whole blocks" {
  var space = space_of(5)
  expect space.allocate(2049, 8) == 0
  expect space.allocate(4096, 8) == 4096
  expect space.allocate(4097, 8) == 2 * 4096
  expect space.allocate(4097, 8) is none
  live = 2041 + 4088 + 4089
  expect space.usage == Usage { live, overhead: 4 * 4096 - live, free: 4096 }
}

test "a large object takes the lowest gap that's long enough" {
  var space = space_of(10)
  for _ in 0..10 { _ = space.allocate(4096, 8) }

  // This leaves gaps at blocks 0, 2 to 3, and 5 to 9.
  space.unmark_all()
  live = space.mark((_, edit marks) => {
    for block in [1, 4] { marks.add(u32(block * 4096)) }
    2 * 4088
  })

  space.classify_all(live)
  expect space.allocate(6 * 4096, 8) is none
  expect space.allocate(3 * 4096, 8) == 5 * 4096
  expect space.allocate(2 * 4096, 8) == 2 * 4096
  expect space.allocate(2 * 4096, 8) == 8 * 4096
  expect space.allocate(16, 8) == 0
  expect space.empty_blocks == 0
}
