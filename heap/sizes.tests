test "every small size gets the smallest slot that holds it" {
  for size in 1..=max_slot_size {
    expect slot_sizes.first_where(slot => slot >= size) == u16(slot_size(class_for(size)))
  }
}

test "slots are aligned, and fill a block apart from its tail" {
  class = SizeClass(each(0..class_count))
  size = slot_size(class)
  expect size % granule_size == 0 and tail_size(class) < size
  expect slots_per_block(class) * size + tail_size(class) == block_size

  for offset in 0..block_size by granule_size {
    granule = offset / granule_size
    is_start = ((slot_starts(class, granule / 64) >> (granule % 64)) & 1) == 1
    expect is_start == (offset % size == 0 and offset + size <= block_size)
  }
}
