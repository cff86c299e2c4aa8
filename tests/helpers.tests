import marksweep { Heap, Layout, Ref, Shape }

// 256 pairs fill a block.
pub const pair_shape = Shape { references: 2 }
pub const string_shape = Shape { bytes_per_item: 1 }
pub const file_shape = Shape { bytes: 8 }
pub const box_shape = Shape { weak_references: 1 }
pub const record_shape = Shape { references: 2, references_per_item: 1 }
pub const table_shape = Shape { references_per_item: 2 }

pub fn make_string(edit heap: Heap, string: Layout, text: Str) -> Ref {
  object = heap.allocate(string, length: text.size)
  heap.bytes(object).copy_from(text)
  object
}

pub fn references_of(heap: Heap, object: Ref) -> List<Ref?> {
  List.filled_by(heap.reference_count(object), index => heap.get(object, index))
}

pub fn take_all(edit heap: Heap) -> List<Ref> {
  var taken = List<Ref>()
  while heap.take_waiting() is some(object) { taken.push(object) }
  taken
}
