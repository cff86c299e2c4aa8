// What the tests share with the programs in large/ and bench/, which can't import a .tests file.

import marksweep { Heap, Layout, Ref, Shape }

// 256 pairs fill a block.
pub const pair_shape = Shape { references: 2 }
pub const string_shape = Shape { bytes_per_item: 1 }
pub const file_shape = Shape { bytes: 8 }
pub const box_shape = Shape { weak_references: 1 }
pub const record_shape = Shape { references: 2, references_per_item: 1 }
pub const table_shape = Shape { references_per_item: 2 }

pub fn make_string(edit heap: Heap, string: Layout, text: Str) -> Ref {
  object = heap.allocate(string, length: text.size)
  heap.bytes(object).copy_from(text)
  object
}

pub fn references_of(heap: Heap, object: Ref) -> List<Ref?> {
  List.filled_by(heap.reference_count(object), index => heap.get(object, index))
}

pub fn take_all(edit heap: Heap) -> List<Ref> {
  var taken = List<Ref>()
  while heap.take_waiting() is some(object) { taken.push(object) }
  taken
}

// Takes all the waiting files, and returns how many there were. Each counts in its first byte how
// often it has been taken, and is watched anew until that reaches `takings`.
pub fn retry_closes(edit heap: Heap, takings: Int) -> Int {
  var taken = 0
  while heap.take_waiting() is some(dead) {
    taken += 1
    heap.bytes(dead)[0] += 1
    if heap.bytes(dead)[0] < takings { heap.watch(dead) }
  }

  taken
}

// Stands in for `expect` in a program. It logs what was expected, since a panic's message is fixed.
pub fn check(expected: Str, is_right: Bool) {
  if is_right { return }
  Log.line("expected {expected}")
  panic("a check failed")
}
