// Clears the weak references whose targets a collection hasn't marked.

import ./bitmap { Bitmap, lowest_address }
import ./objects { Objects, SizedShape, reference_size }

// It visits every one of `holders`, marked or not, since a watched object may yet keep any of them.
pub fn clear_all(edit memory: [u8], shapes: [SizedShape], holders: Bitmap, marks: Bitmap) {
  for word in 0..holders.word_count() {
    var bits = holders.word(word)
    while bits != 0 {
      holder = lowest_address(word, bits)
      from = Objects { memory, shapes }.traced_fields(holder).middle
      to = Objects { memory, shapes }.fields(holder).middle
      clear(edit memory, from, to, marks)
      bits &= bits - 1
    }
  }
}

fn clear(edit memory: [u8], from: Int, to: Int, marks: Bitmap) {
  for at in from..to by reference_size {
    target = objects.read_reference(memory, at) else continue
    if not marks.has(target) { objects.write_reference(edit memory, at, none) }
  }
}
