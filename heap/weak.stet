// Clears the weak references whose targets a collection hasn't marked.

import ./bitmap { Bitmap, granule_of, is_in_word, lowest_address, word_span }
import ./objects { Objects, SizedShape, differs_only_in, reference_size, word_at }
import ./sizes { max_heap_size }

// It visits every one of `holders`, marked or not, since a watched object may yet keep any of them.
pub fn clear_all(edit memory: [u8], shapes: [SizedShape], holders: Bitmap, marks: Bitmap) {
  spec heap = Objects { memory: old memory, shapes }
  spec is_ready = are_apart(heap, holders)

  claim if is_ready {
    is_cleared_below(heap, memory, holders, marks, max_heap_size)
  }

  claim terminates

  spec var end = 0
  for word in 0..holders.word_count() {
    // Holders are visited from the lowest up, and those below `end` are done.
    invariant is_next(holders, end, word - 1, 0)
    invariant if is_ready { is_cleared_below(heap, memory, holders, marks, end) }

    var bits = holders.word(word)
    while bits != 0 {
      invariant is_next(holders, end, word, bits)

      holder = lowest_address(word, bits)
      spec before = memory
      proof if is_ready {
        header_is_untouched(heap, memory, holders, marks, end, holder)
      }

      // An object's weak references come after its ordinary ones, and before its bytes.
      from = Objects { memory, shapes }.weak_start(holder)
      to = Objects { memory, shapes }.bytes_start(holder)
      clear(edit memory, from, to, marks)
      proof if is_ready {
        one_more_holder(heap, before, memory, holders, marks, end, holder)
      }

      spec end = holder + 1
      bits &= bits - 1
    }
  }
}

fn clear(edit memory: [u8], from: Int, to: Int, marks: Bitmap) {
  spec is_ready = 0 <= from <= to and (to - from) % reference_size == 0

  claim if is_ready { differs_only_in(old memory, memory, from, to) }
  claim if is_ready { is_cleared(old memory, memory, marks, from, to) }

  for index in 0..(to - from) / reference_size {
    invariant differs_only_in(old memory, memory, from, from + index * reference_size)
    invariant is_cleared(old memory, memory, marks, from, from + index * reference_size)

    at = from + index * reference_size
    target = objects.read_reference(memory, at) else continue
    if marks.has(target) { continue }
    objects.write_reference(edit memory, at, none)
  }
}

// The claims about clearing are written in these terms.

// Each reference in from..to is as it was if its target is marked, and otherwise it's none.
pub spec fn is_cleared(before: [u8], after: [u8], marks: Bitmap, from: Int, to: Int) -> Bool {
  every at in from..to {
    if (at - from) % reference_size == 0 {
      word = word_at(before, at)
      word_at(after, at) == if word > 0 and marks.contains(granule_of(word - 1)) { word } else { 0 }
    }
  }
}

// The holders below `end` have been cleared, and no other byte has changed.
pub spec fn is_cleared_below(
  heap: Objects,
  after: [u8],
  holders: Bitmap,
  marks: Bitmap,
  end: Int,
) -> Bool {
  has_only_written_weak(heap, after, holders, end) and every holder: Int {
    if holders.contains(holder) and holder < end {
      is_cleared(heap.memory, after, marks, heap.weak_start_of(holder), heap.bytes_start_of(holder))
    }
  }
}

// Each byte that has changed is in a weak reference of one of the holders below `end`.
pub spec fn has_only_written_weak(heap: Objects, after: [u8], holders: Bitmap, end: Int) -> Bool {
  after.size == heap.memory.size and every at in 0..after.size {
    after[at] == heap.memory[at] or any holder: Int {
      holders.contains(holder)
        and holder < end
        and heap.weak_start_of(holder) <= at < heap.bytes_start_of(holder)
    }
  }
}

pub spec fn are_apart(heap: Objects, addresses: Bitmap) -> Bool {
  every low: Int {
    every high: Int {
      if addresses.contains(low) and addresses.contains(high) and low < high {
        heap.end_of(low) <= high
      }
    }
  }
}

// The holders that are left, in `bits` or a later word, are those from `end` on.
spec fn is_next(holders: Bitmap, end: Int, word: Int, bits: u64) -> Bool {
  (every address: Int {
    if is_in_word(word, bits, address) { holders.contains(address) }
  })
    and every address: Int {
      if holders.contains(address) {
        (address >= end) == (address / word_span > word or is_in_word(word, bits, address))
      }
    }
}

proof fn header_is_untouched(
  heap: Objects,
  memory: [u8],
  holders: Bitmap,
  marks: Bitmap,
  end: Int,
  holder: Int,
) {
  spec now = Objects { memory, shapes: heap.shapes }

  require are_apart(heap, holders), holders.contains(holder)
  require is_cleared_below(heap, memory, holders, marks, end)

  claim now.weak_start_of(holder) == heap.weak_start_of(holder)
  claim now.bytes_start_of(holder) == heap.bytes_start_of(holder)

  objects.same_words(heap.memory, memory, holder, holder + objects.header_size)
}

proof fn one_more_holder(
  heap: Objects,
  before: [u8],
  after: [u8],
  holders: Bitmap,
  marks: Bitmap,
  end: Int,
  holder: Int,
) {
  spec from = heap.weak_start_of(holder)
  spec to = heap.bytes_start_of(holder)

  require are_apart(heap, holders), holders.contains(holder), end <= holder
  require every other in end..holder { not holders.contains(other) }
  require is_cleared_below(heap, before, holders, marks, end)
  require differs_only_in(before, after, from, to), is_cleared(before, after, marks, from, to)

  claim is_cleared_below(heap, after, holders, marks, holder + 1)

  objects.same_words(heap.memory, before, from, to)
  objects.same_words(before, after, 0, from)
}
