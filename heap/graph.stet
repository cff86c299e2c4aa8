// What it means for an object to be reachable. Nothing here runs.

import ./bitmap { Bitmap }
import ./objects { Objects, word_at }

spec data Steps { count: Int }

// Says whether some chain of references, which may be empty, leads from one object to another.
pub spec fn reaches(heap: Objects, from: Int, to: Int) -> Bool {
  opaque

  any steps: Steps { reaches_in(heap, from, to, steps.count) }
}

spec fn reaches_in(heap: Objects, from: Int, to: Int, steps: Int) -> Bool {
  if steps <= 0 { return from == to }
  any last: Int {
    reaches_in(heap, from, last, steps - 1) and heap.refers_to(last, to)
  }
}

// Says whether everything that an object refers to is marked.
pub spec fn is_scanned(heap: Objects, marks: Bitmap, address: Int) -> Bool {
  every target: Int {
    if heap.refers_to(address, target) { marks.contains(target) }
  }
}

// Says whether no reference leads out of the marked objects.
pub spec fn is_closed(heap: Objects, marks: Bitmap) -> Bool {
  every address: Int {
    if marks.contains(address) { is_scanned(heap, marks, address) }
  }
}

pub proof fn reaches_itself(heap: Objects, address: Int) { claim reaches(heap, address, address) }

pub proof fn follows_reference(heap: Objects, from: Int, last: u32, at: Int, to: u32) {
  require reaches(heap, from, last), heap.has_ordinary_at(last, at)
  require word_at(heap.memory, at) == to + 1
  claim reaches(heap, from, to)

  reaches_target(heap, from, last, to)
}

pub proof fn reaches_target(heap: Objects, from: Int, last: u32, to: u32) {
  require reaches(heap, from, last), heap.refers_to(last, to)
  claim reaches(heap, from, to)

  prove every steps: Steps {
    if reaches_in(heap, from, last, steps.count) { reaches(heap, from, to) }
  } by {
    prove reaches_in(heap, from, to, Steps { count: max(steps.count, 0) + 1 }.count)
  }
}

// No chain of references leads out of a closed set.
pub proof fn stays_inside(heap: Objects, marks: Bitmap, from: Int) {
  require is_closed(heap, marks), marks.contains(from)
  claim every to: Int {
    if reaches(heap, from, to) { marks.contains(to) }
  }

  prove every steps: Steps {
    every to: Int {
      if reaches_in(heap, from, to, steps.count) { marks.contains(to) }
    }
  } by {
    stays_inside_for(heap, marks, from, steps.count)
  }
}

pub proof fn all_stay_inside(heap: Objects, marks: Bitmap) {
  require is_closed(heap, marks)
  claim every from: Int {
    every to: Int {
      if marks.contains(from) and reaches(heap, from, to) { marks.contains(to) }
    }
  } by {
    stays_inside(heap, marks, from)
  }
}

proof fn stays_inside_for(heap: Objects, marks: Bitmap, from: Int, steps: Int) {
  require is_closed(heap, marks), marks.contains(from)
  claim every to: Int {
    if reaches_in(heap, from, to, steps) { marks.contains(to) }
  }

  if steps > 0 { stays_inside_for(heap, marks, from, steps - 1) }
}

// What an object reaches depends only on the references inside a closed set around it.
pub proof fn same_reach(before: Objects, after: Objects, marks: Bitmap) {
  require is_closed(before, marks), has_same_references(before, after, marks)
  claim every from: Int {
    every to: Int {
      if marks.contains(from) and reaches(before, from, to) { reaches(after, from, to) }
    }
  }

  prove every from: Int {
    every steps: Steps {
      every to: Int {
        if marks.contains(from) and reaches_in(before, from, to, steps.count) {
          reaches_in(after, from, to, steps.count)
        }
      }
    }
  } by {
    same_reach_in(before, after, marks, from, steps.count)
  }
}

pub spec fn has_same_references(before: Objects, after: Objects, marks: Bitmap) -> Bool {
  every from: Int {
    every to: Int {
      if marks.contains(from) { after.refers_to(from, to) == before.refers_to(from, to) }
    }
  }
}

proof fn same_reach_in(before: Objects, after: Objects, marks: Bitmap, from: Int, steps: Int) {
  require is_closed(before, marks), has_same_references(before, after, marks), marks.contains(from)
  claim every to: Int {
    if reaches_in(before, from, to, steps) { reaches_in(after, from, to, steps) }
  }

  if steps > 0 {
    same_reach_in(before, after, marks, from, steps - 1)
    stays_inside_for(before, marks, from, steps - 1)
  }
}
