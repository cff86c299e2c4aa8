// The references that the program holds directly, in a table whose vacant entries are reused.

// A vacant entry holds the index of the next one.
type Entry = held(u32?) | vacant(u32?)

pub type Roots { entries: List<Entry> = [], first_vacant: u32? = none }

const not_registered = "this Root is from another heap"

pub fn Roots.new() -> Roots { Roots {} }

// Returns roughly how many bytes a visit to every root reads.
pub fn Roots.table_size(self) -> Int { @entries.size * 8 }

// Adds a root, and returns its index.
pub fn Roots.add(edit self, target: u32?) -> u32 {
  index = @first_vacant else {
    @entries.push(:held(target))
    return u32(@entries.size - 1)
  }

  :vacant(next) = @entries[index] else panic("only vacant entries are linked")
  @first_vacant = next
  @entries[index] = :held(target)
  index
}

pub fn Roots.get(self, index: u32) -> u32? {
  :held(target) = @entries[index] else panic(not_registered)
  target
}

pub fn Roots.set(edit self, index: u32, target: u32?) {
  if @entries[index] is not :held(_) { panic(not_registered) }
  @entries[index] = :held(target)
}

pub fn Roots.remove(edit self, index: u32) {
  if @entries[index] is not :held(_) { panic(not_registered) }
  @entries[index] = :vacant(@first_vacant)
  @first_vacant = index
}

pub fn Roots.each_target(self, visit: fn(u32)) {
  for entry in @entries {
    if entry is :held(some(target)) { visit(target) }
  }
}
