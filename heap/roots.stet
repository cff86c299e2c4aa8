// The references that the program holds directly, in a table whose vacant entries are reused.

// A vacant entry holds the index of the next one.
type Entry = held(u32?) | vacant(u32?)

pub type Roots { entries: List<Entry> = [], first_vacant: u32? = none }

const not_registered = "this Root is from another heap"

pub fn Roots.new() -> Roots { Roots {} }

// Adds a root, and returns its index.
pub fn Roots.add(edit self, target: u32?) -> u32 {
  claim not (old self).is_held(result) and @is_held(result) and @has_set(old self, result, target)

  index = @first_vacant else {
    @entries.push(:held(target))
    return u32(@entries.size - 1)
  }

  :vacant(next) = @entries[index] else panic("only vacant entries are linked")
  @first_vacant = next
  @entries[index] = :held(target)
  index
}

pub fn Roots.get(self, index: u32) -> u32? {
  claim result == @target(index)

  some(:held(target)) = @entries.get(index) else panic(not_registered)
  target
}

pub fn Roots.set(edit self, index: u32, target: u32?) {
  claim @is_held(index) and @has_set(old self, index, target)

  if @entries.get(index) is not some(:held(_)) { panic(not_registered) }
  @entries[index] = :held(target)
}

pub fn Roots.remove(edit self, index: u32) {
  claim @has_set(old self, index, none)

  if @entries.get(index) is not some(:held(_)) { panic(not_registered) }
  @entries[index] = :vacant(@first_vacant)
  @first_vacant = index
}

// Every root's index is below this, which is the most roots that there have been at once.
pub fn Roots.index_limit(self) -> Size { @entries.size }

// Returns the object that an entry keeps alive, if there is one.
pub fn Roots.target(self, index: Int) -> u32? {
  if @entries.get(index) is some(:held(target)) { target } else { none }
}

// Says whether a root has this entry, even one that holds none.
pub spec fn Roots.is_held(self, index: Int) -> Bool { @entries.get(index) is some(:held(_)) }

// One entry has this target, and the other roots are as they were.
pub spec fn Roots.has_set(self, before: Roots, index: Int, target: u32?) -> Bool {
  @target(index) == target and every other: Int {
    other == index
      or (@target(other) == before.target(other) and @is_held(other) == before.is_held(other))
  }
}
