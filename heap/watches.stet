// The objects that the program watches, and the queue in which they wait once they're unreachable.
//
// Both are chains of links in one table, so any object can leave either in constant time, and a
// collection can move objects from one to the other without taking memory.

import ./bitmap { Bitmap }

type Link { is_waiting: Bool, previous: u32?, next: u32? }
type Links = Map<u32, Link>

type Chain { first: u32? = none, last: u32? = none, size: Size = 0 }

// Each chain is in the order in which its objects joined it.
pub type Watches { links: Links = Map(), watched: Chain = Chain {}, waiting: Chain = Chain {} }

pub fn Watches.new() -> Watches { Watches {} }

pub fn Watches.watched_count(self) -> Size { @watched.size }

pub fn Watches.waiting_count(self) -> Size { @waiting.size }

// Watches an object, unless it's already watched or waiting.
pub fn Watches.add(edit self, address: u32) {
  if @links.has(address) { return }
  @links[address] = Link { is_waiting: false, previous: none, next: none }
  @watched.push(edit @links, address)
}

// Takes an object out of whichever chain it's in, if any.
pub fn Watches.remove(edit self, address: u32) {
  link = @links.get(address) else return
  if link.is_waiting {
    @waiting.remove(edit @links, address)
  } else {
    @watched.remove(edit @links, address)
  }

  @links.swap_remove(address)
}

pub fn Watches.take_waiting(edit self) -> u32? {
  address = try @waiting.first
  @remove(address)
  address
}

// Moves each watched object that isn't marked to the end of the queue, the latest watched first.
pub fn Watches.queue_unmarked(edit self, marks: Bitmap) {
  var next = @watched.last
  while next is some(address) {
    next = @links[address].previous
    if marks.has(address) { continue }
    @watched.remove(edit @links, address)
    @links[address].is_waiting = true
    @waiting.push(edit @links, address)
  }
}

// Every entry of the table has an index below this.
pub fn Watches.index_limit(self) -> Size { @links.size }

// Returns the object that has this entry, if it's waiting. The entries are in no useful order.
pub fn Watches.waiting_at(self, index: Size) -> u32? {
  if @links.value_at(index).is_waiting { @links.key_at(index) } else { none }
}

// Adds an object that has a link, but is in no chain.
fn Chain.push(edit self, edit links: Links, address: u32) {
  edit link = links[address]
  link.previous = @last
  link.next = none
  if @last is some(last) { links[last].next = address } else { @first = address }
  @last = address
  @size += 1
}

// Takes an object out, and leaves its link in the table.
fn Chain.remove(edit self, edit links: Links, address: u32) {
  Link { previous, next, .. } = links[address]
  if previous is some(other) { links[other].next = next } else { @first = next }
  if next is some(other) { links[other].previous = previous } else { @last = previous }
  @size -= 1
}
