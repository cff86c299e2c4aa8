// The objects that the program watches, and the queue in which they wait once they're unreachable.
//
// Both are chains of links in one table, so any object can leave either in constant time, and a
// collection can move objects from one to the other without taking memory.

import ./bitmap { Bitmap, granule_of }

type Link { is_waiting: Bool, previous: u32?, next: u32? }
type Links = Map<u32, Link>

type Chain {
  first: u32? = none,
  last: u32? = none,
  size: Size = 0,
  order: ProofOnly<List<u32>> = proof_only([]),
}

// Each chain is in the order in which its objects joined it.
pub type Watches { links: Links = Map(), watched: Chain = Chain {}, waiting: Chain = Chain {} }
  claim @watched.is_linked(@links) and @waiting.is_linked(@links)
  claim every address: u32 {
    @watched.order.has(address) == (@links.get(address)?.is_waiting == false)
  }
  claim every address: u32 {
    @waiting.order.has(address) == (@links.get(address)?.is_waiting == true)
  }

// The watched objects, the earliest watched first.
pub spec fn Watches.watch_list(self) -> [u32] { @watched.order }

// The waiting objects, the next to be taken first.
pub spec fn Watches.queue(self) -> [u32] { @waiting.order }

pub fn Watches.new() -> Watches {
  claim result.watch_list().size == 0 and result.queue().size == 0

  Watches {}
}

pub fn Watches.watched_count(self) -> Size {
  claim result == @watch_list().size

  @watched.size
}

pub fn Watches.waiting_count(self) -> Size {
  claim result == @queue().size

  @waiting.size
}

// Watches an object, unless it's already watched or waiting.
pub fn Watches.add(edit self, address: u32) {
  claim @has_added(old self, address)

  if @links.has(address) { return }
  @links[address] = Link { is_waiting: false, previous: none, next: none }
  @watched.push(edit @links, address)
}

// Takes an object out of whichever chain it's in, if any.
pub fn Watches.remove(edit self, address: u32) {
  claim @has_removed(old self, address)

  link = @links.get(address) else return
  if link.is_waiting {
    @waiting.remove(edit @links, address)
    proof @watched.stays_linked(old @links, @links)
  } else {
    @watched.remove(edit @links, address)
    proof @waiting.stays_linked(old @links, @links)
  }

  spec unlinked = @links
  @links.swap_remove(address)
  proof @watched.stays_linked(unlinked, @links)
  proof @waiting.stays_linked(unlinked, @links)
}

pub fn Watches.take_waiting(edit self) -> u32? {
  claim result == (old self).queue().first()
  claim if result is some(taken) {
    @has_removed(old self, taken)
  } else {
    identical(self, old self)
  }

  address = try @waiting.first
  @remove(address)
  address
}

// Moves each watched object that isn't marked to the end of the queue, the latest watched first.
pub fn Watches.queue_unmarked(edit self, marks: Bitmap) {
  spec all = (old self).watch_list()

  claim @has_queued(old self, marks)
  claim terminates

  var next = @watched.last
  spec var left = all.size
  while next is some(address) {
    decreases left
    invariant 0 <= left <= all.size and next == all.get(left - 1)
    invariant @watch_list() == all[..left] + marked(all[left..], marks)
    invariant @queue() == (old self).queue() + unmarked(all[left..], marks).reversed()

    spec left -= 1
    prove @watch_list()[left] == address and is_link_at(@watch_list(), @links, left)
    prove all[left..] == [address] + all[left + 1..]
    next = @links[address].previous
    if marks.has(address) { continue }
    @queue_one(address)
  }
}

fn Watches.queue_one(edit self, address: u32) {
  proved require @watch_list().has(address)
  claim @queue() == (old self).queue() + [address]
  claim every i in 0..(old self).watch_list().size {
    if (old self).watch_list()[i] == address { @watch_list() == (old self).watch_list().without(i) }
  }

  @watched.remove(edit @links, address)
  spec unlinked = @links
  @links[address].is_waiting = true
  proof @waiting.stays_linked(old @links, @links)
  @waiting.push(edit @links, address)
  proof @watched.stays_linked(unlinked, @links)
}

// Every entry of the table has an index below this.
pub fn Watches.index_limit(self) -> Size {
  claim every address in @queue() {
    any index in 0..result { @waiting_at(index) == address }
  }

  @links.size
}

// Returns the object that has this entry, if it's waiting. The entries are in no useful order.
pub fn Watches.waiting_at(self, index: Size) -> u32? {
  claim if result is some(address) { @queue().has(address) }

  if index < @links.size and @links.value_at(index).is_waiting {
    @links.key_at(index)
  } else {
    none
  }
}

// Adds an object that has a link, but is in no chain.
fn Chain.push(edit self, edit links: Links, address: u32) {
  proved require @is_linked(links) and links.has(address) and not @order.has(address)
  claim @is_linked(links) and @order == old @order + [address]
  claim has_only_relinked(old links, links, @order)

  edit link = links[address]
  link.previous = @last
  link.next = none
  if @last is some(last) { links[last].next = address } else { @first = address }
  @last = address
  @size += 1
  @order = proof_only(@order + [address])
  prove every i in 0..@size - 1 {
    is_link_at(old @order, old links, i) and is_link_at(@order, links, i)
  }
}

// Takes an object out, and leaves its link in the table.
fn Chain.remove(edit self, edit links: Links, address: u32) {
  proved require @is_linked(links) and @order.has(address)
  claim @is_linked(links) and @order == without(old @order, address)
  claim every i in 0..(old @order).size {
    if (old @order)[i] == address { @order == (old @order).without(i) }
  }

  claim every other: u32 {
    @order.has(other) == (other != address and (old @order).has(other))
  }

  claim has_only_relinked(old links, links, old @order)

  spec order = @order
  spec index = order.find(address) else 0
  Link { previous, next, .. } = links[address]
  prove order[index] == address
    and previous == order.get(index - 1)
    and next == order.get(index + 1)
  if previous is some(other) { links[other].next = next } else { @first = next }
  if next is some(other) { links[other].previous = previous } else { @last = previous }
  @size -= 1
  @order = proof_only(order.without(index))
  prove every i in 0..index {
    is_link_at(order, old links, i) and is_link_at(@order, links, i)
  }

  prove every i in index..@order.size {
    is_link_at(order, old links, i + 1) and is_link_at(@order, links, i)
  }
}

// The claims about watches are written in these terms.

pub spec fn Watches.has(self, address: u32) -> Bool {
  @watch_list().has(address) or @queue().has(address)
}

pub spec fn Watches.has_added(self, before: Watches, address: u32) -> Bool {
  if before.has(address) { return identical(self, before) }
  @watch_list() == before.watch_list() + [address] and @queue() == before.queue()
}

pub spec fn Watches.has_removed(self, before: Watches, address: u32) -> Bool {
  @watch_list() == without(before.watch_list(), address)
    and @queue() == without(before.queue(), address)
    and every other: u32 { @has(other) == (other != address and before.has(other)) }
}

pub spec fn Watches.has_queued(self, before: Watches, marks: Bitmap) -> Bool {
  @watch_list() == marked(before.watch_list(), marks)
    and @queue() == before.queue() + unmarked(before.watch_list(), marks).reversed()
    and every address: u32 {
      is_dead = before.watch_list().has(address) and not marks.contains(granule_of(address))
      @has(address) == before.has(address)
        and @queue().has(address) == (is_dead or before.queue().has(address))
    }
}

spec fn marked(order: [u32], marks: Bitmap) -> [u32] {
  order.filter(address => marks.contains(granule_of(address)))
}

spec fn unmarked(order: [u32], marks: Bitmap) -> [u32] {
  order.filter(address => not marks.contains(granule_of(address)))
}

spec fn without(order: [u32], address: u32) -> [u32] {
  opaque

  claim if not order.has(address) { result == order }

  if order.find(address) is some(index) { order.without(index) } else { order }
}

spec fn Chain.is_linked(self, links: Links) -> Bool {
  @size == @order.size
    and @first == @order.first()
    and @last == @order.last()
    and (every j in 0..@order.size {
      every i in 0..j { @order[i] != @order[j] }
    })
    and every i in 0..@order.size { is_link_at(@order, links, i) }
}

spec fn is_link_at(order: [u32], links: Links, index: Int) -> Bool {
  opaque

  order.get(index) is some(address)
    and links.get(address) is some(link)
    and link.previous == order.get(index - 1)
    and link.next == order.get(index + 1)
}

// A chain depends only on the links of its own objects.
proof fn Chain.stays_linked(self, before: Links, after: Links) {
  require @is_linked(before)
  require every address in @order { after.get(address) == before.get(address) }
  claim @is_linked(after)
}

// All that has changed is the neighbors of these objects.
spec fn has_only_relinked(before: Links, after: Links, order: [u32]) -> Bool {
  every address: u32 {
    after.get(address)?.is_waiting == before.get(address)?.is_waiting
      and (order.has(address) or after.get(address) == before.get(address))
  }
}
