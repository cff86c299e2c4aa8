// A tiny stack machine whose numbers and pairs live in the heap. Its stack is a list in the heap
// too, so one root keeps everything that it needs alive.

import marksweep { Heap, Layout, Options, Ref, Root, Shape }

type Op = number(u32) | nil | cons | drop

type Machine { heap: Heap, number: Layout, pair: Layout, stack: Root }

fn Machine.new() -> Machine {
  var heap = Heap.new(Options { max_blocks: 256 })
  number = heap.declare(Shape { bytes: 4 })
  pair = heap.declare(Shape { references: 2 })
  stack = heap.add_root(none)
  Machine { heap, number, pair, stack }
}

// The allocation may collect, but `value` is safe because it's passed in.
fn Machine.push(edit self, value: Ref?) {
  top = @heap.allocate(@pair, [value, @heap.get_root(@stack)])
  @heap.set_root(@stack, top)
}

// Nothing keeps the result alive, so it has to be stored or passed to the next allocation.
fn Machine.pop(edit self) -> Ref? {
  top = @heap.get_root(@stack) else panic("the stack is empty")
  @heap.set_root(@stack, @heap.get(top, 1))
  @heap.get(top, 0)
}

fn Machine.run(edit self, program: [Op]) {
  for op in program {
    match op {
      :number(n) => {
        object = @heap.allocate(@number)
        @heap.bytes(object).store_le32(0, n)
        @push(object)
      }
      :nil => @push(none)
      :cons => {
        head = @pop()
        tail = @pop()
        @push(@heap.allocate(@pair, [head, tail]))
      }
      :drop => _ = @pop()
    }
  }
}

fn Machine.sum(self, list: Ref?) -> Int {
  var total = 0, rest = list
  while rest is some(pair) {
    if @heap.get(pair, 0) is some(head) and @heap.layout(head) == @number {
      total += @heap.bytes(head).load_le32(0)
    }

    rest = @heap.get(pair, 1)
  }

  total
}

fn Machine.report(self, when: Str) {
  stats = @heap.stats()
  bytes = stats.bytes
  Console.print("{when}: {stats.collections} collections, {stats.empty_blocks} empty blocks")
  parts = "{bytes.live} live + {bytes.free} free + {bytes.overhead} overhead"
  Console.print("  {stats.size} bytes = {parts} + {bytes.unswept} unswept")
}

fn main() {
  var machine = Machine.new()

  // Builds the list of 1 to 1000, and throws away 20 other numbers for each one that it keeps.
  machine.run([:nil])
  for n in 1..=1000 {
    machine.run([:number(u32(n)), :cons])
    for _ in 0..20 { machine.run([:number(0), :drop]) }
  }

  machine.heap.collect()
  machine.report("Marked")
  machine.heap.sweep_all()
  machine.report("Swept")

  list = machine.pop()
  Console.print("The list adds up to {machine.sum(list)}")
  machine.heap.collect()
  machine.report("Dropped")
}
