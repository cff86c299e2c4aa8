import ./sizes { block_size }

const shapes = [objects.SizedShape.new(objects.Shape { references_per_item: 1 })]

// Nodes are this far apart, so that a few of them span several blocks.
const spacing = 1024

fn address_of(node: Int) -> u32 { u32(node * spacing) }

fn memory_of(edges: [List<Int>]) -> List<u8> {
  var memory = List.filled(edges.size * spacing, u8(0))
  for node, targets in edges {
    header = objects.Header { layout: 0, length: u32(targets.size) }
    objects.write_header(edit memory, address_of(node), header)
    for index, target in targets {
      objects.write_reference(edit memory, node * spacing + 8 + index * 4, address_of(target))
    }
  }

  memory
}

// The plain version adds targets until nothing changes.
fn reachable(edges: [List<Int>], roots: [Int]) -> Set<Int> {
  var found = Set.of(roots)
  loop {
    before = found.size
    for node in found.keys() { found.extend(edges[node]) }
    if found.size == before { return found }
  }
}

// Marks a graph, compares that with the plain version, and returns how often the stack overflowed.
fn check_marking(edges: [List<Int>], roots: [Int], stack_size: Size) -> Int {
  memory = memory_of(edges)
  var marker = Marker.new(stack_size), marks = Bitmap.new(), live_bytes = 0
  marker.cover(memory.size.ceil_div(block_size))
  marks.cover(memory.size.ceil_div(block_size))
  heap = Objects { memory, shapes }
  for root in roots {
    live_bytes += marker.mark(address_of(root), heap, edit marks)
  }

  expected = reachable(edges, roots)
  for node in 0..edges.size { expect marks.has(address_of(node)) == expected.has(node) }

  // This would be too high if any object were scanned twice.
  expect live_bytes == expected.keys().sum(node => edges[node].size * 4)
  marker.overflows
}

type Node = Int where 0 <= it < 12
type Links = List<(Node, Node)> where it.size <= 200

test "it marks just what's reachable, with a stack of any size" (links: Links, roots: List<Node>) {
  var edges = List.filled(12, List<Int>())
  for (from, to) in links { edges[from].push(to) }
  for stack_size in [0, 1, 2, 12] {
    _ = check_marking(edges, roots.map(it => Int(it)), stack_size)
  }
}

test "objects that overflow the stack are still scanned" {
  // Node 0 refers to 100 others, each of which is the only way to one more. Node 201 is garbage.
  var edges = List.filled(202, List<Int>())
  for child in 1..=100 {
    edges[0].push(child)
    edges[child].push(child + 100)
  }

  edges[201].push(0)
  expect check_marking(edges, [0], 4) == 96
  expect check_marking(edges, [0], 100) == 0
}
