type Step = add(u32?) | set(u8, u32?) | remove(u8)

test "the table agrees with a Map, and reuses its entries" (steps: List<Step>) {
  var roots = Roots.new(), model = Map<u32, u32?>(), most_at_once = 0
  for step in steps {
    match step {
      :add(target) => {
        index = roots.add(target)
        expect not model.has(index)
        model[index] = target
      }
      :set(pick, target) => if picked(model.keys(), pick) is some(index) {
        roots.set(index, target)
        model[index] = target
      }
      :remove(pick) => if picked(model.keys(), pick) is some(index) {
        roots.remove(index)
        _ = model.swap_remove(index)
      }
    }

    most_at_once = max(most_at_once, model.size)
    for index, target in model { expect roots.get(index) == target }
  }

  visited = List.filled_by(roots.index_limit(), index => roots.target(index)).filter_map(it => it)
  expect visited.sorted() == model.filter_map((_, target) => target).sorted()
  expect roots.entries.size == most_at_once
}

fn picked(indexes: [u32], pick: u8) -> u32? {
  if indexes.is_empty() { none } else { indexes[Int(pick) % indexes.size] }
}
