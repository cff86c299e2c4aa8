type Granule = u32 where it < 3 * 512
type Step = add(Granule) | pop

test "every address that's added comes out once" (steps: List<Step>) {
  var backlog = Backlog.new(), model = Set<u32>()
  backlog.cover(3)
  for step in steps {
    match step {
      :add(granule) => {
        backlog.add(granule * 8)
        model.add(granule * 8)
      }
      :pop => match backlog.pop() {
        some(address) => expect model.swap_remove(address)
        none => expect model.is_empty()
      }
    }
  }

  while backlog.pop() is some(address) { expect model.swap_remove(address) }
  expect model.is_empty()
}
