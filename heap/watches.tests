type Object = u8 where it < 8

// A collection has a bit for each object that it marks.
type Step = add(Object) | remove(Object) | take_one | collect(u8)

fn address_of(object: Int) -> u32 { u32(object * 16) }

test "the chains agree with two lists" (steps: List<Step>) {
  var watches = Watches.new(), watched = List<u32>(), waiting = List<u32>()
  for step in steps {
    match step {
      :add(object) => {
        watches.add(address_of(object))
        if not (watched + waiting).has(address_of(object)) { watched.push(address_of(object)) }
      }
      :remove(object) => {
        watches.remove(address_of(object))
        watched.retain(address => address != address_of(object))
        waiting.retain(address => address != address_of(object))
      }
      :take_one => {
        expect watches.take_waiting() == waiting.first()
        if not waiting.is_empty() { waiting.remove(0) }
      }
      :collect(marked) => {
        var marks = Bitmap.new()
        marks.cover(1)
        for object in 0..8 {
          if ((marked >> object) & 1) == 1 { marks.add(address_of(object)) }
        }

        watches.queue_unmarked(marks)
        waiting += watched.filter(address => not marks.has(address)).reversed()
        watched.retain(address => marks.has(address))
      }
    }

    expect watches.watched_count() == watched.size and watches.waiting_count() == waiting.size
    entries = List.filled_by(watches.index_limit(), index => watches.waiting_at(index))
    expect entries.size == watched.size + waiting.size
    expect entries.filter_map(it => it).sorted() == waiting.sorted()
  }

  for address in waiting { expect watches.take_waiting() == address }
}
