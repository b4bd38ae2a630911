// What the tests share.

import runtime
import sim
import tasks
import threebit { Heap, Kind, Object, Place }

pub fn kind(objects: Size, fields: Size, data_words: Size, reserve: Size) -> Kind {
  Kind { objects, fields, data_words, reserve }
}

// Pairs, numbers, strings and vectors.
pub fn runtime_heap() -> Heap {
  kinds = [kind(6000, 2, 1, 0), kind(3000, 0, 1, 0), kind(800, 0, 8, 0), kind(200, 16, 1, 0)]
  Heap.with_kinds(kinds, variables: 10)
}

pub fn free_by_kind(heap: Heap, kinds: Size) -> List<Int> {
  List.filled_by(kinds, number => heap.free_of(number))
}

// Makes an object, and puts it in each of a range of variables.
pub fn shared_by(edit heap: Heap, from: Size, to: Size, of_kind: Size = 0) -> ignorable Object {
  object = heap.allocate(:variable(from), of_kind)
  for number in from + 1..to { heap.set(:variable(number), object) }
  object
}

pub fn empty_variables(edit heap: Heap, from: Size, to: Size) {
  for number in from..to { heap.set(:variable(number), none) }
}

// Points field 0 of a variable's object at that object, and empties the variable.
pub fn strand(edit heap: Heap, variable: Size) {
  object = heap.get(:variable(variable)) else panic("the variable is empty")
  heap.set(:field(object, 0), object)
  heap.set(:variable(variable), none)
}

// Makes an object in a variable, and strands it.
pub fn strand_new(edit heap: Heap, variable: Size = 0, of_kind: Size = 0) -> ignorable Object {
  object = heap.allocate(:variable(variable), of_kind)
  strand(edit heap, variable)
  object
}

// Copies the original if there is one, and otherwise allocates.
pub fn copy_or_allocate(
  edit heap: Heap,
  original: Object?,
  place: Place,
  of_kind: Size = 0,
) -> ignorable Object {
  if original is some(object) { heap.copy(object, place) } else { heap.allocate(place, of_kind) }
}

// The message that a call panics with, or none if it returns. A guard's message is empty. A panic
// leaves no heap behind, so the call is made on a copy of it.
pub fn panic_of<E: Copy>(heap: Heap, call: concurrent fn(edit Heap) fails E) -> Text? {
  sim.allow_panics(1)
  tasks.isolated(() => {
    var doomed = copy heap
    call(edit doomed)
  }) catch tasks.StopReport { .. } {
    return runtime.last_stop()?.message else ""
  }

  none
}
