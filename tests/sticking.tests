import threebit { Config, Heap }
import ./helpers { empty_variables, shared_by }

// With no reserve, nothing would ever restore a count that stuck.
fn heap_with(table_places: Size) -> Heap {
  Heap.new(Config { objects: 2, variables: 14, reserve: 0, table_places })
}

test "storing what a place already holds isn't a seventh reference" {
  var heap = heap_with(table_places: 0)
  object = shared_by(edit heap, 0, 6)
  heap.set(:variable(0), object)
  expect heap.count(object) == :small(6)

  empty_variables(edit heap, 0, 6)
  expect heap.free == 2
}

test "a reference that replaces one from a freed object isn't a seventh" {
  var heap = heap_with(table_places: 0)
  tail = shared_by(edit heap, 0, 5)
  head = heap.allocate(:variable(5))
  heap.set(:field(head, 0), tail)

  heap.set(:variable(5), tail)
  expect heap.count(head) == :free and heap.count(tail) == :small(6)
}

test "a seventh reference gets the place that the same store vacates" {
  var heap = heap_with(table_places: 1)
  falling = shared_by(edit heap, 0, 7)
  rising = shared_by(edit heap, 7, 13)

  heap.set(:variable(0), rising)
  expect heap.count(falling) == :small(6) and heap.count(rising) == :spilled(7)
}
