import threebit { Config, Full, Heap }
import ./helpers { empty_variables, shared_by }

fn small_heap(objects: Size) -> Heap {
  Heap.new(Config { objects, variables: 8, reserve: 0, table_places: 0 })
}

test "losing the last reference frees an object, and whatever only it referred to" {
  var heap = small_heap(3)
  parent = heap.allocate(:variable(0))
  own = heap.allocate(:field(parent, 0))
  common = heap.allocate(:field(parent, 1))
  heap.set(:variable(1), common)
  expect heap.count(common) == :small(2) and heap.get(:field(parent, 0)) == own

  heap.set(:variable(0), none)
  expect heap.count(parent) == :free and heap.count(own) == :free
  expect heap.count(common) == :small(1) and heap.free == 2
}

test "a variable can be set to what it holds, or to something that only that keeps alive" {
  var heap = small_heap(2)
  head = heap.allocate(:variable(0))
  tail = heap.allocate(:field(head, 1))
  heap.set(:variable(0), head)
  expect heap.count(head) == :small(1)

  heap.set(:variable(0), tail)
  expect heap.count(head) == :free and heap.count(tail) == :small(1)
}

test "a reused object starts out empty" {
  var heap = small_heap(2)
  first = heap.allocate(:variable(0))
  heap.data(first)[0] = 99
  heap.allocate(:field(first, 0))
  heap.set(:variable(0), none)
  for number in 0..2 {
    object = heap.allocate(:variable(number))
    expect heap.data(object) == [0] and heap.get(:field(object, 0)) is none
  }
}

test "a full heap refuses an allocation, and the place keeps what it held" {
  var heap = small_heap(1)
  only = heap.allocate(:variable(0))
  expect heap.allocate(:variable(0)) fails Full { kind: 0 }
  expect heap.get(:variable(0)) == only and heap.count(only) == :small(1)
}

test "an object with a stuck count outlives all of its references" {
  var heap = small_heap(1)
  object = shared_by(edit heap, 0, 8)
  empty_variables(edit heap, 0, 8)
  expect heap.count(object) == :stuck and heap.free == 0
}

test "a list that's deeper than any stack is freed" {
  var heap = small_heap(200_000), last = heap.allocate(:variable(0))
  while heap.free > 0 { last = heap.allocate(:field(last, 0)) }
  heap.set(:variable(0), none)
  expect heap.free == 200_000
}
