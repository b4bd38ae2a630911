// A caller's mistakes. Those with stranded objects are in stranded.tests.

import threebit { Config, Heap, Object }
import ./helpers { kind, panic_of }

table Mistake              | message: Str? {
  nothing                  | none
  store_freed              | "the object has been freed"
  copy_freed               | "the object has been freed"
  read_freed_field         | "the object has been freed"
  write_freed_data         | "the object has been freed"
  store_from_a_larger_heap | "the object is from another heap"
  copy_from_a_larger_heap  | "the object is from another heap"
  count_from_a_larger_heap | "the object is from another heap"
  kind_from_a_larger_heap  | "the object is from another heap"
  allocate_past_the_kinds  | "the heap has no such kind"
  free_past_the_kinds      | "the heap has no such kind"
  store_past_the_variables | "the heap has no such variable"
  copy_past_the_variables  | "the heap has no such variable"
  store_past_the_fields    | "an object has no such field"
  copy_past_the_fields     | "an object has no such field"
  write_past_the_data      | ""
}

// Index 3 has spare bits in the small heap's word of counts, and 21 is past that word. The larger
// heap's last kind is one that the small heap doesn't have.
fn from_a_larger_heap() -> Object {
  var larger = Heap.with_kinds([kind(21, 2, 1, 0), kind(1, 2, 1, 0)], variables: 22)
  objects = List.filled_by(22, number => larger.allocate(:variable(number), kind: number / 21))
  objects[each(3, 21)]
}

fn make(edit heap: Heap, mistake: Mistake) {
  live = heap.allocate(:variable(0))
  freed = heap.allocate(:variable(1))
  heap.set(:variable(1), none)
  match mistake {
    :nothing => heap.copy(live, :variable(1))
    :store_freed => heap.set(:variable(0), freed)
    :copy_freed => heap.copy(freed, :variable(1))
    :read_freed_field => _ = heap.get(:field(freed, 0))
    :write_freed_data => heap.data(freed)[0] = 1
    :store_from_a_larger_heap => heap.set(:variable(0), from_a_larger_heap())
    :copy_from_a_larger_heap => heap.copy(from_a_larger_heap(), :variable(1))
    :count_from_a_larger_heap => _ = heap.count(from_a_larger_heap())
    :kind_from_a_larger_heap => _ = heap.kind(from_a_larger_heap())
    :allocate_past_the_kinds => heap.allocate(:variable(1), kind: 1)
    :free_past_the_kinds => _ = heap.free_of(1)
    :store_past_the_variables => heap.set(:variable(2), live)
    :copy_past_the_variables => heap.copy(live, :variable(2))
    :store_past_the_fields => heap.set(:field(live, 2), live)
    :copy_past_the_fields => heap.copy(live, :field(live, 2))
    :write_past_the_data => heap.data(live)[1] = 1
  }
}

test "a caller's mistake panics instead of damaging the heap" {
  mistake = each(Mistake.all)
  heap = Heap.new(Config { objects: 3, variables: 2, reserve: each(0, 1) })
  expect panic_of(heap, (edit doomed) => make(edit doomed, mistake)) == mistake.message
}

test "swapping two variables takes a spare one" {
  var heap = Heap.with_kinds([kind(4, 0, 1, 0)], variables: 3)
  a = heap.allocate(:variable(0))
  b = heap.allocate(:variable(1))
  var careless = copy heap
  careless.set(:variable(0), b)
  expect panic_of(careless, (edit doomed) => doomed.set(:variable(1), a))
    == "the object has been freed"

  heap.set(:variable(2), a)
  heap.set(:variable(0), b)
  heap.set(:variable(1), a)
  heap.set(:variable(2), none)
  expect heap.get(:variable(0)) == b and heap.get(:variable(1)) == a
  expect heap.count(a) == :small(1) and heap.count(b) == :small(1) and heap.free == 2
}

test "once its index is reused, a stale handle names the new object" {
  var heap = Heap.with_kinds([kind(1, 0, 1, 0)], variables: 2)
  a = heap.allocate(:variable(0))
  heap.data(a)[0] = 7
  heap.set(:variable(0), none)
  expect heap.count(a) == :free

  b = heap.allocate(:variable(0))
  expect b.index == a.index and heap.data(b) == [0]
  heap.data(a)[0] = 99
  expect heap.data(b) == [99]
}
