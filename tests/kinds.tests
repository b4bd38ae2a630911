import threebit { Config, Full, Heap }
import ./helpers { free_by_kind, kind, panic_of, runtime_heap }

const pair = 0
const string = 2
const vector = 3

test "an object has its own kind's index, data and fields" {
  var heap = runtime_heap()
  text = heap.allocate(:variable(0), kind: string)
  expect heap.kind(text) == string and 9000 <= text.index <= 9799
  expect heap.data(text) == [0; 8]
  expect heap.get(:field(heap.allocate(:variable(1), kind: vector), 15)) is none
  expect heap.kind(heap.allocate(:variable(2))) == pair
}

test "a field that only another kind has panics, and so does a kind that doesn't exist" {
  (number, field) = each((string, 0), (vector, 16), (pair, 2), (4, 0))
  message = panic_of(runtime_heap(), (edit heap) => {
    _ = heap.get(:field(heap.allocate(:variable(0), number), field))
  })

  expect message
    == if number == 4 { "the heap has no such kind" } else { "an object has no such field" }
}

test "room is never lent between kinds, and goes back to the kind that it came from" {
  var heap = Heap.with_kinds([kind(2, 2, 1, 0), kind(1, 0, 8, 0)], variables: 2)
  parent = heap.allocate(:variable(0), kind: 0)
  child = heap.allocate(:field(parent, 0), kind: 1)
  expect heap.allocate(:variable(1), kind: 1) fails Full { kind: 1 }
  expect heap.traces == 0 and free_by_kind(heap, 2) == [1, 0]

  heap.set(:variable(0), none)
  expect free_by_kind(heap, 2) == [2, 1]
  expect heap.count(child) == :free and heap.kind(child) == 1
}

test "a chain through 64 kinds is freed" {
  var heap = Heap.with_kinds(List.filled(64, kind(1, 1, 1, 0)), variables: 1)
  var last = heap.allocate(:variable(0))
  for number in 1..64 { last = heap.allocate(:field(last, 0), kind: number) }
  expect heap.free == 0

  heap.set(:variable(0), none)
  expect free_by_kind(heap, 64) == List.filled(64, 1)
}

fn failure_of(call: fn() fails Full) -> Full? {
  call() catch full { return full }
  none
}

test "a failure says which kind is full" {
  var heap = Heap.with_kinds([kind(1000, 2, 1, 0), kind(1, 2, 1, 0)], variables: 2)
  a = heap.allocate(:variable(0), kind: 1)
  allocating = failure_of(() => _ = heap.allocate(:variable(1), kind: 1))
  copying = failure_of(() => _ = heap.copy(a, :variable(1)))
  full = try each(allocating, copying)
  expect full.kind == 1 and "{full}" == "the heap has no free object of kind 1"
}

test "a heap of one kind says that kind 0 is full" {
  var heap = Heap.new(Config { objects: 0, variables: 2, reserve: 0 })
  full = try failure_of(() => _ = heap.allocate(:variable(0)))
  expect full.kind == 0 and "{full}" == "the heap has no free object of kind 0"
}
