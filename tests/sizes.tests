// The memory that a heap takes, and the limits on its size.

import sim
import threebit { Config, Footprint, Heap, TooLarge, WrongNumberOfKinds }
import ./helpers { free_by_kind, kind, runtime_heap }

test "counts take 8 bytes for 21 objects, and the table doesn't grow with the heap" {
  words = each(1, 1000)
  footprint = Heap.new(Config { objects: 21 * words, variables: 4, reserve: 1 }).footprint()
  expect footprint.counts == 8 * words and footprint.table == 24 * 16 + 24
  expect footprint.objects == 21 * words * 12 + 4 * 4
}

test "the table gets no more places than the heap has objects" {
  (table_places, table) = each((16, 96), (3, 96), (0, 24))
  heap = Heap.with_kinds([kind(3, 0, 1, 0)], variables: 2, table_places)
  expect heap.footprint() == Footprint { objects: 20, counts: 8, table, kinds: 64 }
}

test "the kinds share the words of counts" {
  heap = Heap.with_kinds(List.filled(64, kind(1, 1, 1, 0)), variables: 1)
  expect heap.footprint().counts == 32
}

test "no object is padded" {
  heap = runtime_heap()
  footprint = heap.footprint()
  expect (footprint.objects, footprint.counts, footprint.table) == (123_240, 3816, 408)
  expect footprint.kinds == 4 * 64
  expect heap.free == 10_000 and free_by_kind(heap, 4) == [6000, 3000, 800, 200]
}

test "the footprint is all the memory that a heap asks for" {
  kinds = List.filled(each(1, 3, 64), kind(100, 3, 2, 1))
  Footprint { objects, counts, table, kinds: fixed } = Heap.with_kinds(kinds, 10).footprint()
  allocated = sim.bytes_allocated(() => _ = Heap.with_kinds(kinds, 10))

  // Each kind has a ProofOnly field, which takes 4 bytes in a test and none in a built program.
  expect allocated == objects + counts + table + fixed + 4 * kinds.size
}

test "a heap has 1 to 64 kinds" {
  kinds = List.filled(each(0, 65), kind(1, 1, 1, 0))
  expect Heap.with_kinds(kinds, variables: 1) fails WrongNumberOfKinds {}
}

test "a heap that its references couldn't address is refused" {
  expect Heap.new(Config {
    objects: 1 << 30,
    variables: 1,
    reserve: 0,
    fields: 1,
  }) fails TooLarge {}

  expect Heap.new(Config { objects: 0, variables: (1 << 31) + 1, reserve: 0 }) fails TooLarge {}
  expect Heap.new(Config {
    objects: each(0, 1 << 56),
    variables: 0,
    reserve: 0,
    fields: 1 << 56,
  }) fails TooLarge {}
}

test "the limit on size is for all the kinds and variables together" {
  half = kind(1 << 30, 0, 1, 0)
  expect Heap.with_kinds([half, half], variables: 1) fails TooLarge {}

  huge = kind(each(0, 1 << 56), 1 << 56, 1 << 56, 0)
  expect Heap.with_kinds(List.filled(64, huge), variables: 1 << 56) fails TooLarge {}
}
