// Why the binary heap keeps its weakest tally on top, and so only ever gives up that one.

part of ranking

spec fn parent(at: Int) -> Int { (at - 1) / 2 }

spec fn is_heap(heap: [Tally]) -> Bool {
  opaque
  every at in 1..heap.size { not heap[parent(at)].comes_before(heap[at]) }
}

spec fn swapped(heap: [Tally], a: Int, b: Int) -> [Tally] {
  require 0 <= a < heap.size, 0 <= b < heap.size
  claim is_permutation(result, heap)

  heap.with_item_at(a, heap[b]).with_item_at(b, heap[a])
}

// The heap would be in order across `moving`, if that weren't there.
spec fn is_bridged(heap: [Tally], moving: Int) -> Bool {
  require 0 <= moving < heap.size

  every at in 1..heap.size {
    moving == 0 or parent(at) != moving or not heap[parent(moving)].comes_before(heap[at])
  }
}

// Only `moving` and its parent may be out of order.
spec fn is_rising(heap: [Tally], moving: Int) -> Bool {
  opaque
  0 <= moving < heap.size
    and is_bridged(heap, moving)
    and every at in 1..heap.size { at == moving or not heap[parent(at)].comes_before(heap[at]) }
}

proof fn top_is_weakest(heap: [Tally]) {
  require is_heap(heap)
  claim every at in 0..heap.size { not heap[0].comes_before(heap[at]) }
}

spec fn is_sorted_from(heap: [Tally], from: Int) -> Bool {
  opaque
  every j, later in heap {
    every i in 0..j { j < from or not later.comes_before(heap[i]) }
  }
}

proof fn sorting_goes_on(before: [Tally], after: [Tally], left: Int) {
  require 0 < left < before.size, after.size == before.size
  require is_heap(before[..left + 1]), is_sorted_from(before, left + 1)
  require is_permutation(after[..left], before[..left].with_item_at(0, before[left]))
  require after[left] == before[0], every at in left + 1..before.size { after[at] == before[at] }
  claim is_permutation(after, before) and is_sorted_from(after, left)

  traded = swapped(before, 0, left)
  prove traded == before[..left].with_item_at(0, before[left]) + after[left..]
  top_is_weakest(before[..left + 1])
}

proof fn order_is_ignored(before: [Tally], after: [Tally], offered: [Tally], places: Int) {
  require are_best_of(before, offered, places), is_permutation(after, before)
  claim are_best_of(after, offered, places)
  claim after.all_distinct(winner => winner.object.index)
}

proof fn adding_keeps_best(
  before: [Tally],
  after: [Tally],
  offered: [Tally],
  places: Int,
  tally: Tally,
) {
  require are_best_of(before, offered, places), before.size < places
  require every earlier in offered { earlier.object.index != tally.object.index }
  require is_permutation(after, before + [tally])
  claim are_best_of(after, offered + [tally], places)
}

proof fn replacing_keeps_best(before: [Tally], after: [Tally], offered: [Tally], tally: Tally) {
  require are_best_of(before, offered, before.size), before.size > 0
  require every earlier in offered { earlier.object.index != tally.object.index }
  require tally.comes_before(before[0]), every kept in before { not before[0].comes_before(kept) }
  require is_permutation(after, before.with_item_at(0, tally))
  claim are_best_of(after, offered + [tally], before.size)
}
