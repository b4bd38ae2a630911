import threebit { Config, Full, Heap }
import ./helpers { copy_or_allocate, empty_variables, free_by_kind, kind, shared_by, strand_new }

// Adds objects to the front of the list in variable 1. It uses variable 0.
fn keep(edit heap: Heap, objects: Int) {
  for _ in 0..objects {
    object = heap.allocate(:variable(0))
    heap.set(:field(object, 0), heap.get(:variable(1)))
    heap.set(:variable(1), object)
    heap.set(:variable(0), none)
  }
}

test "the first allocation to find free space below the reserve starts a trace" {
  reserve = each(1, 3, 10)
  var heap = Heap.new(Config { objects: 10, variables: 1, reserve })
  while heap.free >= reserve {
    expect not heap.trace_if_low()
    strand_new(edit heap)
    expect heap.traces == 0
  }

  heap.allocate(:variable(0))
  expect heap.traces == 1 and heap.free == 9
}

test "with no reserve there's never a trace" {
  var heap = Heap.new(Config { objects: 1, variables: 1, reserve: 0 })
  strand_new(edit heap)
  expect heap.allocate(:variable(0)) fails Full { kind: 0 }
  expect not heap.trace_if_low()
}

test "a heap isn't called full until a trace has found nothing" {
  var heap = Heap.new(Config { objects: 4, variables: 2, reserve: 1 })
  keep(edit heap, 4)
  expect heap.allocate(:variable(0)) fails Full { kind: 0 }
  expect heap.traces == 1

  head = try heap.get(:variable(1))
  heap.set(:field(head, 1), head)  // Its field 0 holds the rest of the list.
  heap.set(:variable(1), none)
  heap.allocate(:variable(0))
  expect heap.traces == 2 and heap.free == 3
}

test "traces stay occasional when live objects reach into the reserve" {
  var heap = Heap.new(Config { objects: 1000, variables: 2, reserve: 200 })
  keep(edit heap, 900)
  expect heap.trace_if_low()
  before = heap.traces

  // Each trace leaves 100 objects free, so allocations 51, 101 and so on start another.
  for _ in 0..501 { strand_new(edit heap) }
  expect heap.traces == before + 10
}

test "the whole reserve applies again once counting has freed enough" {
  var heap = Heap.new(Config { objects: 100, variables: 2, reserve: 20 })
  keep(edit heap, 100)
  heap.set(:variable(1), none)
  before = heap.traces
  for _ in 0..81 { strand_new(edit heap) }
  expect heap.traces == before
  strand_new(edit heap)
  expect heap.traces == before + 1
}

test "a trace restores a stuck count, and counting then frees its object" {
  var heap = Heap.new(Config { objects: 1, variables: 8, reserve: 1, table_places: 0 })
  object = shared_by(edit heap, 0, 8)
  empty_variables(edit heap, 1, 8)
  expect heap.count(object) == :stuck

  heap.trace_if_low()
  expect heap.count(object) == :small(1)
  heap.set(:variable(0), none)
  expect heap.count(object) == :free
}

test "a list that's deeper than any stack survives a trace" {
  var heap = Heap.new(Config { objects: 200_000, variables: 2, reserve: 1 })
  keep(edit heap, 200_000)
  expect heap.trace_if_low()
  expect heap.free == 0
  heap.set(:variable(1), none)
  expect heap.free == 200_000
}

test "a heap may have no objects" {
  var heap = Heap.new(Config { objects: 0, variables: 1, reserve: 1 })
  expect heap.allocate(:variable(0)) fails Full { kind: 0 }
}

test "a kind with no reserve never starts a trace, but another kind's frees its stranded objects" {
  var heap = Heap.with_kinds([kind(1, 1, 1, 0), kind(1, 0, 1, 2)], variables: 1)
  strand_new(edit heap)
  expect heap.allocate(:variable(0)) fails Full { kind: 0 }
  expect heap.traces == 0

  heap.allocate(:variable(0), kind: 1)
  expect heap.traces == 1 and free_by_kind(heap, 2) == [1, 0]
}

test "each kind waits for half of its own free space, whichever kind started the latest trace" {
  var heap = Heap.with_kinds([kind(8, 0, 1, 8), kind(8, 0, 1, 8)], variables: 16)
  var traced = List<(Int, Int, List<Int>)>()
  for at, number in [0, 0, 0, 0, 0, 1, 1, 1, 1, 1, 0, 0, 0] {
    heap.allocate(:variable(at), kind: number)
    if heap.traces == traced.size { continue }
    report = try heap.last_trace()
    traced.push((at + 1, report.started_by, report.kinds.map(share => Int(share.free_before))))
  }

  expect traced == [(2, 0, [7, 8]), (10, 1, [3, 4]), (13, 0, [1, 3])] and heap.traces == 3
}

test "copies wait for half of the free space just as allocations do, and along with them" {
  mixes = each(false, true)
  var heap = Heap.with_kinds([kind(8, 0, 1, 8)], variables: 9)
  a = heap.allocate(:variable(0))
  var traced = List<Int>(), failed = List<Int>()
  for number in 1..=8 {
    original = if mixes and number % 2 == 0 { none } else { some(a) }
    _ = copy_or_allocate(edit heap, original, :variable(number)) catch Full { kind: 0 } {
      failed.push(number)
    }

    if heap.traces > traced.size { traced.push(number) }
  }

  expect traced == [1, 5, 7, 8] and heap.traces == 4 and failed == [8]
}
