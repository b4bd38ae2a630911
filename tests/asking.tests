// Asking for a trace if space is low, as an idle loop does.

import threebit { Full, Heap }
import ./helpers { copy_or_allocate, kind, strand, strand_new }

// Whether each call traced.
fn ask(edit heap: Heap, times: Size) -> List<Bool> {
  List.filled_by(times, _ => heap.trace_if_low())
}

test "asking again only traces once a place has been set, even to what it held" {
  var heap = Heap.with_kinds([kind(4, 1, 1, 3)], variables: 2)
  a = heap.allocate(:variable(0))
  heap.allocate(:field(a, 0))
  expect heap.traces == 0
  expect ask(edit heap, 3) == [true, false, false] and heap.last_trace()?.stuck_before == 0

  heap.data(a)[0] = 9
  expect not heap.trace_if_low()

  heap.set(:variable(1), a)
  expect ask(edit heap, 2) == [true, false] and heap.last_trace()?.stuck_before == 0

  heap.set(:variable(1), a)
  expect heap.trace_if_low()
  expect heap.traces == 3 and heap.last_trace()?.stuck_before == 0
}

test "a new heap that's low is traced once, and asking in vain leaves the report alone" {
  var heap = Heap.with_kinds([kind(4, 1, 1, 5)], variables: 2)
  expect ask(edit heap, 2) == [true, false]

  strand_new(edit heap)
  expect ask(edit heap, 2) == [true, false]
  expect heap.traces == 2 and heap.last_trace()?.freed == 1
}

test "failing as full isn't a change, but succeeding is, even after the call's own trace" {
  var heap = Heap.with_kinds([kind(2, 1, 1, 1)], variables: 2)
  a = heap.allocate(:variable(0))
  heap.allocate(:variable(1))
  original = each(none, some(a))
  for traces in 1..=2 {
    expect copy_or_allocate(edit heap, original, :field(a, 0)) fails Full { kind: 0 }
    expect not heap.trace_if_low()
    expect heap.traces == traces
  }

  strand(edit heap, variable: 1)
  copy_or_allocate(edit heap, original, :variable(1))
  expect heap.traces == 3
  expect heap.trace_if_low()
  expect heap.traces == 4
}

test "one low kind is enough for a trace, however much of the others is free" {
  kinds = [kind(10, 1, 1, 2), kind(0, 1, 1, 0), kind(3, 1, 1, 3)]
  var heap = Heap.with_kinds(kinds, variables: 2)
  expect not heap.trace_if_low()
  expect heap.allocate(:variable(0), kind: 1) fails Full { kind: 1 }
  expect 10 <= heap.allocate(:variable(0), kind: 2).index <= 12
  expect heap.traces == 0

  expect heap.trace_if_low()
  expect heap.last_trace()?.started_by == 2 and heap.free == 12
}

test "a change to one kind lets another that's low start a trace" {
  var heap = Heap.with_kinds([kind(2, 1, 1, 0), kind(1, 0, 1, 1)], variables: 2)
  heap.allocate(:variable(0), kind: 1)
  expect ask(edit heap, 2) == [true, false]
  heap.allocate(:variable(1))
  expect ask(edit heap, 2) == [true, false]

  strand(edit heap, variable: 1)
  expect heap.trace_if_low()
  report = try heap.last_trace()
  expect heap.traces == 3 and report.started_by == 1
  expect report.kinds.map(share => share.freed) == [1, 0]
}
