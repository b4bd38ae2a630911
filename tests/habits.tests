// The costly habits that README.md warns of, and its ways out of them.

import threebit { Full, Heap }
import ./helpers { empty_variables, kind }

test "filling and emptying a small kind traces every time, unless its reserve is 0 or 1" {
  (reserve, traces) = each((2, 10), (1, 0), (0, 0))
  var heap = Heap.with_kinds([kind(100, 2, 1, 10), kind(20, 0, 8, reserve)], variables: 20)
  for _ in 0..10 {
    for number in 0..20 { heap.allocate(:variable(number), kind: 1) }
    empty_variables(edit heap, 0, 20)
  }

  expect heap.traces == traces
}

// Three times, puts a pair that refers to itself in variable 0, and gives it a string.
fn strand_strings(reserve: Size) -> Heap {
  var heap = Heap.with_kinds([kind(100, 2, 1, 10), kind(2, 0, 1, reserve)], variables: 2)
  for _ in 0..3 {
    expect heap.traces == 0
    pair = heap.allocate(:variable(0))
    heap.set(:field(pair, 0), pair)
    expect heap.traces == 0
    heap.allocate(:field(pair, 1), kind: 1)
  }

  heap
}

test "garbage can fill a kind whose reserve is 0, but not one whose reserve is 1" {
  expect strand_strings(reserve: 0) fails Full { kind: 1 }

  heap = strand_strings(reserve: 1)
  report = try heap.last_trace()
  expect heap.traces == 1 and report.kinds.map(share => share.freed) == [2, 2]
}

// Each object is in its own variable.
fn full_heap(reserve: Size) -> Heap {
  var heap = Heap.with_kinds([kind(20, 0, 1, reserve)], variables: 20)
  for number in 0..20 { heap.allocate(:variable(number)) }
  heap
}

test "dropping an object after each failure costs a trace each time" {
  var heap = full_heap(reserve: each(1, 10))
  before = heap.traces
  for number in 0..20 {
    expect heap.allocate(:variable(number)) fails Full { kind: 0 }
    heap.set(:variable(number), none)
    heap.allocate(:variable(number))
  }

  expect heap.traces == before + 20
}

test "dropping first costs none, unless it drops several and the reserve is above 1" {
  (reserve, dropped, traces) = each((1, 1, 0), (10, 1, 0), (1, 2, 0), (10, 2, 10))
  var heap = full_heap(reserve)
  before = heap.traces
  for number in 0..20 {
    if heap.free_of(0) == 0 { empty_variables(edit heap, number, number + dropped) }

    heap.allocate(:variable(number))
  }

  expect heap.traces == before + traces
}
