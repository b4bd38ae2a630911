import threebit { Config, Heap, KindReport, Tally }
import ./helpers { empty_variables, free_by_kind, kind, shared_by, strand, strand_new }

test "a trace gives the table to the most referenced, and reports them" {
  var heap = Heap.new(Config { objects: 5, variables: 400, reserve: 1, table_places: 2 })
  early = shared_by(edit heap, 0, 7)
  first_tied = shared_by(edit heap, 10, 20)
  second_tied = shared_by(edit heap, 20, 30)
  popular = shared_by(edit heap, 100, 400)
  stranded = shared_by(edit heap, 30, 100)
  empty_variables(edit heap, 30, 100)
  expect heap.count(early) == :spilled(7) and heap.count(popular) == :stuck
  expect heap.last_trace() is none

  heap.trace_if_low()
  report = try heap.last_trace()
  expect (report.free_before, report.freed, report.stuck) == (0, 1, 2)
  expect report.placed
    == [Tally { object: popular, references: 300 }, Tally { object: first_tied, references: 10 }]
  expect heap.count(popular) == :spilled(300) and heap.count(stranded) == :free
  expect heap.count(early) == :stuck and heap.count(second_tied) == :stuck
}

test "references from garbage don't earn a place" {
  var heap = Heap.new(Config { objects: 2, variables: 2, reserve: 1, fields: 10 })
  live = heap.allocate(:variable(0))
  garbage = heap.allocate(:variable(1))
  for number in 1..10 { heap.set(:field(garbage, number), live) }
  strand(edit heap, variable: 1)
  expect heap.count(live) == :spilled(10)

  heap.trace_if_low()
  expect heap.count(live) == :small(1) and heap.last_trace()?.placed.size == 0
}

test "a heap of one kind reports it as kind 0" {
  var heap = Heap.new(Config { objects: 100, variables: 2, reserve: 10 })
  parent = heap.allocate(:variable(0))
  child = heap.allocate(:field(parent, 0))
  heap.set(:field(parent, 1), child)
  expect heap.count(child) == :small(2) and heap.kind(child) == 0

  for _ in 0..100 {
    knot = heap.allocate(:variable(1))
    heap.set(:field(knot, 0), knot)
  }

  report = try heap.last_trace()
  expect report.freed == 88 and report.started_by == 0
  expect report.kinds == [KindReport { free_before: 9, freed: 88 }]
}

test "a trace frees cycles that cross kinds, and reports each kind's share" {
  var heap = Heap.with_kinds([kind(4, 1, 1, 0), kind(2, 1, 3, 1)], variables: 2)
  for _ in 0..2 {
    parent = heap.allocate(:variable(0), kind: 0)
    child = heap.allocate(:field(parent, 0), kind: 1)
    heap.set(:field(child, 0), parent)
    heap.set(:variable(0), none)
  }

  expect free_by_kind(heap, 2) == [2, 0]
  heap.allocate(:variable(0), kind: 0)
  expect heap.traces == 0

  heap.allocate(:variable(1), kind: 1)
  report = try heap.last_trace()
  expect heap.traces == 1 and report.started_by == 1
  expect report.kinds.map(share => (share.free_before, share.freed)) == [(1, 2), (0, 2)]
  expect (report.free_before, report.freed) == (1, 4) and free_by_kind(heap, 2) == [3, 1]
}

test "the contest for the table ignores kinds, and the first low kind is said to start the trace" {
  kinds = [kind(1, 0, 1, 0), kind(1, 0, 4, 1), kind(1, 0, 2, 1)]
  var heap = Heap.with_kinds(kinds, variables: 25, table_places: 1)
  first = shared_by(edit heap, 0, 7, of_kind: 2)
  second = shared_by(edit heap, 7, 16, of_kind: 1)
  third = shared_by(edit heap, 16, 25, of_kind: 0)
  expect [first, second, third].map(object => heap.count(object)) == [:spilled(7), :stuck, :stuck]

  expect heap.trace_if_low()
  expect heap.traces == 1 and heap.last_trace()?.started_by == 1
  expect [first, second, third].map(object => heap.count(object)) == [:stuck, :stuck, :spilled(9)]
}

// Runs until the first trace. Each round strands one object, by a cycle or by a stuck count.
fn after_stranding(by_cycles: Bool) -> Heap {
  var heap = Heap.with_kinds([kind(10, 1, 1, 5)], variables: 7, table_places: 0)
  while not heap.trace_if_low() {
    object = shared_by(edit heap, 0, if by_cycles { 1 } else { 7 })
    if by_cycles { heap.set(:field(object, 0), object) }
    empty_variables(edit heap, 0, 7)
  }

  heap
}

test "a report tells a table that's too small from cycles" {
  (by_cycles, stuck_before) = each((false, 6), (true, 0))
  heap = after_stranding(by_cycles)
  report = try heap.last_trace()
  expect report.stuck_before == stuck_before
  expect (report.free_before, report.freed, report.stuck, report.placed.size) == (4, 6, 0, 0)
}

test "a report counts what was stuck when its trace began, whether or not the trace freed it" {
  var heap = Heap.with_kinds([kind(4, 1, 1, 2)], variables: 21, table_places: 1)
  objects = List.filled_by(3, at => shared_by(edit heap, 7 * at, 7 * at + 7))
  empty_variables(edit heap, 14, 21)

  expect heap.trace_if_low()
  report = try heap.last_trace()
  expect (report.stuck_before, report.freed, report.stuck) == (2, 1, 1)
  expect report.placed == [Tally { object: objects[0], references: 7 }]
}

// Gives 17 new objects seven variables each, and then empties them all.
fn crowd_the_table(edit heap: Heap) {
  for at in 0..17 { shared_by(edit heap, 7 * at, 7 * at + 7) }
  empty_variables(edit heap, 0, 119)
}

test "a table that's one place short shows in the report, though no count is left stuck" {
  var heap = Heap.with_kinds([kind(1000, 2, 1, 100)], variables: 119)
  for _ in 0..885 { crowd_the_table(edit heap) }
  for at in 0..16 { shared_by(edit heap, 7 * at, 7 * at + 7) }
  expect heap.traces == 0

  heap.allocate(:variable(112))
  report = try heap.last_trace()
  expect (report.free_before, report.stuck_before, report.freed, report.stuck) == (99, 885, 885, 0)
  expect report.placed.size == 16
}

test "with that one place more, there's no trace" {
  var heap = Heap.with_kinds([kind(1000, 2, 1, 100)], variables: 119, table_places: 17)
  for _ in 0..1000 { crowd_the_table(edit heap) }
  expect heap.traces == 0 and heap.free == 1000
}

// Asks for a trace, and returns how many counts it found stuck and how many it left stuck.
fn stuck_around_a_trace(edit heap: Heap) -> (Size, Size)? {
  expect heap.trace_if_low()
  heap.last_trace().map(report => (report.stuck_before, report.stuck))
}

test "a place changes hands at each trace as two counts pass each other" {
  var heap = Heap.with_kinds([kind(2, 0, 1, 1)], variables: 16, table_places: 1)
  a = shared_by(edit heap, 0, 7)
  b = shared_by(edit heap, 7, 15)
  expect stuck_around_a_trace(edit heap) == (1, 1)
  expect (heap.count(a), heap.count(b)) == (:stuck, :spilled(8))

  heap.set(:variable(14), none)
  expect stuck_around_a_trace(edit heap) == (1, 1)
  expect (heap.count(a), heap.count(b)) == (:spilled(7), :stuck)

  heap.set(:variable(13), none)
  expect stuck_around_a_trace(edit heap) == (1, 0)
  expect (heap.count(a), heap.count(b)) == (:spilled(7), :small(6))
}

test "a report leaves out a count that the copy which started it goes on to stick" {
  var heap = Heap.with_kinds([kind(4, 1, 1, 2)], variables: 9, table_places: 0)
  a = heap.allocate(:variable(0))
  b = heap.allocate(:field(a, 0))
  for number in 1..=6 { heap.set(:variable(number), b) }
  heap.set(:variable(6), none)
  strand_new(edit heap, variable: 7)
  expect heap.traces == 0

  heap.copy(a, :variable(8))
  report = try heap.last_trace()
  expect heap.traces == 1 and (report.stuck_before, report.freed, report.stuck) == (1, 1, 0)
  expect heap.count(b) == :stuck
}
