import threebit { Config, Heap, Object, Tally }

// Makes an object, and puts it in each of a range of variables.
fn shared_by(edit heap: Heap, from: Size, to: Size) -> Object {
  object = heap.allocate(:variable(from))
  for number in from..to { heap.set(:variable(number), object) }
  object
}

test "a trace gives the table to the most referenced, and reports them" {
  var heap = Heap.new(Config { objects: 5, variables: 400, reserve: 1, table_places: 2 })
  early = shared_by(edit heap, 0, 7)
  first_tied = shared_by(edit heap, 10, 20)
  second_tied = shared_by(edit heap, 20, 30)
  popular = shared_by(edit heap, 100, 400)
  stranded = shared_by(edit heap, 30, 100)
  for number in 30..100 { heap.set(:variable(number), none) }
  expect heap.count(early) == :spilled(7) and heap.count(popular) == :stuck
  expect heap.last_trace() is none

  heap.trace_if_low()
  report = try heap.last_trace()
  expect (report.free_before, report.freed, report.stuck) == (0, 1, 2)
  expect report.placed
    == [Tally { object: popular, references: 300 }, Tally { object: first_tied, references: 10 }]
  expect heap.count(popular) == :spilled(300) and heap.count(stranded) == :free
  expect heap.count(early) == :stuck and heap.count(second_tied) == :stuck
}

test "references from garbage don't earn a place" {
  var heap = Heap.new(Config { objects: 2, variables: 2, reserve: 1, fields: 10 })
  live = heap.allocate(:variable(0))
  garbage = heap.allocate(:variable(1))
  heap.set(:field(garbage, 0), garbage)
  for number in 1..10 { heap.set(:field(garbage, number), live) }
  heap.set(:variable(1), none)
  expect heap.count(live) == :spilled(10)

  heap.trace_if_low()
  expect heap.count(live) == :small(1) and heap.last_trace()?.placed.size == 0
}

test "counts take 8 bytes for 21 objects, and the table doesn't grow with the heap" {
  words = each(1, 1000)
  footprint = Heap.new(Config { objects: 21 * words, variables: 4, reserve: 1 }).footprint()
  expect footprint.counts == 8 * words and footprint.table == 24 * 16 + 24
  expect footprint.objects == 21 * words * 12 + 4 * 4
}
