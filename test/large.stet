// Checks a large heap against a whole counter for each object, and times each stage. It does that
// with one kind and with 64, and then copies a very wide object. An argument sets the number of
// objects.

import random
import threebit { Count, Heap, Kind, Object, Place, max_kinds }

const table_places = 256
const list: Place = :variable(0)
const scratch: Place = :variable(1)

data Wrong { what: Text }

fn verify(holds: Bool, what: Str) {
  if not holds { fail Wrong { what } }
}

fn timed<E>(title: Str, count: Int, unit: Str, work: fn() fails E) {
  start = Clock.monotonic()
  work()
  nanoseconds = (Clock.monotonic() - start).float_seconds() * 1e9
  Console.print("{title}: {(nanoseconds / F64(count)).to_fixed(1)} ns {unit}")
}

fn next_kind(kind: Size, kinds: Size) -> Size {
  if kind + 1 == kinds { 0 } else { kind + 1 }
}

// Each object's first field leads to the one before it, and its data is its position. The kinds
// take turns.
fn fill_with_a_list(edit heap: Heap, kinds: Size, edit objects: List<Object>) {
  var kind = 0
  while heap.free > 0 {
    object = heap.allocate(scratch, kind)
    kind = next_kind(kind, kinds)
    heap.data(object)[0] = u32(objects.size)
    heap.set(:field(object, 0), heap.get(list))
    heap.set(list, object)
    objects.push(object)
  }

  heap.set(scratch, none)
}

// Aims the second fields so that a few objects are very popular, and many more pass six references.
fn add_shared_references(edit heap: Heap, objects: [Object]) {
  var rng = random.new(1)
  for object in objects {
    heap.set(:field(object, 1), objects[rng.below(objects.size) >> rng.below(16)])
  }
}

fn verify_trace(heap: Heap, objects: [Object], references: [u32]) {
  report = heap.last_trace() else fail Wrong { what: "there was no trace" }
  large = references.filter(n => n > 6).sorted().reversed()
  verify(report.placed.map(tally => tally.references) == large.first_items(table_places), "ranking")
  verify(report.freed == 0 and report.stuck == large.size - report.placed.size, "totals")

  var stuck = 0
  for position, object in objects {
    verify(heap.data(object)[0] == position, "data")
    match heap.count(object) {
      :small(n) | :spilled(n) => verify(n == references[object.index], "a count")
      :stuck => stuck += 1
      :free => fail Wrong { what: "a live object was freed" }
    }
  }

  verify(stuck == report.stuck, "stuck counts")
}

// The kinds share the objects as evenly as they can, and differ in their fields and data.
fn check(size: Size, kinds: Size) {
  Console.print("With {kinds.with_noun("kind", "kinds")}")
  shares = List.filled_by(kinds, kind => Kind {
    objects: (size - kind).ceil_div(kinds),
    reserve: 1,
    fields: 2 + kind % 2,
    data_words: 1 + kind % 3,
  })

  var heap = Heap.with_kinds(shares, variables: 2, table_places)
  var objects = List<Object>()
  objects.reserve(size)

  timed("Allocate and free", size, "an object", () => {
    var kind = 0
    for _ in 0..size {
      heap.allocate(scratch, kind)
      kind = next_kind(kind, kinds)
    }
  })

  heap.set(scratch, none)
  timed("Build a list", size, "an object", () => fill_with_a_list(edit heap, kinds, edit objects))
  timed(
    "Trace the list",
    size,
    "an object",
    () => verify(heap.trace_if_low(), "a full heap is low"),
  )
  timed("Share at random", size, "an object", () => add_shared_references(edit heap, objects))

  var references = List.filled(size, u32(1))
  for object in objects {
    if heap.get(:field(object, 1)) is some(target) { references[target.index] += 1 }
  }

  stuck = objects.count(object => heap.count(object) == :stuck)
  timed("Trace that", size, "an object", () => verify(heap.trace_if_low(), "a full heap is low"))
  verify(heap.last_trace()?.stuck_before == stuck, "the counts that were stuck before")
  verify_trace(heap, objects, references)

  heap.set(list, none)
  timed("Strand cycles, with their traces", 2 * size, "an object", () => {
    var kind = 0
    for _ in 0..2 * size {
      object = heap.allocate(scratch, kind)
      heap.set(:field(object, 0), object)
      kind = next_kind(kind, kinds)
    }
  })

  report = heap.last_trace() else fail Wrong { what: "there was no trace" }
  verify(report.kinds.sum(share => share.freed) == report.freed, "the kinds' shares")
  verify(report.freed == size - 1 - report.free_before, "all but the newest cycle is freed")
  verify(report.kinds[report.started_by].free_before == 0, "a full kind started the trace")
}

// Copies one object whose fields all refer to objects with six references, so every one is lent.
fn check_wide_copy(size: Size) {
  Console.print("With one object of {size} fields")
  kinds = [
    Kind { objects: 2, reserve: 0, fields: size, data_words: size },
    Kind { objects: size, reserve: 0, fields: 5 },
  ]

  var heap = Heap.with_kinds(kinds, variables: 2, table_places)
  first = heap.allocate(list)
  children = List.filled_by(size, field => heap.allocate(:field(first, field), kind: 1))
  for position, child in children {
    heap.data(first)[position] = u32(position)
    for field in 0..5 { heap.set(:field(child, field), child) }
  }

  timed("Copy it over itself", size, "a field", () => _ = heap.copy(first, list))
  verify(heap.count(first) == :free, "the original is freed")
  verify(children.all(child => heap.count(child) == :small(6)), "no count has changed")

  second = heap.get(list) else fail Wrong { what: "the copy isn't in its place" }
  timed("Copy it and keep both", size, "a field", () => _ = heap.copy(second, scratch))
  third = heap.get(scratch) else fail Wrong { what: "the copy isn't in its place" }
  for position, child in children {
    expected: Count = if position < table_places { :spilled(7) } else { :stuck }
    verify(heap.count(child) == expected, "the first fields get the table's places")
    for object in [second, third] {
      verify(heap.data(object)[position] == position, "data")
      verify(heap.get(:field(object, position)) == child, "a field")
    }
  }
}

fn main() {
  size = match Env.args() {
    [] => 4_000_000
    [number] => number.to_int() else 0
    else => 0
  }

  verify(size >= 2 * max_kinds, "the argument should be a number of objects, from 128 up")
  check(size, kinds: 1)
  check(size, kinds: max_kinds)
  check_wide_copy(size)
}
