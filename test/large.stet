// Checks a large heap against a whole counter for each object, and times each stage. An argument
// sets the number of objects.

import random
import threebit { Config, Heap, Object, Place }

const table_places = 256
const list: Place = :variable(0)
const scratch: Place = :variable(1)

data Wrong { what: Text }

fn verify(holds: Bool, what: Str) {
  if not holds { fail Wrong { what } }
}

fn timed<E>(title: Str, objects: Int, work: fn() fails E) {
  start = Clock.monotonic()
  work()
  nanoseconds = (Clock.monotonic() - start).float_seconds() * 1e9
  Console.print("{title}: {(nanoseconds / F64(objects)).to_fixed(1)} ns an object")
}

// Each object's first field leads to the one before it, and its data is its position.
fn fill_with_a_list(edit heap: Heap, edit objects: List<Object>) {
  while heap.free > 0 {
    object = heap.allocate(scratch)
    heap.data(object)[0] = u32(objects.size)
    heap.set(:field(object, 0), heap.get(list))
    heap.set(list, object)
    objects.push(object)
  }

  heap.set(scratch, none)
}

// Aims the second fields so that a few objects are very popular, and many more pass six references.
fn add_shared_references(edit heap: Heap, objects: [Object]) {
  var rng = random.new(1)
  for object in objects {
    heap.set(:field(object, 1), objects[rng.below(objects.size) >> rng.below(16)])
  }
}

fn verify_trace(heap: Heap, objects: [Object], references: [u32]) {
  report = heap.last_trace() else fail Wrong { what: "there was no trace" }
  large = references.filter(n => n > 6).sorted().reversed()
  verify(report.placed.map(tally => tally.references) == large.first_items(table_places), "ranking")
  verify(report.freed == 0 and report.stuck == large.size - report.placed.size, "totals")

  var stuck = 0
  for position, object in objects {
    verify(heap.data(object)[0] == position, "data")
    match heap.count(object) {
      :small(n) | :spilled(n) => verify(n == references[object.index], "a count")
      :stuck => stuck += 1
      :free => fail Wrong { what: "a live object was freed" }
    }
  }

  verify(stuck == report.stuck, "stuck counts")
}

fn main() {
  size = match Env.args() {
    [] => 4_000_000
    [number] => number.to_int() else 0
    else => 0
  }

  verify(size >= 2, "the argument should be a number of objects, from 2 up")
  var heap = Heap.new(Config { objects: size, variables: 2, reserve: 1, table_places })
  var objects = List<Object>()
  objects.reserve(size)

  timed("Allocate and free", size, () => {
    for _ in 0..size { heap.allocate(scratch) }
  })

  timed("Build a list", size, () => fill_with_a_list(edit heap, edit objects))
  timed("Trace the list", size, () => verify(heap.trace_if_low(), "a full heap is low"))
  timed("Share at random", size, () => add_shared_references(edit heap, objects))

  var references = List.filled(size, u32(1))
  for object in objects {
    if heap.get(:field(object, 1)) is some(target) { references[target.index] += 1 }
  }

  timed("Trace that", size, () => verify(heap.trace_if_low(), "a full heap is low"))
  verify_trace(heap, objects, references)

  heap.set(list, none)
  timed("Strand cycles, with their traces", 2 * size, () => {
    for _ in 0..2 * size {
      object = heap.allocate(scratch)
      heap.set(:field(object, 0), object)
    }
  })

  verify(heap.last_trace()?.freed == size - 1, "all but the newest cycle is freed")
}
