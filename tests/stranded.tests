// Putting a new object in a field of one that no variable can reach.

import sim
import tasks
import threebit { Full, Heap, Object }
import ./helpers { kind, strand_new }

// Only its own field 0 keeps `a`, and `b` is in variable 1.
data Knot { heap: Heap, a: Object, b: Object }

fn knot(objects: Size = 10) -> Knot {
  var heap = Heap.with_kinds([kind(objects, 2, 1, 0)], variables: 2)
  a = strand_new(edit heap)
  b = heap.allocate(:variable(1))
  Knot { heap, a, b }
}

fn Knot.make_in(edit self, owner: Object, field: Size, copies: Bool) -> ignorable Object {
  if copies { @heap.copy(@b, :field(owner, field)) } else { @heap.allocate(:field(owner, field)) }
}

test "an allocation or a copy panics if its place was all that kept that place's object" {
  sim.allow_panics(1)
  copies = each(false, true)
  expect tasks.isolated(() => {
    var it = knot()
    it.make_in(it.a, 0, copies)
  }) fails tasks.StopReport { .. }
}

test "so does one that breaks a longer cycle" {
  sim.allow_panics(1)
  copies = each(false, true)
  var ring = knot()
  second = ring.heap.allocate(:field(ring.a, 1))
  ring.heap.set(:field(second, 0), ring.a)
  ring.heap.set(:field(ring.a, 0), none)
  expect tasks.isolated(() => {
    var it = copy ring
    it.make_in(second, 0, copies)
  }) fails tasks.StopReport { .. }
}

test "a new object can go in a stranded object's field, so long as that object stays" {
  var it = knot()
  made = if each(false, true) {
    it.heap.copy(it.a, :field(it.a, 0))
  } else {
    it.heap.allocate(:field(it.a, 1))
  }

  expect it.heap.count(made) == :small(1) and it.heap.count(it.a) == :small(1)
  expect it.heap.free == 7
}

test "with nothing free there's no new object to lose, so the call fails as full" {
  var it = knot(objects: 2)
  expect it.make_in(it.a, 0, copies: each(false, true)) fails Full { kind: 0 }
  expect it.heap.get(:field(it.a, 0)) == it.a
}

test "a set may still free the object whose field it changes" {
  var it = knot()
  it.heap.set(:field(it.a, 0), it.b)
  expect it.heap.count(it.a) == :free and it.heap.count(it.b) == :small(1)
}
