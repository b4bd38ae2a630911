// Calls on an object that no variable can reach, and on its fields.

import threebit { Config, Full, Heap, Object, Place }
import ./helpers {
  copy_or_allocate, empty_variables, kind, panic_of, shared_by, strand, strand_new,
}

const new_object_freed = "the new object would be freed with the stranded one that holds it"

// Only its own field 0 keeps `a`, and `b` is in variable 1.
data Scene { heap: Heap, a: Object, b: Object }

fn scene(objects: Size = 10) -> Scene {
  var heap = Heap.with_kinds([kind(objects, 2, 1, 0)], variables: 2)
  a = strand_new(edit heap)
  b = heap.allocate(:variable(1))
  Scene { heap, a, b }
}

// Tries both an allocation and a copy of `b`.
fn Scene.panic_of_making_in(self, place: Place) -> Text? {
  original = each(none, some(@b))
  panic_of(@heap, (edit heap) => _ = copy_or_allocate(edit heap, original, place))
}

test "an allocation or a copy panics if its place was all that kept that place's object" {
  it = scene()
  expect it.panic_of_making_in(:field(it.a, 0)) == new_object_freed
}

test "so does one that breaks a longer cycle" {
  var it = scene()
  second = it.heap.allocate(:field(it.a, 1))
  it.heap.set(:field(second, 0), it.a)
  it.heap.set(:field(it.a, 0), none)
  expect it.panic_of_making_in(:field(second, 0)) == new_object_freed
}

test "an allocation panics if its own trace frees its place's object" {
  var heap = Heap.new(Config { objects: 3, variables: 2, reserve: 1 })
  a = heap.allocate(:variable(0))
  heap.set(:field(a, 0), a)
  heap.allocate(:field(a, 1))
  heap.allocate(:variable(0))
  expect panic_of(heap, (edit doomed) => _ = doomed.allocate(:field(a, 1)))
    == "the object has been freed"
}

test "a new object can go in a stranded object's field, so long as that object stays" {
  var it = scene()
  made = if each(false, true) {
    it.heap.copy(it.a, :field(it.a, 0))
  } else {
    it.heap.allocate(:field(it.a, 1))
  }

  expect it.heap.count(made) == :small(1) and it.heap.count(it.a) == :small(1)
  expect it.heap.free == 7
}

test "a copy in place of a stranded cycle's link stays if it leads back to the cycle" {
  var heap = Heap.with_kinds([kind(2, 1, 1, 0)], variables: 1)
  knot = strand_new(edit heap)
  made = heap.copy(knot, :field(knot, 0))
  expect heap.get(:field(knot, 0)) == made and heap.get(:field(made, 0)) == knot
  expect heap.count(knot) == :small(1) and heap.count(made) == :small(1)
}

test "a stuck count keeps a stranded object whose last reference is replaced" {
  var heap = Heap.with_kinds([kind(4, 1, 1, 0)], variables: 8, table_places: 0)
  a = shared_by(edit heap, 0, 6)
  strand(edit heap, variable: 0)
  empty_variables(edit heap, 1, 6)
  b = heap.allocate(:variable(7))

  made = copy_or_allocate(edit heap, each(none, some(b)), :field(a, 0))
  expect heap.count(a) == :stuck and heap.count(made) == :small(1) and heap.free == 1
}

test "with nothing free there's no new object to lose, so the call fails as full" {
  var it = scene(objects: 2)
  original = each(none, some(it.b))
  expect copy_or_allocate(edit it.heap, original, :field(it.a, 0)) fails Full { kind: 0 }
  expect it.heap.get(:field(it.a, 0)) == it.a
}

test "a set may still free the object whose field it changes" {
  var it = scene()
  it.heap.set(:field(it.a, 0), it.b)
  expect it.heap.count(it.a) == :free and it.heap.count(it.b) == :small(1)
}

test "a stranded object can be copied, unless the copy's own trace frees it" {
  reserve = each(1, 2)
  var heap = Heap.with_kinds([kind(2, 1, 1, reserve)], variables: 1)
  original = strand_new(edit heap)
  heap.data(original)[0] = 5
  if reserve == 1 {
    made = heap.copy(original, :variable(0))
    expect heap.data(made) == [5]
  } else {
    expect panic_of(heap, (edit doomed) => _ = doomed.copy(original, :variable(0)))
      == "the object has been freed"
  }
}
