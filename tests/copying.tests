import threebit { Full, Heap, Object }
import ./helpers { free_by_kind, kind, strand_new }

// A heap in which `a` has some data, refers to `b`, and has been copied to variable 1.
data Copied { heap: Heap, a: Object, b: Object, made: Object }

fn copied() -> Copied {
  var heap = Heap.with_kinds([kind(10, 2, 2, 0)], variables: 2)
  a = heap.allocate(:variable(0))
  heap.data(a).copy_from([7, 4_294_967_295])
  b = heap.allocate(:field(a, 0))
  made = heap.copy(a, :variable(1))
  Copied { heap, a, b, made }
}

test "a copy is a new object with the same data and references" {
  Copied { heap, a, b, made } = copied()
  expect made != a and made != b and heap.get(:variable(1)) == made
  expect heap.data(made) == [7, 4_294_967_295]
  expect heap.get(:field(made, 0)) == b and heap.get(:field(made, 1)) is none
  expect (heap.count(a), heap.count(made), heap.count(b)) == (:small(1), :small(1), :small(2))
  expect heap.free == 7
}

test "changing a copy leaves the original alone" {
  var it = copied()
  it.heap.data(it.made)[0] = 9
  it.heap.set(:field(it.made, 0), none)
  expect it.heap.data(it.a) == [7, 4_294_967_295]
  expect it.heap.get(:field(it.a, 0)) == it.b and it.heap.count(it.b) == :small(1)
}

test "changing the original leaves the copy alone" {
  var it = copied()
  it.heap.data(it.a)[0] = 9
  it.heap.set(:field(it.a, 0), none)
  expect it.heap.data(it.made) == [7, 4_294_967_295]
  expect it.heap.get(:field(it.made, 0)) == it.b and it.heap.count(it.b) == :small(1)
}

test "a copy outlives its original, and keeps what they shared" {
  var it = copied()
  it.heap.set(:variable(0), none)
  expect it.heap.count(it.a) == :free and it.heap.count(it.b) == :small(1) and it.heap.free == 8

  it.heap.set(:variable(1), none)
  expect it.heap.free == 10
}

test "a copy takes room from the original's kind, and leaves its place alone if there's none" {
  var heap = Heap.with_kinds([kind(4, 2, 1, 0), kind(2, 0, 8, 0)], variables: 2)
  string = heap.allocate(:variable(0), kind: 1)
  heap.data(string).copy_from([1, 2, 3, 4, 5, 6, 7, 8])
  pair = heap.allocate(:variable(1))
  made = heap.copy(string, :field(pair, 1))
  expect heap.kind(made) == 1 and heap.data(made) == [1, 2, 3, 4, 5, 6, 7, 8]
  expect free_by_kind(heap, 2) == [3, 0]

  expect heap.copy(string, :variable(1)) fails Full { kind: 1 }
  expect heap.traces == 0 and heap.get(:variable(1)) == pair
}

test "a copy releases what its place held" {
  var heap = Heap.with_kinds([kind(5, 2, 1, 0)], variables: 2)
  a = heap.allocate(:variable(0))
  c = heap.allocate(:variable(1))
  d = heap.allocate(:field(c, 0))
  heap.copy(a, :variable(1))
  expect heap.count(c) == :free and heap.count(d) == :free and heap.free == 3
}

test "a copy traces when the original's kind is low" {
  var heap = Heap.with_kinds([kind(2, 1, 1, 0), kind(4, 1, 1, 2)], variables: 2)
  a = heap.allocate(:variable(0), kind: 1)
  heap.data(a)[0] = 5
  for _ in 0..2 { strand_new(edit heap, variable: 1, of_kind: 1) }
  expect heap.traces == 0

  made = heap.copy(a, :variable(1))
  report = try heap.last_trace()
  expect heap.traces == 1 and report.started_by == 1 and report.freed == 2
  expect heap.data(made) == [5] and free_by_kind(heap, 2) == [2, 2]
}

test "the copy of an object that refers to itself refers to the original" {
  var heap = Heap.with_kinds([kind(4, 1, 1, 0)], variables: 2)
  a = heap.allocate(:variable(0))
  heap.set(:field(a, 0), a)
  made = heap.copy(a, :variable(1))
  expect heap.get(:field(made, 0)) == a
  expect heap.count(a) == :small(3) and heap.count(made) == :small(1)
}

// Variable 0 has an object whose two fields refer to objects with these counts.
fn sharing(first: Size, second: Size, table_places: Size) -> Heap {
  var heap = Heap.with_kinds([kind(5, 2, 1, 0)], variables: 20, table_places)
  parent = heap.allocate(:variable(0))
  var variable = 2
  for field, count in [first, second] {
    child = heap.allocate(:field(parent, field))
    for _ in 1..count {
      heap.set(:variable(variable), child)
      variable += 1
    }
  }

  heap
}

fn fields_of(heap: Heap, object: Object) -> List<Object> {
  List.filled_by(2, field => heap.get(:field(object, field)) else panic("the field is empty"))
}

test "a copy can replace its original's last reference, and then no count changes" {
  count = each(1, 6)
  var heap = sharing(count, count, table_places: 0)
  original = try heap.get(:variable(0))
  heap.data(original)[0] = 5
  children = fields_of(heap, original)

  made = heap.copy(original, :variable(0))
  expect made != original and heap.count(original) == :free and heap.free == 2
  expect heap.data(made) == [5] and fields_of(heap, made) == children
  expect children.all(child => heap.count(child) == :small(count))
}

test "a copy into the original's own field refers to what that field held" {
  count = each(1, 6)
  var heap = sharing(count, 1, table_places: 0)
  original = try heap.get(:variable(0))
  children = fields_of(heap, original)

  made = heap.copy(original, :field(original, 0))
  expect fields_of(heap, made) == children and fields_of(heap, original) == [made, children[1]]
  expect children.map(child => heap.count(child)) == [:small(count), :small(2)]
}

test "the counts that a copy takes to seven get the table's places in the order of its fields" {
  table_places = each(0..=2)
  var heap = sharing(6, 6, table_places)
  original = try heap.get(:variable(0))
  children = fields_of(heap, original)

  made = heap.copy(original, :variable(1))
  expect fields_of(heap, made) == children and fields_of(heap, original) == children
  for field, child in children {
    expect heap.count(child) == if field < table_places { :spilled(7) } else { :stuck }
  }
}

test "a count that a copy both lowers and raises keeps its place in the table" {
  var heap = sharing(6, 6, table_places: 1)
  original = try heap.get(:variable(0))
  children = fields_of(heap, original)
  heap.set(:variable(1), children[1])

  heap.copy(original, :variable(1))
  expect children.map(child => heap.count(child)) == [:stuck, :spilled(7)]
}

test "a seventh reference from a copy gets the place that the same call vacates" {
  var heap = sharing(6, 1, table_places: 1)
  original = try heap.get(:variable(0))
  falling = heap.allocate(:variable(1))
  for number in 14..20 { heap.set(:variable(number), falling) }

  heap.copy(original, :variable(1))
  expect heap.count(falling) == :small(6)
  expect heap.count(fields_of(heap, original)[0]) == :spilled(7)
}
