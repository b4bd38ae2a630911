// Runs random programs on the real heap and the plain one, and compares all of both after each
// step.

import random { Rng }
import threebit { Config, Count, Heap, Kind, Object, Place }
import ./helpers { copy_or_allocate, free_by_kind, kind, panic_of }
import ./plain { PlainHeap, PlainKind, PlainObject, PlainReport }

type Objects = Int where 1 <= it <= 25
type Variables = Int where 1 <= it <= 24
type KindCount = Int where 1 <= it <= 6
type Few = Int where 0 <= it <= 4
type Reserve = Int where 0 <= it <= 26

type Both {
  kinds: List<Kind>,
  heap: Heap,
  plain: PlainHeap,
  rng: Rng,
  // Every object that was ever handed out, including the ones that are now free or stranded.
  seen: List<Object> = [],
  // How many allocations and copies found the heap low, and didn't trace.
  traces_put_off: Int = 0,
  // How many calls of `trace_if_low` did the same.
  traces_spared: Int = 0,
  copies: List<Copying> = [],
  // How many calls panicked, since their new objects would have been freed.
  lost_allocations: Int = 0,
  lost_copies: Int = 0,
}

// What one copy did, so that a test can tell that it has reached the hard cases.
data Copying { traced: Bool, freed_original: Bool, sevenths: Int }

fn Both.new(config: Config, seed: u32) -> Both {
  Config { objects, variables, reserve, fields, data_words, table_places } = config
  kinds = [Kind { objects, reserve, fields, data_words }]
  Both { ..Both.with_kinds(kinds, variables, table_places, seed), heap: Heap.new(config) }
}

fn Both.with_kinds(kinds: [Kind], variables: Size, table_places: Size, seed: u32) -> Both {
  plain = PlainHeap {
    kinds: kinds.map(each => PlainKind { capacity: each.objects, reserve: each.reserve }),
    table_places,
    variables: List.filled(variables, none),
  }

  Both {
    kinds,
    heap: Heap.with_kinds(kinds, variables, table_places),
    plain,
    rng: random.new(seed),
  }
}

fn id_of(object: Object?) -> Int? { Int((try object).index) }

// Now and then it's a field of a stranded object, unless a trace would free that first.
fn Both.any_place(edit self, will_trace: Bool = false) -> Place {
  may_be_stranded = not will_trace and @rng.chance(0.1)
  owners = if may_be_stranded { Set.of(@plain.objects.keys()) } else { @plain.reachable() }
  owner = @rng.choice(@seen.filter(object => owners.has(object.index)))
  if owner is some(object) {
    fields = @plain.object(object.index).fields.size
    if fields > 0 and @rng.chance(0.6) { return :field(object, @rng.below(fields)) }
  }

  :variable(@rng.below(@plain.variables.size))
}

// Usually one of three favorites, so that they compete for the table. It may be a stranded object.
fn Both.any_target(edit self) -> Object? {
  in_use = @seen.filter(object => @plain.objects.has(object.index))
  @rng.choice(in_use.first_items(if @rng.chance(0.8) { 3 } else { in_use.size }))
}

fn Both.store_plainly(edit self, place: Place, target: Object?) {
  match place {
    :variable(number) => @plain.store(none, number, id_of(target))
    :field(owner, number) => @plain.store(id_of(owner), number, id_of(target))
  }
}

fn Both.set(edit self, target: Object?) {
  place = @any_place()
  @set_at(place, target)
}

fn Both.set_at(edit self, place: Place, target: Object?) {
  @heap.set(place, target)
  @store_plainly(place, target)
}

// Whether there's room for a new object, but it wouldn't outlast the call.
fn Both.would_lose(self, original: Object?, place: Place, number: Int) -> Bool {
  :field(owner, field) = place else return false
  fields = if original is some(object) { copy @plain.object(object.index).fields } else { [] }
  @plain.free(number) > 0 and @plain.would_lose(owner.index, field, fields)
}

// Copies the original, or allocates if there's none, and checks all that the two calls share. The
// caller then gives the plain heap the new object, if there is one.
fn Both.make(edit self, original: Object?, place: Place, number: Size) -> Object? {
  if @would_lose(original, place, number) {
    if original is none { @lost_allocations += 1 } else { @lost_copies += 1 }
    expect panic_of(@heap, (edit heap) => _ = copy_or_allocate(edit heap, original, place, number))
      is not none
    return none
  }

  made = some(copy_or_allocate(edit @heap, original, place, number)) catch full {
    expect full.kind == number
    none
  }

  if @plain.is_trace_due(number) {
    @plain.run_trace(number)
  } else if @plain.is_low(number) {
    @traces_put_off += 1
  }

  expect @heap.traces == @plain.reports.size
  expect (made is none) == (@plain.free(number) == 0)
  object = try made
  expect not @plain.objects.has(object.index) and @plain.kinds_by_id()[object.index] == number
  @seen.push_unique(object)
  object
}

fn Both.allocate(edit self) {
  number = @rng.below(@kinds.size)
  is_due = @plain.is_trace_due(number)
  link = if not is_due and @rng.chance(0.1) { @last_link() } else { none }
  place = link else @any_place(will_trace: is_due)
  object = @make(none, place, number) else return

  Kind { fields, data_words, .. } = @kinds[number]
  data = List.filled_by(data_words, _ => u32.wrap(@rng.next()) >> @rng.below(32))
  @plain.objects[object.index] = PlainObject {
    kind: number,
    data,
    fields: List.filled(fields, none),
  }

  @store_plainly(place, object)
  expect @heap.data(object).all(word => word == 0)
  @heap.data(object).copy_from(data)
}

// The original may be stranded, unless a trace would free it first.
fn Both.copy(edit self) {
  original = @rng.choice(@seen.filter(object => @plain.objects.has(object.index))) else return
  number = @plain.object(original.index).kind
  is_due = @plain.is_trace_due(number)
  if is_due and not @plain.reachable().has(original.index) { return }

  place = @place_for_copy(original, will_trace: is_due)
  object = @make(original, place, number) else return

  large = Set.of(@plain.table + @plain.stuck)
  match place {
    :variable(variable) => @plain.store_copy(none, variable, original.index, object.index)
    :field(owner, field) => @plain.store_copy(id_of(owner), field, original.index, object.index)
  }

  @copies.push(Copying {
    traced: is_due,
    freed_original: not @plain.objects.has(original.index),
    sevenths: (@plain.table + @plain.stuck).count(id => not large.has(id)),
  })
}

// Often it holds the original, is one of its own fields, or is all that keeps a stranded object.
fn Both.place_for_copy(edit self, original: Object, will_trace: Bool) -> Place {
  fields = @plain.object(original.index).fields.size
  match @rng.below(4) {
    0 if @plain.variables.find(id_of(original)) is some(number) => :variable(number)
    1 if fields > 0 => :field(original, @rng.below(fields))
    2 if not will_trace and @last_link() is some(place) => place
    else => @any_place(will_trace)
  }
}

// A field that holds the only reference to its own object.
fn Both.last_link(self) -> Place? {
  for object in @seen {
    twin = @plain.objects.get(object.index) else continue
    number = twin.fields.find(id_of(object)) else continue
    if @plain.references(object.index) == 1 { return :field(object, number) }
  }

  none
}

// Does what the helper `strand` does, to any variable of both heaps.
fn Both.strand(edit self) {
  number = @rng.below(@plain.variables.size)
  object = @heap.get(:variable(number)) else return
  if @plain.object(object.index).fields.is_empty() { return }
  @set_at(:field(object, 0), object)
  @set_at(:variable(number), none)
}

fn Both.trace_if_low(edit self) {
  low = List.filled_by(@kinds.size, number => @plain.is_low(number)).find(true)
  traced = @heap.trace_if_low()
  expect traced == (low is not none and not @plain.is_unchanged())
  number = low else return
  if traced { return @plain.run_trace(number) }

  // The trace that it left out would have freed nothing, and moved no place.
  @traces_spared += 1
  var anyway = copy @plain
  anyway.run_trace(number)
  for object in @seen {
    expect @heap.count(object) == expected_count(anyway, object.index)
  }
}

// Asks for a trace twice, and writes some data in between.
fn Both.idle(edit self) {
  @trace_if_low()
  for object in @seen {
    edit twin = @plain.objects.get(object.index) else continue
    twin.data[0] +%= 1
    @heap.data(object)[0] +%= 1
  }

  @trace_if_low()
}

fn expected_count(plain: PlainHeap, id: Int) -> Count {
  if not plain.objects.has(id) { return :free }
  if plain.stuck.has(id) { return :stuck }
  if plain.table.has(id) { :spilled(plain.references(id)) } else { :small(plain.references(id)) }
}

fn Both.compare(self) {
  free = @plain.free_by_kind()
  expect @heap.free == free.sum() and free_by_kind(@heap, @kinds.size) == free
  expect @heap.traces == @plain.reports.size
  for number, target in @plain.variables { expect id_of(@heap.get(:variable(number))) == target }
  kinds_by_id = @plain.kinds_by_id()
  for object in @seen {
    expect @heap.kind(object) == kinds_by_id[object.index]
    expect @heap.count(object) == expected_count(@plain, object.index)
    twin = @plain.objects.get(object.index) else continue
    expect @heap.data(object) == twin.data
    for number, target in twin.fields { expect id_of(@heap.get(:field(object, number))) == target }
  }

  report = @heap.last_trace().map(last => PlainReport {
    free_before: last.free_before,
    freed: last.freed,
    stuck_before: last.stuck_before,
    stuck: last.stuck,
    placed: last.placed.map(tally => (Int(tally.object.index), Int(tally.references))),
    started_by: last.started_by,
    kinds: last.kinds.map(share => (Int(share.free_before), Int(share.freed))),
  })

  expect report == @plain.reports.last()
}

// Spells of building up alternate with spells of tearing down, so counts cross seven both ways.
fn Both.run(edit self, steps: Int, asks_for_traces: Bool = true, copies: Bool = false) {
  for step in 0..steps {
    if step % 150 == 0 { @rng.shuffle(edit @seen) }
    match @rng.below(20) {
      0 if asks_for_traces => @idle()
      3..=6 if copies => @copy()
      7 if copies => @strand()
      0..=4 => @allocate()
      else => @set(if step % 150 < 100 { @any_target() } else { none })
    }

    @compare()
  }
}

test "a heap of any shape agrees with the plain one" (
  objects: Objects,
  variables: Variables,
  reserve: Reserve,
  fields: Few,
  table_places: Few,
  seed: u32,
) {
  data_words = 1 + seed % 3
  var both =
    Both.new(Config { objects, variables, reserve, fields, data_words, table_places }, seed)
  both.run(300)
}

test "they agree through a long run in which the table is fought over" {
  config = Config { objects: 25, variables: 20, reserve: 15, fields: 4, table_places: 2 }
  var both = Both.new(config, 1)
  both.run(10_000)
  expect both.plain.reports.count(report => report.stuck > 0) >= 10
  expect both.plain.reports.count(report => report.freed > 0) >= 10
  expect both.plain.reports.count(report => report.stuck_before > report.stuck) >= 10
}

test "they agree on when to trace, through a long run that's always below the reserve" {
  var both = Both.new(Config { objects: 16, variables: 12, reserve: 17 }, 1)
  both.run(5000, asks_for_traces: false)
  expect both.traces_put_off >= 100
  expect both.plain.reports.count(report => report.free_before > 0) >= 10
}

test "they agree on when asking for a trace is needless, in a heap that's often full" {
  var both = Both.with_kinds([kind(5, 3, 1, 3), kind(2, 2, 1, 0)], 16, table_places: 1, seed: 1)
  for _ in 0..3000 {
    both.run(2, asks_for_traces: false, copies: true)
    both.trace_if_low()
  }

  expect both.traces_spared >= 100
  expect both.plain.reports.count(report => report.stuck > 0) >= 10
}

test "a heap of any kinds agrees with the plain one, with copies and without" (
  kind_count: KindCount,
  variables: Variables,
  table_places: Few,
  seed: u32,
) {
  var rng = random.new(seed)
  kinds = List.filled_by(kind_count, _ => {
    objects = rng.below(12)
    kind(objects, rng.below(7), 1 + rng.below(3), rng.below(objects + 2))
  })

  for copies in [false, true] {
    var both = Both.with_kinds(kinds, variables, table_places, seed)
    both.run(300, asks_for_traces: seed % 2 == 0, copies)
  }
}

test "they agree through a long run in which several kinds start traces and fight over the table" {
  kinds = [
    kind(6, 4, 1, 7),
    kind(0, 3, 2, 0),
    kind(9, 0, 3, 10),
    kind(3, 6, 2, 0),
    kind(8, 3, 1, 6),
  ]
  var both = Both.with_kinds(kinds, variables: 20, table_places: 1, seed: 1)
  both.run(10_000, asks_for_traces: false)
  reports = both.plain.reports
  for number in [0, 2, 4] {
    expect reports.count(report => report.started_by == number) >= 10
  }

  expect reports.count(report => report.stuck > 0) >= 10
  expect reports.count(report => report.kinds[3].1 > 0) >= 10
  expect both.traces_put_off >= 100
}

test "they agree through a long run in which copies trace, free and fight over the table" {
  kinds = [kind(14, 6, 1, 3), kind(10, 2, 3, 2)]
  var both = Both.with_kinds(kinds, variables: 8, table_places: 1, seed: 1)
  both.run(20_000, asks_for_traces: false, copies: true)
  expect both.copies.count(made => made.traced) >= 10
  expect both.copies.count(made => made.freed_original) >= 10
  expect both.lost_copies >= 10 and both.lost_allocations >= 10
  expect both.copies.count(made => made.sevenths >= 2) >= 10
}
