// A plain heap, written from SPEC.md and NOTES.md. It shares no code with the real one, and keeps
// no counts: it finds one by looking at every reference there is.

pub data PlainObject { kind: Int, data: List<u32>, fields: List<Int?> }

pub data PlainKind { capacity: Int, reserve: Int }

pub data PlainReport {
  free_before: Int,
  freed: Int,
  stuck_before: Int,
  stuck: Int,
  placed: List<(Int, Int)>,
  started_by: Int,
  kinds: List<(Int, Int)>,  // How many were free before, and how many were freed.
}

pub data PlainHeap {
  kinds: List<PlainKind>,
  table_places: Size,
  variables: List<Int?>,
  objects: Map<Int, PlainObject> = Map(),
  table: List<Int> = [],
  stuck: List<Int> = [],
  reports: List<PlainReport> = [],
  // What each kind's free space was after the latest trace, and after each store since.
  free_history: List<List<Int>> = [],
}

pub fn PlainHeap.free(self, kind: Int) -> Int {
  @kinds[kind].capacity - @objects.count((_, object) => object.kind == kind)
}

pub fn PlainHeap.free_by_kind(self) -> List<Int> {
  List.filled_by(@kinds.size, kind => @free(kind))
}

// The kind of every index, in order.
pub fn PlainHeap.kinds_by_id(self) -> List<Int> {
  var all = List<Int>()
  for number, kind in @kinds { all.grow_by(kind.capacity, number) }
  all
}

pub fn PlainHeap.is_low(self, kind: Int) -> Bool { @free(kind) < @kinds[kind].reserve }

// Whether an allocation has to start with a trace.
pub fn PlainHeap.is_trace_due(self, kind: Int) -> Bool {
  free = @free(kind)
  @is_low(kind) and (@reports.is_empty() or @free_history.any(earlier => 2 * free <= earlier[kind]))
}

// Whether there has been a trace, and no store since. Each allocation or copy that succeeds has
// one.
pub fn PlainHeap.is_unchanged(self) -> Bool { not @reports.is_empty() and @free_history.size == 1 }

pub fn PlainHeap.object(self, id: Int) -> edit PlainObject {
  @objects.get(id) else panic("the object has been freed")
}

pub fn PlainHeap.references(self, id: Int) -> Int {
  var total = @variables.count(target => target == id)
  for _, object in @objects { total += object.fields.count(target => target == id) }
  total
}

pub fn PlainHeap.reachable(self) -> Set<Int> {
  var found = Set<Int>(), waiting = copy @variables
  while waiting.pop() is some(target) {
    if target is some(id) and found.add(id) { waiting.extend(@object(id).fields) }
  }

  found
}

// Stores in a field of `owner`, or in a variable if there's no owner. Who has a place in the table,
// and who's stuck, depends only on the references that are left at the end. If the call has `added`
// others, their objects ask for places in the order that they reach seven.
pub fn PlainHeap.store(edit self, owner: Int?, number: Size, target: Int?, added: [Int] = []) {
  if owner is some(id) { @object(id).fields[number] = target } else { @variables[number] = target }

  while @unreferenced() is some(id) { _ = @objects.swap_remove(id) }
  @table = @table.filter(id => @references(id) >= 7)
  var first_served = List<Int>()
  for at, id in added {
    if @references(id) - added[at + 1..].count(later => later == id) == 7 { first_served.push(id) }
  }

  for id in first_served + @objects.keys() {
    if @references(id) < 7 or @table.has(id) or @stuck.has(id) { continue }
    if @table.size < @table_places { @table.push(id) } else { @stuck.push(id) }
  }

  @free_history.push(@free_by_kind())
}

// Makes `id` a copy of `original`, and stores it. If that's in one of the original's own fields,
// the reference that was there has only moved.
pub fn PlainHeap.store_copy(edit self, owner: Int?, number: Size, original: Int, id: Int) {
  @objects[id] = @object(original)
  var added = copy @object(id).fields
  if owner == original { added[number] = none }
  @store(owner, number, id, added.filter_map(target => target))
}

// Whether a new object with these fields would be freed by the store that puts it in a field.
pub fn PlainHeap.would_lose(self, owner: Int, number: Size, fields: [Int?]) -> Bool {
  var after = PlainHeap { ..self, reports: [], free_history: [] }
  after.objects[-1] = PlainObject { kind: 0, data: [], fields }
  after.store(owner, number, -1)
  not after.objects.has(-1)
}

fn PlainHeap.unreferenced(self) -> Int? {
  var kept = Set.of(@stuck + @variables.filter_map(target => target))
  for _, object in @objects { kept.extend(object.fields.filter_map(target => target)) }
  @objects.keys().first_where(id => not kept.has(id))
}

pub fn PlainHeap.run_trace(edit self, started_by: Int) {
  before = @free_by_kind()
  stuck_before = @stuck.size
  live = @reachable()
  @objects.retain((id, _) => live.has(id))
  after = @free_by_kind()
  @free_history = [after]

  large = @objects.keys().filter(id => @references(id) >= 7).sorted_by(id => (-@references(id), id))
  @table = large.first_items(@table_places).list()
  @stuck = large[@table.size..].list()
  placed = @table.map(id => (id, @references(id)))
  @reports.push(PlainReport {
    free_before: before.sum(),
    freed: after.sum() - before.sum(),
    stuck_before,
    stuck: @stuck.size,
    placed,
    started_by,
    kinds: List.filled_by(@kinds.size, kind => (before[kind], after[kind] - before[kind])),
  })
}
