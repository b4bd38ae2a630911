// Where the free objects of each kind are. They're tracked in their own words, and in a few more
// for each kind.

part proofs/vacancies

import ./counts { Count, Counts }
import ./graph { free_in }
import ./layout { all_own_their_heads }
import ./memory { Memory, nil }
import ./shapes { Shape }

// A stack of dead objects that's linked through their heads.
pub type Stack { top: u32, pub readonly items: ProofOnly<List<u32>> }
  claim @top == (@items.last() else nil)
  claim @items.all_distinct(item => item) and not @items.has(nil)

// Whether the heads in this memory hold the stack's links.
pub spec fn Stack.is_in(self, memory: Memory) -> Bool {
  opaque
  memory.layout().fits() and every at, item in @items {
    item < memory.objects
      and memory.words.get(memory.layout().head(item)) == if at == 0 { nil } else { @items[at - 1] }
  }
}

pub spec fn differ_in_head(before: Memory, after: Memory, object: u32) -> Bool {
  after.layout() == before.layout() and every slot, word in after.words {
    word == before.words[slot] or slot == before.layout().head(object)
  }
}

pub fn Stack.new() -> Stack {
  claim result.items.is_empty()

  Stack { top: nil, items: proof_only([]) }
}

pub fn Stack.push(edit self, edit memory: Memory, object: u32) {
  proved require @is_in(memory) and object < memory.objects and not @items.has(object)

  claim never panics
  claim @is_in(memory)
    and @items == old @items + [object]
    and differ_in_head(old memory, memory, object)

  proof all_own_their_heads(memory.layout())
  memory.words[memory.head(object)] = @top
  @top = object
  @items = proof_only(@items + [object])
}

pub fn Stack.pop(edit self, memory: Memory) -> u32? {
  proved require @is_in(memory)

  claim never panics
  claim @is_in(memory) and result == (old @items).last()
  claim @items == (old @items)[..max(old @items.size - 1, 0)]

  if @top == nil { return none }
  object = @top
  @top = memory.words[memory.head(object)]
  @items = proof_only(@items[..@items.size - 1])
  object
}

// The free objects of one kind.
type Pool { recycled: Stack, cursor: u32, free: u32 }

pub const pool_bytes = 3 * 4

// Only free objects of its kind are recycled, and each free one is either recycled, or at or after
// the cursor. That leaves out the `busy` ones, which are on their way into use or out of it.
spec fn Pool.covers(self, kind: Int, memory: Memory, counts: [Count], busy: [u32]) -> Bool {
  opaque
  shape = memory.shapes.get(kind) else return false
  @recycled.is_in(memory)
    and @cursor >= shape.first
    and (every object in @recycled.items {
      shape.first <= object < shape.end and is_vacant(counts, busy, object)
    })
    and (every object: u32 {
      object < shape.first
        or object >= @cursor
        or object >= shape.end
        or not is_vacant(counts, busy, object)
        or @recycled.items.has(object)
    })
    and @free == vacant_between(counts, busy, shape.first, shape.end)
}

// This does for any counts, since the cursor starts before every object of the kind.
fn Pool.new(shape: Shape, free: u32) -> Pool {
  Pool { recycled: Stack.new(), cursor: shape.first, free }
}

// The counts are searched only when nothing is recycled, so no object is handed out twice.
inline fn Pool.pick(edit self, memory: Memory, counts: Counts, kind: ProofOnly<Int>) -> u32 {
  proved require @covers(kind, memory, counts.all, []) and @free > 0
  proved require counts.all.size == memory.objects

  claim never panics
  claim counts.all.get(result) == :free and @covers(kind, memory, counts.all, [result])
  claim memory.layout().kind_of(result) == kind

  spec shape = memory.shapes[kind]
  proof some_is_vacant(counts.all, [], shape.first, shape.end)
  object = @recycled.pop(memory) else {
    @cursor = counts.next_free(@cursor) else panic("a free object is recycled or past the cursor")
    @cursor
  }

  proof one_differs(counts.all, [], counts.all, [object], object, shape.first, shape.end)
  @free -= 1
  object
}

pub type Vacancies { pools: List<Pool> }

pub spec fn Vacancies.cover(self, memory: Memory, counts: [Count], busy: [u32]) -> Bool {
  opaque

  claim if result { @kinds() == memory.shapes.size }

  counts.size == memory.objects
    and @pools.size == memory.shapes.size
    and every kind, pool in @pools { pool.covers(kind, memory, counts, busy) }
}

pub spec fn Vacancies.kinds(self) -> Int { @pools.size }

pub spec fn Vacancies.room(self, kind: Int) -> Int { @pools.get(kind)?.free else 0 }

// For a memory whose objects are all free.
pub fn Vacancies.new(memory: Memory, counts: ProofOnly<List<Count>>) -> Vacancies {
  proved require memory.layout().fits() and counts.size == memory.objects
  proved require every count in counts { count is :free }

  claim never panics
  claim result.cover(memory, counts, [])
  claim every kind, shape in memory.shapes { result.room(kind) == shape.end - shape.first }

  pools = memory.shapes.map(shape => Pool.new(shape, shape.objects()))
  prove every kind, pool in pools { pool.covers(kind, memory, counts, []) } by {
    new_pool_covers(pool, kind, memory, counts)
  }

  Vacancies { pools }
}

// Starts again from the counts that a trace has left, of which `free` are free. The first kind has
// whatever the others don't, so a heap of one kind needs no search.
pub fn Vacancies.restart(edit self, memory: Memory, counts: Counts, free: Size) {
  proved require memory.layout().fits() and @kinds() == memory.shapes.size
  proved require counts.all.size == memory.objects and free == free_in(counts.all)

  claim never panics
  claim @cover(memory, counts.all, [])

  var left = free
  for kind, shape in reverse memory.shapes {
    invariant kind == 0 or left == free_in(counts.all[..memory.shapes[kind - 1].end])

    // The later kinds are done.
    invariant every done in kind..@kinds() { @pools[done].covers(done, memory, counts.all, []) }

    own = if kind == 0 { left } else { counts.free_between(shape.first, shape.end) }
    @pools[kind] = Pool.new(shape, u32(own))
    proof new_pool_covers(@pools[kind], kind, memory, counts.all)
    left -= own
  }
}

// How many objects of a kind are free.
pub fn Vacancies.free(self, kind: Size) -> Size {
  proved require kind < @kinds()

  @pools[kind].free
}

// Picks a free object of a kind.
pub fn Vacancies.pick(edit self, kind: Size, memory: Memory, counts: Counts) -> u32 {
  proved require @cover(memory, counts.all, []) and kind < memory.shapes.size and @free(kind) > 0

  claim never panics
  claim counts.all.get(result) == :free and @cover(memory, counts.all, [result])
  claim memory.layout().kind_of(result) == kind

  object = @pools[kind].pick(memory, counts, proof_only(kind))
  proof others_still_cover(old self, memory, counts.all, [], self, memory, [object], object)
  object
}

// Gives an object's room back to its own kind.
pub fn Vacancies.recycle(
  edit self,
  edit memory: Memory,
  object: u32,
  counts: ProofOnly<List<Count>>,
  busy: ProofOnly<List<u32>>,
) {
  proved require @cover(memory, counts, busy + [object])
    and counts.get(object) == :free
    and not busy.has(object)

  claim never panics
  claim @cover(memory, counts, busy) and differ_in_head(old memory, memory, object)

  proof unfold @cover(memory, counts, busy + [object])
  kind = memory.kind_of(object)
  edit pool = @pools[kind]
  proof one_differs(
    counts,
    busy + [object],
    counts,
    busy,
    object,
    memory.shapes[kind].first,
    memory.shapes[kind].end,
  )
  pool.recycled.push(edit memory, object)
  pool.free += 1
  prove pool.covers(kind, memory, counts, busy)
  proof others_still_cover(
    old self,
    old memory,
    counts,
    busy + [object],
    self,
    memory,
    busy,
    object,
  )
}

// What the vacancies can ignore: any change to the words of objects that are busy or in use, and to
// the counts, so long as the same objects are free apart from the busy ones.
pub proof fn still_cover(
  vacancies: Vacancies,
  before: Memory,
  counts_before: [Count],
  busy_before: [u32],
  memory: Memory,
  counts: [Count],
  busy: [u32],
) {
  require vacancies.cover(before, counts_before, busy_before)
  require memory.layout() == before.layout(), counts.size == counts_before.size
  require every object: u32 {
    is_vacant(counts, busy, object) == is_vacant(counts_before, busy_before, object)
  }

  require every slot, word in memory.words {
    word == before.words[slot] or not is_vacant(counts, busy, before.layout().owner(slot))
  }

  claim vacancies.cover(memory, counts, busy)

  prove every kind, pool in vacancies.pools { pool.covers(kind, memory, counts, busy) } by {
    pool_still_covers(pool, kind, before, counts_before, busy_before, memory, counts, busy)
  }
}

// Each kind's room is the number of its objects that are free.
pub proof fn rooms_are_true(vacancies: Vacancies, memory: Memory, counts: [Count]) {
  require vacancies.cover(memory, counts, [])
  claim every kind, shape in memory.shapes {
    shape.end <= counts.size and vacancies.room(kind) == free_in(counts[shape.first..shape.end])
  } by {
    unfold vacancies.pools[kind].covers(kind, memory, counts, [])
  }
}

pub spec fn is_vacant(counts: [Count], busy: [u32], object: Int) -> Bool {
  counts.get(object) == :free and every other in busy { other != object }
}

spec fn vacant_between(counts: [Count], busy: [u32], from: Int, to: Int) -> Int {
  opaque

  decreases to - from

  claim 0 <= result <= max(to - from, 0)

  if to <= from { return 0 }
  vacant_between(counts, busy, from, to - 1) + Int(is_vacant(counts, busy, to - 1))
}
