// Where the free objects of each kind are. They're tracked in their own words, and in a few more
// for each kind.

import ./counts { Count, Counts }
import ./graph { free_in }
import ./layout { all_own_their_heads }
import ./memory { Memory, nil }
import ./shapes { Shape }

// A stack of dead objects that's linked through their heads.
pub type Stack { top: u32, pub readonly items: ProofOnly<List<u32>> }
  claim @top == (@items.last() else nil)
  claim @items.all_distinct(item => item) and not @items.has(nil)

// Whether the heads in this memory hold the stack's links.
pub spec fn Stack.is_in(self, memory: Memory) -> Bool {
  opaque
  memory.layout().fits() and every at, item in @items {
    item < memory.objects
      and memory.words.get(memory.layout().head(item)) == if at == 0 { nil } else { @items[at - 1] }
  }
}

pub spec fn differ_in_head(before: Memory, after: Memory, object: u32) -> Bool {
  after.layout() == before.layout() and every slot, word in after.words {
    word == before.words[slot] or slot == before.layout().head(object)
  }
}

pub fn Stack.new() -> Stack {
  claim result.items.is_empty()

  Stack { top: nil, items: proof_only([]) }
}

pub fn Stack.push(edit self, edit memory: Memory, object: u32) {
  proved require @is_in(memory) and object < memory.objects and not @items.has(object)

  claim never panics
  claim @is_in(memory)
    and @items == old @items + [object]
    and differ_in_head(old memory, memory, object)

  proof all_own_their_heads(memory.layout())
  memory.words[memory.head(object)] = @top
  @top = object
  @items = proof_only(@items + [object])
}

pub fn Stack.pop(edit self, memory: Memory) -> u32? {
  proved require @is_in(memory)

  claim never panics
  claim @is_in(memory) and result == (old @items).last()
  claim @items == (old @items)[..max(old @items.size - 1, 0)]

  if @top == nil { return none }
  object = @top
  @top = memory.words[memory.head(object)]
  @items = proof_only(@items[..@items.size - 1])
  object
}

// The free objects of one kind.
type Pool { recycled: Stack, cursor: u32, free: u32 }

// Only free objects of its kind are recycled, and each free one is either recycled, or at or after
// the cursor. That leaves out the `busy` ones, which are on their way into use or out of it.
spec fn Pool.covers(self, kind: Int, memory: Memory, counts: [Count], busy: [u32]) -> Bool {
  opaque
  shape = memory.shapes.get(kind) else return false
  @recycled.is_in(memory)
    and @cursor >= shape.first
    and (every object in @recycled.items {
      shape.first <= object < shape.end and is_vacant(counts, busy, object)
    })
    and (every object: u32 {
      object < shape.first
        or object >= @cursor
        or object >= shape.end
        or not is_vacant(counts, busy, object)
        or @recycled.items.has(object)
    })
    and @free == vacant_between(counts, busy, shape.first, shape.end)
}

// This does for any counts, since the cursor starts before every object of the kind.
fn Pool.new(shape: Shape, free: u32) -> Pool {
  Pool { recycled: Stack.new(), cursor: shape.first, free }
}

pub type Vacancies { pools: List<Pool> }

pub spec fn Vacancies.cover(self, memory: Memory, counts: [Count], busy: [u32]) -> Bool {
  opaque
  counts.size == memory.objects
    and @pools.size == memory.shapes.size
    and every kind, pool in @pools { pool.covers(kind, memory, counts, busy) }
}

pub spec fn Vacancies.room(self, kind: Int) -> Int { @pools.get(kind)?.free else 0 }

// For a memory whose objects are all free.
pub fn Vacancies.new(memory: Memory) -> Vacancies {
  Vacancies { pools: memory.shapes.map(shape => Pool.new(shape, shape.objects())) }
}

// Starts again from the counts that a trace has left, of which `free` are free. The first kind has
// whatever the others don't, so a heap of one kind needs no search.
pub fn Vacancies.restart(edit self, memory: Memory, counts: Counts, free: Size) {
  var left = free
  for kind, shape in reverse memory.shapes {
    own = if kind == 0 { left } else { counts.free_between(shape.first, shape.end) }
    @pools[kind] = Pool.new(shape, u32(own))
    left -= own
  }
}

// How many objects of a kind are free.
pub fn Vacancies.free(self, kind: Size) -> Size { @pools[kind].free }

// Picks a free object of a kind. The counts are searched only when nothing is recycled, so no
// object is handed out twice.
pub fn Vacancies.pick(edit self, kind: Size, memory: Memory, counts: Counts) -> u32 {
  proved require @cover(memory, counts.all, []) and kind < memory.shapes.size and @free(kind) > 0

  claim never panics
  claim counts.all.get(result) == :free and @cover(memory, counts.all, [result])

  edit pool = @pools[kind]
  pool.free -= 1
  if pool.recycled.pop(memory) is some(index) { return index }
  pool.cursor =
    counts.next_free(pool.cursor) else panic("a free object is recycled or past the cursor")
  pool.cursor
}

// Gives an object's room back to its own kind.
pub fn Vacancies.recycle(
  edit self,
  edit memory: Memory,
  object: u32,
  counts: ProofOnly<List<Count>>,
  busy: ProofOnly<List<u32>>,
) {
  proved require @cover(memory, counts, busy + [object])
    and counts.get(object) == :free
    and not busy.has(object)

  claim never panics
  claim @cover(memory, counts, busy) and differ_in_head(old memory, memory, object)

  edit pool = @pools[memory.kind_of(object)]
  pool.recycled.push(edit memory, object)
  pool.free += 1
}

// What the vacancies can ignore: any change to the words of objects that are busy or in use, and to
// the counts, so long as the same objects are free apart from the busy ones.
pub proof fn still_cover(
  vacancies: Vacancies,
  before: Memory,
  counts_before: [Count],
  busy_before: [u32],
  memory: Memory,
  counts: [Count],
  busy: [u32],
) {
  require vacancies.cover(before, counts_before, busy_before)
  require memory.layout() == before.layout(), counts.size == counts_before.size
  require every object: u32 {
    is_vacant(counts, busy, object) == is_vacant(counts_before, busy_before, object)
  }

  require every slot, word in memory.words {
    word == before.words[slot] or not is_vacant(counts, busy, before.layout().owner(slot))
  }

  claim vacancies.cover(memory, counts, busy)
}

pub spec fn is_vacant(counts: [Count], busy: [u32], object: Int) -> Bool {
  counts.get(object) == :free and every other in busy { other != object }
}

spec fn vacant_between(counts: [Count], busy: [u32], from: Int, to: Int) -> Int {
  opaque
  range_list(from, to).count(object => is_vacant(counts, busy, object))
}
