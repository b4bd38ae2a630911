// Reference counts: small ones in three bits, larger ones in the table, and the rest stuck.
//
// An object whose code is the maximum has its count in the table. If it isn't there, it's stuck.
//
// A store counts its new reference before it releases the old one, so a count may be seven for just
// a moment. The table keeps a spare place for that, and `settle` empties it when the store is over.

import ./codes { Code, Codes, max_code }
import ./overflow { Table }

// The largest count that fits in an object's own bits.
pub const max_small = max_code - 1

// What's known of the number of references to an object.
pub type Count =
  | free          // The object has been freed.
  | small(Int)    // One to six, kept in its three bits.
  | spilled(Int)  // Seven or more, kept in the table.
  | stuck         // Unknown, because the table had no place for it.

// A count as a number. One that's stuck stays at the maximum code.
pub spec fn Count.number(self) -> Int {
  match self {
    :free => 0
    :small(n) | :spilled(n) => n
    :stuck => 7
  }
}

// Whether a count is this many references, and is kept where that many belong.
pub spec fn Count.is_exactly(self, references: Int) -> Bool {
  match self {
    :free => references == 0
    :small(n) => n == references and 1 <= n <= 6
    :spilled(n) => n == references and n >= 7
    :stuck => false
  }
}

pub type Counts {
  codes: Codes,
  table: Table,
  // How many counts are stuck.
  pub readonly stuck: Size = 0,
  // Every object's count, as `get` returns it.
  pub readonly all: ProofOnly<List<Count>>,
}
  claim @all.size == @codes.size and stands_for(@codes.all, @table, @all)
  claim every count in @all { count is :stuck or count.is_exactly(count.number()) }
  claim @table.used == @all.count(count => count is :spilled(_)) and @table.places >= 1
  claim @stuck == @all.count(count => count is :stuck)

// The table's places, without the spare one.
pub spec fn Counts.places(self) -> Int { @table.places - 1 }

// How many counts are in the table. It's one more than its places while the spare one is taken.
pub spec fn Counts.placed(self) -> Int { @all.count(count => count is :spilled(_)) }

spec fn stands_for(codes: [Code], table: Table, counts: [Count]) -> Bool {
  opaque
  codes.size == counts.size and every object, count in counts {
    codes[object] == min(count.number(), 7)
      and table.count_of(object) == if count is :spilled(n) { n } else { 0 }
  }
}

// Every object starts out free.
pub fn Counts.new(objects: u32, table_places: Size) -> Counts {
  proved require table_places <= u32.max_value()

  claim result.all.size == objects and result.places() == table_places
  claim every count in result.all { count is :free }

  Counts {
    codes: Codes.new(objects),
    table: Table.new(table_places + 1),
    all: proof_only(all_free(objects)),
  }
}

pub fn Counts.get(self, object: u32) -> Count {
  proved require object < @all.size

  claim result == @all[object]

  code = @codes.get(object)
  if code == 0 { return :free }
  if code <= max_small { return :small(code) }
  if @table.get(object) is some(count) { :spilled(count) } else { :stuck }
}

pub fn Counts.is_free(self, object: u32) -> Bool {
  proved require object < @all.size

  claim never panics
  claim result == (@all[object] is :free)

  @codes.get(object) == 0
}

// Returns the first free object at or after `from`.
pub fn Counts.next_free(self, from: u32) -> u32? {
  claim if result is some(object) { from <= object < @all.size and @all[object] is :free }
  claim every object in from..(result else @all.size) { @all.get(object) != :free }

  @codes.next_zero(from)
}

// How many of the objects from `from` up to `to` are free.
pub fn Counts.free_between(self, from: u32, to: u32) -> Int {
  proved require from <= to <= @all.size

  claim result == @all[from..to].count(count => count is :free)

  @codes.zeros_between(from, to)
}

// Counts a new reference. An object's first one takes it into use, and its seventh may take the
// spare place.
pub inline fn Counts.increment(edit self, object: u32) {
  proved require object < @all.size and @placed() <= @places()

  spec before = (old @all)[object]

  // No other object's count changes.
  claim @all.size == old @all.size and @all == (old @all).with_item_at(object, @all[object])
  claim @places() == (old self).places()

  // The count goes up by exactly one, unless it's stuck.
  claim if before is :stuck {
    @all[object] is :stuck
  } else {
    @all[object].is_exactly(before.number() + 1)
  }

  proof unfold stands_for(@codes.all, @table, @all)
  code = @codes.get(object)
  if code == max_code {
    _ = @table.adjust(object, 1)
  } else {
    @codes.set(object, code + 1)
    if code == max_small and not @table.insert(object, max_small + 1) {
      panic("the spare place is empty between stores")
    }
  }

  @all =
    proof_only(@all.with_item_at(object, count_from(@codes.all[object], @table.count_of(object))))
}

// Ends a store of this object. If the table is still over its size, the object's count sticks.
pub fn Counts.settle(edit self, object: u32) {
  proved require @placed() <= @places() or @all.get(object) is some(:spilled(_))

  claim @places() == (old self).places()
  claim if (old self).placed() <= @places() {
    @all == old @all
  } else {
    @all == (old @all).with_item_at(object, :stuck) and @placed() == @places()
  }

  if @table.used < @table.places { return }
  @table.remove(object)
  @stuck += 1
  @all = proof_only(@all.with_item_at(object, :stuck))
}

// Counts a lost reference. Returns true if it was the last, and the object is now free.
pub fn Counts.decrement(edit self, object: u32) -> Bool {
  proved require object < @all.size

  spec before = (old @all)[object]

  // No other object's count changes, even if its entry in the table moves.
  claim @all.size == old @all.size and @all == (old @all).with_item_at(object, @all[object])
  claim @places() == (old self).places()

  // The count goes down by exactly one, unless it's stuck.
  claim if before is :stuck {
    @all[object] is :stuck
  } else {
    @all[object].is_exactly(before.number() - 1)
  }

  claim result == (@all[object] is :free)

  proof unfold stands_for(@codes.all, @table, @all)
  code = @codes.get(object)
  if code < max_code {
    @codes.set(object, code - 1)
  } else if @table.adjust(object, -1) == max_small {
    @table.remove(object)
    @codes.set(object, max_small)
  }

  @all =
    proof_only(@all.with_item_at(object, count_from(@codes.all[object], @table.count_of(object))))
  code == 1
}

// Starts a recount, in which every object is free until a reference to it is found.
pub fn Counts.clear(edit self) {
  claim @all.size == old @all.size and @places() == (old self).places()
  claim every count in @all { count is :free }

  @codes.clear()
  @table.clear()
  @stuck = 0
  @all = proof_only(all_free(@codes.size))
}

// Counts a reference as if the table were full, so that no place goes to whichever object happens
// to be found first. Returns the code that the object had before.
pub fn Counts.recount(edit self, object: u32) -> Code {
  proved require object < @all.size and @all[object] is not :spilled(_)

  claim result == (old @all)[object].number()
  claim @all == (old @all).with_item_at(object, without_table(result + 1))
  claim @places() == (old self).places()

  code = @codes.get(object)
  if code < max_code { @codes.set(object, code + 1) }
  if code == max_small { @stuck += 1 }
  @all = proof_only(@all.with_item_at(object, without_table(code + 1)))
  code
}

// The count of this many references, when the table has no place for it.
pub spec fn without_table(references: Int) -> Count {
  if references <= 0 { :free } else if references <= 6 { :small(references) } else { :stuck }
}

// Returns the first object at or after `from` whose count has outgrown its bits.
pub fn Counts.next_large(self, from: u32) -> u32? {
  claim if result is some(object) { from <= object < @all.size and @all[object].number() >= 7 }
  claim every object in from..(result else @all.size) {
    object < @all.size and @all[object].number() < 7
  }

  @codes.next_maximum(from)
}

// Gives a stuck object its true count, and one of the places that `clear` emptied.
pub fn Counts.unstick(edit self, object: u32, references: u32) {
  proved require object < @all.size and @all[object] is :stuck and references >= 7
  proved require @placed() < @places()

  claim @all == (old @all).with_item_at(object, :spilled(references))
  claim @places() == (old self).places()

  if not @table.insert(object, references) { panic("there are no more winners than places") }
  @stuck -= 1
  @all = proof_only(@all.with_item_at(object, :spilled(references)))
}

pub fn Counts.code_bytes(self) -> Int { @codes.bytes() }

pub fn Counts.table_bytes(self) -> Int { @table.bytes() }

spec fn all_free(objects: u32) -> [Count] {
  claim result.size == objects and every count in result { count is :free }

  range_list(0, objects).map(_ => Count.free)
}

spec fn count_from(code: Code, in_table: Int) -> Count {
  if 0 < in_table <= u32.max_value() { :spilled(in_table) } else { without_table(code) }
}
