// Reference counts: small ones in three bits, larger ones in the table, and the rest stuck.
//
// An object whose code is the maximum has its count in the table. If it isn't there, it's stuck.

import ./codes { Code, Codes, max_code }
import ./overflow { Table }

// The largest count that fits in an object's own bits.
pub const max_small = max_code - 1

// What's known of the number of references to an object.
pub type Count =
  | free          // The object has been freed.
  | small(Int)    // One to six, kept in its three bits.
  | spilled(Int)  // Seven or more, kept in the table.
  | stuck         // Unknown, because the table had no place for it.

pub type Counts { codes: Codes, table: Table }

// Every object starts out free.
pub fn Counts.new(objects: u32, table_places: Size) -> Counts {
  Counts { codes: Codes.new(objects), table: Table.new(table_places) }
}

pub fn Counts.get(self, object: u32) -> Count {
  code = @codes.get(object)
  if code == 0 { return :free }
  if code <= max_small { return :small(code) }
  if @table.get(object) is some(count) { :spilled(count) } else { :stuck }
}

pub fn Counts.is_free(self, object: u32) -> Bool {
  claim if @get(object) returns count { result == (count is :free) }

  @codes.get(object) == 0
}

// Returns the first free object. The caller knows that there's none before `from`.
pub fn Counts.first_free(self, from: u32) -> u32? { @codes.first_zero(from) }

// Counts a new reference. An object's first one takes it into use.
pub fn Counts.increment(edit self, object: u32) {
  claim if (old self).get(object) is :stuck { @get(object) is :stuck }
  claim not @is_free(object)

  code = @codes.get(object)
  if code == max_code {
    _ = @table.adjust(object, 1)
    return
  }

  @codes.set(object, code + 1)
  if code == max_small { _ = @table.insert(object, max_small + 1) }  // It sticks if that's refused.
}

// Counts a lost reference. Returns true if it was the last, and the object is now free.
pub fn Counts.decrement(edit self, object: u32) -> Bool {
  claim if (old self).get(object) is :stuck { @get(object) is :stuck and not result }
  claim result == ((old self).get(object) is :small(1))
  claim result == @is_free(object)
  claim every other in 0..@codes.size {
    other == object or @is_free(other) == (old self).is_free(other)
  }

  code = @codes.get(object)
  if code == max_code {
    if @table.adjust(object, -1) != max_small { return false }
    @table.remove(object)
  }

  @codes.set(object, code - 1)
  code == 1
}

// Starts a recount, in which every object is free until a reference to it is found.
pub fn Counts.clear(edit self) {
  @codes.clear()
  @table.clear()
}

// Counts a reference as if the table were full, so that no place goes to whichever object happens
// to be found first. Returns the code that the object had before.
pub fn Counts.recount(edit self, object: u32) -> Code {
  code = @codes.get(object)
  if code < max_code { @codes.set(object, code + 1) }
  code
}

// Returns the first object at or after `from` whose count has outgrown its bits.
pub fn Counts.next_large(self, from: u32) -> u32? { @codes.next_maximum(from) }

// Gives a stuck object its true count, and one of the places that `clear` emptied.
pub fn Counts.unstick(edit self, object: u32, references: u32) {
  if not @table.insert(object, references) { panic("there are no more winners than places") }
}

pub fn Counts.code_bytes(self) -> Int { @codes.bytes() }

pub fn Counts.table_bytes(self) -> Int { @table.bytes() }
