// The three bits that each object has, packed 21 to a word.
//
// That leaves one bit in 64 unused. Codes that cross bytes, or three separate planes of bits, waste
// nothing, but took over twice as long to update in order.

part proofs/codes

// 0 is a free object, 1 to 6 are counts, and the maximum is a count that has outgrown its bits.
pub type Code = Int where 0 <= it <= max_code

pub const max_code = 7

const per_word = 21

// The lowest bit of each code in a word.
const low_bits: u64 = 0x1249_2492_4924_9249

pub type Codes {
  words: List<u64>,
  pub readonly size: u32,
  // The same codes as a plain list.
  pub readonly all: ProofOnly<List<Code>>,
}
  claim @words.size == Int(@size).ceil_div(per_word)
  claim @all.size == @size and packs(@words, @all)

// Every code starts at 0.
pub fn Codes.new(size: u32) -> Codes {
  claim result.size == size and every code in result.all { code == 0 }

  words = List.filled(size.ceil_div(per_word), u64(0))
  Codes { words, size, all: proof_only(zeros(size)) }
}

pub fn Codes.get(self, object: u32) -> Code {
  proved require object < @size

  claim result == @all[object]

  code_in(@words[object / per_word], object % per_word)
}

pub fn Codes.set(edit self, object: u32, code: Code) {
  proved require object < @size

  claim @all == (old @all).with_item_at(object, code)

  edit word = @words[object / per_word]
  word = with_code(word, object % per_word, code)
  proof repack(old @words, @words, @all, object, code)
  @all = proof_only(@all.with_item_at(object, code))
}

pub fn Codes.clear(edit self) {
  claim @size == old @size and every code in @all { code == 0 }

  @words.fill(0)
  @all = proof_only(zeros(@size))
}

// Returns the first object at or after `from` whose code is 0.
pub fn Codes.next_zero(self, from: u32) -> u32? {
  claim if result is some(object) { from <= object < @size and @all[object] == 0 }
  claim every object in from..(result else @size) { object < @size and @all[object] != 0 }

  var skipped: Position = from % per_word
  for at in Int(from / per_word)..@words.size {
    invariant skipped == max(from - at * per_word, 0)
    invariant every object in from..min(at * per_word, @size) { @all[object] != 0 }

    found = maximums_from(~@words[at], skipped)
    proof first_zero_in(@words, @all, at, skipped)
    if found != 0 {
      object = first_object(at, found)
      return if object < @size { u32(object) } else { none }
    }

    skipped = 0
  }

  none
}

// Returns the first object at or after `from` whose code is the maximum.
pub fn Codes.next_maximum(self, from: u32) -> u32? {
  claim if result is some(object) { from <= object < @size and @all[object] == max_code }
  claim every object in from..(result else @size) { object < @size and @all[object] != max_code }

  var skipped: Position = from % per_word
  for at in Int(from / per_word)..@words.size {
    invariant skipped == max(from - at * per_word, 0)
    invariant every object in from..min(at * per_word, @size) { @all[object] != max_code }

    found = maximums_from(@words[at], skipped)
    proof first_maximum_in(@words, @all, at, skipped)
    if found != 0 { return u32(first_object(at, found)) }
    skipped = 0
  }

  none
}

// How many of the objects from `from` up to `to` have a code of 0.
pub fn Codes.zeros_between(self, from: u32, to: u32) -> Int {
  proved require from <= to <= @size

  claim result == @all[from..to].count(code => code == 0)

  var total = 0, object = Int(from)
  while object < to {
    invariant from <= object <= to and total == @all[from..object].count(code => code == 0)
    decreases to - object

    position = object % per_word
    length = min(per_word - position, to - object)
    proof zeros_are_counted(@words, @all, object, length)
    total += zeros_in(@words[object / per_word], position, length)
    object += length
  }

  total
}

pub fn Codes.bytes(self) -> Int { @words.size * 8 }

type Position = Int where 0 <= it < per_word
type Length = Int where 0 <= it <= per_word

fn code_in(word: u64, position: Position) -> Code { Int((word >> (3 * position)) & max_code) }

fn with_code(word: u64, position: Position, code: Code) -> u64 {
  claim every other in 0..21 {
    code_in(result, other) == if other == position { code } else { code_in(word, other) }
  } by bits

  shift = 3 * position
  (word & ~(u64(max_code) << shift)) | (u64(code) << shift)
}

// Returns the lowest bit of each code in the word that has all three bits set.
fn maximums_in(word: u64) -> u64 { word & (word >> 1) & (word >> 2) & low_bits }

// The same, without the codes before a position.
fn maximums_from(word: u64, from: Position) -> u64 {
  maximums_in(word) & (u64.max_value() <<% (3 * from))
}

// How many of `length` codes are 0, from a position on.
fn zeros_in(word: u64, from: Position, length: Length) -> Int {
  ((maximums_in(~word) >> (3 * from)) & ~(u64.max_value() <<% (3 * length))).count_ones()
}

// The object that owns the lowest bit of `found`, in word number `at`.
fn first_object(at: Size, found: u64) -> Int { at * per_word + found.trailing_zeros() / 3 }
