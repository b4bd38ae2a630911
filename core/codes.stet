// The three bits that each object has, packed 21 to a word.
//
// That leaves one bit in 64 unused. Codes that cross bytes, or three separate planes of bits, waste
// nothing, but took over twice as long to update in order.

// 0 is a free object, 1 to 6 are counts, and the maximum is a count that has outgrown its bits.
pub type Code = Int where 0 <= it <= max_code

pub const max_code = 7

const per_word = 21

// The lowest bit of each code in a word.
const low_bits: u64 = 0x1249_2492_4924_9249

pub type Codes { words: List<u64>, pub readonly size: u32 }
  claim @size <= @words.size * per_word

// Every code starts at 0.
pub fn Codes.new(size: u32) -> Codes {
  Codes { words: List.filled(size.ceil_div(per_word), u64(0)), size }
}

pub fn Codes.get(self, object: u32) -> Code {
  code_in(@words[object / per_word], object % per_word)
}

pub fn Codes.set(edit self, object: u32, code: Code) {
  claim @size == old @size and @words.size == old @words.size
  claim @get(object) == code
  claim every other in 0..@size { other == object or @get(other) == (old self).get(other) }

  edit word = @words[object / per_word]
  word = with_code(word, object % per_word, code)
}

pub fn Codes.clear(edit self) { @words.fill(0) }

// Returns the first object whose code is 0. The caller knows that there's none before `from`.
pub fn Codes.first_zero(self, from: u32) -> u32? {
  for at in Int(from / per_word)..@words.size {
    zeros = maximums_in(~@words[at])
    if zeros != 0 {
      object = first_object(at, zeros)
      return if object < @size { u32(object) } else { none }
    }
  }

  none
}

// Visits the objects whose code is the maximum, in order.
pub fn Codes.each_maximum(self, visit: fn(u32)) {
  for at, word in @words {
    var found = maximums_in(word)
    while found != 0 {
      visit(u32(first_object(at, found)))
      found &= found - 1
    }
  }
}

pub fn Codes.bytes(self) -> Int { @words.size * 8 }

type Position = Int where 0 <= it < per_word

fn code_in(word: u64, position: Position) -> Code { Int((word >> (3 * position)) & max_code) }

fn with_code(word: u64, position: Position, code: Code) -> u64 {
  claim every other in 0..21 {
    code_in(result, other) == if other == position { code } else { code_in(word, other) }
  } by bits

  shift = 3 * position
  (word & ~(u64(max_code) << shift)) | (u64(code) << shift)
}

// Returns the lowest bit of each code in the word that has all three bits set.
fn maximums_in(word: u64) -> u64 { word & (word >> 1) & (word >> 2) & low_bits }

// The object that owns the lowest bit of `found`, in word number `at`.
fn first_object(at: Size, found: u64) -> Int { at * per_word + found.trailing_zeros() / 3 }
