// How the packed words stand for a plain list of codes.

part of codes

spec fn zeros(size: Int) -> [Code] {
  claim result.size == max(size, 0) and every code in result { code == 0 }

  range_list(0, size).map(_ => Code(0))
}

spec fn bits_of(word: u64, position: Position) -> Int {
  opaque
  code_in(word, position)
}

// The words hold these codes, and then zeros.
spec fn packs(words: [u64], codes: [Code]) -> Bool {
  opaque
  every at, word in words {
    every position in 0..21 {
      bits_of(word, position) == (codes.get(at * 21 + position) else 0)
    }
  }
}

proof fn repack(before: [u64], words: [u64], codes: [Code], object: u32, code: Code) {
  at = object / 21

  require packs(before, codes), object < codes.size, at < before.size
  require words == before.with_item_at(at, with_code(before[at], object % 21, code))

  claim packs(words, codes.with_item_at(object, code))
}

// The position of the code that owns the lowest bit of `found`, or 21 if there's none.
spec fn first_position(found: u64) -> Int {
  if found == 0 { 21 } else { found.trailing_zeros() / 3 }
}

proof fn zero_bits(word: u64, from: Position, position: Position) {
  first = first_position(maximums_from(~word, from))
  claim maximums_from(~word, from) == 0 or from <= first < 21 by bits
  claim position < from
    or position > first
    or (code_in(word, position) == 0) == (position == first) by bits
}

proof fn maximum_bits(word: u64, from: Position, position: Position) {
  first = first_position(maximums_from(word, from))
  claim maximums_from(word, from) == 0 or from <= first < 21 by bits
  claim position < from
    or position > first
    or (code_in(word, position) == 7) == (position == first) by bits
}

proof fn first_zero_in(words: [u64], codes: [Code], at: Int, from: Position) {
  require packs(words, codes), 0 <= at < words.size

  found = maximums_from(~words[at], from)
  first = at * 21 + first_position(found)
  claim found == 0 or (from <= first_position(found) < 21 and (codes.get(first) else 0) == 0)
  claim every object in at * 21 + from..first { (codes.get(object) else 0) != 0 }

  if found != 0 { zero_bits(words[at], from, first_position(found)) }

  prove every object in at * 21 + from..first { (codes.get(object) else 0) != 0 } by {
    zero_bits(words[at], from, object - at * 21)
  }
}

proof fn first_maximum_in(words: [u64], codes: [Code], at: Int, from: Position) {
  require packs(words, codes), 0 <= at < words.size

  found = maximums_from(words[at], from)
  first = at * 21 + first_position(found)
  claim found == 0 or (from <= first_position(found) < 21 and (codes.get(first) else 0) == 7)
  claim every object in at * 21 + from..first { (codes.get(object) else 0) != 7 }

  if found != 0 { maximum_bits(words[at], from, first_position(found)) }

  prove every object in at * 21 + from..first { (codes.get(object) else 0) != 7 } by {
    maximum_bits(words[at], from, object - at * 21)
  }
}

proof fn one_more_zero(word: u64, from: Position, length: Position) {
  require from + length < 21
  claim zeros_in(word, from, 0) == 0 by bits
  claim zeros_in(word, from, length + 1)
    == zeros_in(word, from, length) + Int(code_in(word, from + length) == 0) by bits
}

proof fn zeros_are_counted(words: [u64], codes: [Code], object: Int, length: Length) {
  require packs(words, codes), 0 <= object, object + length <= codes.size
  require object / 21 < words.size, object % 21 + length <= 21
  decreases length

  claim zeros_in(words[object / 21], object % 21, length)
    == codes[object..object + length].count(code => code == 0)

  one_more_zero(words[object / 21], object % 21, max(length - 1, 0))
  if length == 0 { return }
  zeros_are_counted(words, codes, object, length - 1)
  prove bits_of(words[object / 21], object % 21 + length - 1) == codes[object + length - 1]
}
