// The heap's words. The objects come first, each as its data and then its fields, and the variables
// come last. A slot is the position of a word. A field or a variable holds an object's number or
// nil.

import ./layout { Layout }

pub const nil: u32 = 0xffff_ffff

// A trace stores a slot and one more bit in a word.
pub const max_words = 1 << 31

pub type Memory {
  pub words: List<u32>,
  pub readonly objects: u32,
  pub readonly data_words: u32,
  pub readonly fields: u32,
}
  claim @data_words >= 1 and is_addressable(@objects, @data_words + @fields)

spec fn is_addressable(objects: Int, stride: Int) -> Bool {
  stride <= max_words and objects * stride <= max_words
}

pub spec fn Memory.layout(self) -> Layout {
  Layout { objects: @objects, data_words: @data_words, fields: @fields, size: @words.size }
}

pub fn Memory.new(objects: u32, data_words: u32, fields: u32, variables: Size) -> Memory {
  proved require data_words >= 1 and is_addressable(objects, data_words + fields)

  claim result.objects == objects and result.data_words == data_words and result.fields == fields
  claim result.words.size == result.layout().first_variable() + variables
  claim every word in result.words { word == nil }

  size = Int(objects) * (data_words + fields) + variables
  Memory { words: List.filled(size, nil), objects, data_words, fields }
}

// The slot of an object's first data word. The heap keeps its own links there while the program
// can't look: once the object is free, and during a trace.
pub fn Memory.head(self, object: u32) -> Size {
  proved require object <= @objects

  claim never panics
  claim result == @layout().head(object)

  object * @stride()
}

pub fn Memory.first_field(self, object: u32) -> Size {
  proved require object < @objects

  @head(object) + @data_words
}

// The slot after an object's last field.
pub fn Memory.end(self, object: u32) -> Size {
  proved require object < @objects

  @head(object) + @stride()
}

// The object that a field belongs to.
pub fn Memory.owner(self, slot: u32) -> u32 {
  claim never panics
  claim result == @layout().owner(slot)

  slot / @stride()
}

pub fn Memory.first_variable(self) -> Size { @head(@objects) }

pub fn Memory.variables(self) -> Int { @words.size - @first_variable() }

pub fn Memory.data(self, object: u32) -> edit [u32] {
  require object < @objects

  @words[@head(object)..@first_field(object)]
}

// Zeroes an object's data and empties its fields.
pub fn Memory.reset(edit self, object: u32) {
  spec layout = (old self).layout()

  proved require layout.fits() and object < @objects

  claim never panics
  claim @layout() == layout
  claim every slot, word in @words {
    word
      == if layout.owner(slot) != object {
        (old @words)[slot]
      } else if layout.is_field(slot) {
        nil
      } else {
        0
      }
  }

  @data(object).fill(0)
  @words[@first_field(object)..@end(object)].fill(nil)
}

pub fn Memory.bytes(self) -> Int { @words.size * 4 }

fn Memory.stride(self) -> u32 { @data_words + @fields }
