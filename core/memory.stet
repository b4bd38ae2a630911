// The heap's words. The objects come first, kind by kind, each as its data and then its fields, and
// the variables come last. A slot is the position of a word. A field or a variable holds an
// object's number or nil.

import ./layout { Layout, are_packed }
import ./shapes { Kind, Shape, last_to_start }

pub const nil: u32 = 0xffff_ffff

// A trace stores a slot and one more bit in a word.
pub const max_words = 1 << 31

pub type Memory {
  pub words: List<u32>,
  pub readonly shapes: List<Shape>,
  pub readonly objects: u32,
  object_words: u32,
}
  claim are_packed(@shapes, @objects, @object_words) and @objects <= @object_words <= max_words

pub spec fn Memory.layout(self) -> Layout {
  Layout { shapes: @shapes, objects: @objects, object_words: @object_words, size: @words.size }
}

// Returns none if a slot couldn't name every word.
pub fn Memory.new(kinds: [Kind], variables: Size) -> Memory? {
  var shapes = List<Shape>(), objects: u32 = 0, object_words: u32 = 0
  shapes.reserve_exact(kinds.size)
  for kind in kinds {
    stride = kind.data_words + kind.fields
    if stride > max_words or i128(kind.objects) * stride > max_words - object_words { return none }
    shapes.push(Shape {
      first: objects,
      end: objects + u32(kind.objects),
      first_slot: object_words,
      data_words: u32(kind.data_words),
      stride: u32(stride),
    })

    objects += u32(kind.objects)
    object_words += u32(kind.objects * stride)
  }

  if variables > max_words - object_words { return none }
  Memory { words: List.filled(object_words + variables, nil), shapes, objects, object_words }
}

pub fn Memory.kind_of(self, object: u32) -> Size {
  proved require object < @objects

  claim never panics
  claim result == @layout().kind_of(object)

  last_to_start(@shapes, object, shape => shape.first)
}

// The slot of an object's first data word. The heap keeps its own links there while the program
// can't look: once the object is free, and during a trace.
pub fn Memory.head(self, object: u32) -> Size {
  proved require object < @objects

  claim never panics
  claim result == @layout().head(object)

  shape = @shapes[@kind_of(object)]
  shape.first_slot + (object - shape.first) * shape.stride
}

pub fn Memory.first_field(self, object: u32) -> Size {
  proved require object < @objects

  claim result == @layout().first_field(object)

  @head(object) + @shapes[@kind_of(object)].data_words
}

// The slot after an object's last field.
pub fn Memory.end(self, object: u32) -> Size {
  proved require object < @objects

  claim result == @layout().end(object)

  @head(object) + @shapes[@kind_of(object)].stride
}

// The object that a field belongs to.
pub fn Memory.owner(self, slot: u32) -> u32 {
  proved require slot < @first_variable()

  claim never panics
  claim result == @layout().owner(slot)

  shape = @shapes[last_to_start(@shapes, slot, each => each.first_slot)]
  shape.first + (slot - shape.first_slot) / shape.stride
}

pub fn Memory.first_variable(self) -> Size { @object_words }

pub fn Memory.variables(self) -> Int { @words.size - @first_variable() }

pub fn Memory.data(self, object: u32) -> edit [u32] {
  require object < @objects

  @words[@head(object)..@first_field(object)]
}

// Zeroes an object's data and empties its fields.
pub fn Memory.reset(edit self, object: u32) {
  spec layout = (old self).layout()

  proved require layout.fits() and object < @objects

  claim never panics
  claim @layout() == layout
  claim every slot, word in @words {
    word
      == if layout.owner(slot) != object {
        (old @words)[slot]
      } else if layout.is_field(slot) {
        nil
      } else {
        0
      }
  }

  @data(object).fill(0)
  @words[@first_field(object)..@end(object)].fill(nil)
}

pub fn Memory.bytes(self) -> Int { @words.size * 4 }
