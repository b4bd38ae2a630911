// The heap's words. The objects come first, kind by kind, each as its data and then its fields, and
// the variables come last. A slot is the position of a word. A field or a variable holds an
// object's number or nil.

import ./layout {
  Layout, are_packed, end_slot, extent_is_right, one_more_is_packed, owner_is_right,
}
import ./shapes { Kind, Shape, are_too_large, kind_with_object, kind_with_slot, words_for }

pub const nil: u32 = 0xffff_ffff

// A trace stores a slot and one more bit in a word.
pub const max_words = 1 << 31

pub type Memory {
  pub words: List<u32>,
  pub readonly shapes: List<Shape>,
  // A copy of kind 0's shape, so that a heap of one kind never has to look one up.
  first: Shape,
  pub readonly objects: u32,
  object_words: u32,
}
  claim are_packed(@shapes, @objects, @object_words) and @objects <= @object_words <= max_words
  claim @shapes.get(0) == @first

// Where an object's words are. Its data is from `head` on, and its fields from `first_field` on.
pub data Extent { head: Size, first_field: Size, end: Size }

pub spec fn Memory.layout(self) -> Layout {
  Layout { shapes: @shapes, objects: @objects, object_words: @object_words, size: @words.size }
}

// Returns none if a slot couldn't name every word.
pub fn Memory.new(kinds: [Kind], variables: Size) -> Memory? {
  proved require not kinds.is_empty()

  claim never panics
  claim (result is none) == are_too_large(kinds, variables)
  claim if result is some(memory) {
    memory.layout().is_of(kinds, variables) and every word in memory.words { word == nil }
  }

  var shapes = List<Shape>(), objects: u32 = 0, object_words: u32 = 0
  shapes.reserve_exact(kinds.size)
  for at, kind in kinds {
    invariant are_packed(shapes, objects, object_words) and objects <= object_words <= max_words
    invariant objects == kinds[..at].sum(each => each.objects)
      and object_words == words_for(kinds[..at])
    invariant shapes.size == at and every number in 0..at {
      shapes[number].is_of(kinds[number]) and shapes[number].stride <= max_words
    }

    stride = kind.data_words + kind.fields
    if stride > max_words or i128(kind.objects) * stride > max_words - object_words { return none }
    shape = Shape {
      first: objects,
      end: objects + u32(kind.objects),
      first_slot: object_words,
      data_words: u32(kind.data_words),
      stride: u32(stride),
    }

    proof one_more_is_packed(shapes, shape)
    shapes.push(shape)
    objects += u32(kind.objects)
    object_words += u32(kind.objects * stride)
  }

  if variables > max_words - object_words { return none }
  words = List.filled(object_words + variables, nil)
  Memory { words, first: shapes[0], shapes, objects, object_words }
}

pub inline fn Memory.kind_of(self, object: u32) -> Size {
  proved require object < @objects

  claim never panics
  claim result == @layout().kind_of(object)

  if object < @first.end { 0 } else { kind_with_object(@shapes, object) }
}

pub inline fn Memory.extent(self, object: u32) -> Extent {
  spec layout = @layout()

  proved require object < @objects

  claim never panics
  claim result.head == layout.head(object)
    and result.first_field == layout.first_field(object)
    and result.end == layout.end(object)

  if object < @first.end {
    proof extent_is_right(layout, 0, object)
    return extent_at(object * @first.stride, @first)
  }

  kind = kind_with_object(@shapes, object)
  proof extent_is_right(layout, kind, object)
  shape = @shapes[kind]
  extent_at(shape.first_slot + (object - shape.first) * shape.stride, shape)
}

fn extent_at(head: u32, shape: Shape) -> Extent {
  Extent { head, first_field: head + shape.data_words, end: head + shape.stride }
}

// The slot of an object's first data word. The heap keeps its own links there while the program
// can't look: once the object is free, and during a trace.
pub inline fn Memory.head(self, object: u32) -> Size {
  proved require object < @objects

  claim never panics
  claim result == @layout().head(object)

  @extent(object).head
}

// The object that a field belongs to.
pub inline fn Memory.owner(self, slot: u32) -> u32 {
  proved require slot < @first_variable()

  claim never panics
  claim result == @layout().owner(slot)

  proof unfold are_packed(@shapes, @objects, @object_words)
  if slot / @first.stride < @first.end {
    proof unfold end_slot(@first)
    return slot / @first.stride
  }

  kind = kind_with_slot(@shapes, slot)
  proof owner_is_right(@layout(), kind, slot)
  shape = @shapes[kind]
  shape.first + (slot - shape.first_slot) / shape.stride
}

pub fn Memory.first_variable(self) -> Size { @object_words }

pub fn Memory.variables(self) -> Int { @words.size - @first_variable() }

pub fn Memory.data(self, object: u32) -> edit [u32] {
  require object < @objects

  extent = @extent(object)
  @words[extent.head..extent.first_field]
}

// Zeroes an object's data and empties its fields.
pub fn Memory.reset(edit self, object: u32) {
  spec layout = (old self).layout()

  proved require layout.fits() and object < @objects

  claim never panics
  claim @layout() == layout
  claim every slot, word in @words {
    word
      == if layout.owner(slot) != object {
        (old @words)[slot]
      } else if layout.is_field(slot) {
        nil
      } else {
        0
      }
  }

  Extent { head, first_field, end } = @extent(object)
  @words[head..first_field].fill(0)
  @words[first_field..end].fill(nil)
}

// Gives an object the data of another of its kind.
pub fn Memory.copy_data(edit self, from: u32, to: u32) {
  spec layout = (old self).layout()

  proved require layout.fits() and from < @objects and to < @objects and layout.are_alike(from, to)

  claim never panics
  claim @layout() == layout
  claim every slot, word in @words {
    word
      == if layout.head(to) <= slot < layout.first_field(to) {
        (old @words)[slot - layout.head(to) + layout.head(from)]
      } else {
        (old @words)[slot]
      }
  }

  Extent { head, first_field, .. } = @extent(from)
  @words.copy_items(head, @head(to), first_field - head)
}

pub fn Memory.bytes(self) -> Int { @words.size * 4 }
