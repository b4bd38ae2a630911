// What each slot of a Memory is for, in the words that claims use.

import ./shapes { Kind, Shape, words_for }

pub spec data Layout { shapes: List<Shape>, objects: u32, object_words: u32, size: Size }
  where are_packed(shapes, objects, object_words)

// The kinds follow each other with no gaps, both in their objects' indexes and in their slots.
pub spec fn are_packed(shapes: [Shape], objects: Int, words: Int) -> Bool {
  opaque
  (every kind, shape in shapes {
    shape.first == (if kind == 0 { 0 } else { shapes[kind - 1].end })
      and shape.first_slot == if kind == 0 { 0 } else { end_slot(shapes[kind - 1]) }
  })
    and if shapes.last() is some(last) {
      objects == last.end and words == end_slot(last)
    } else {
      objects == 0 and words == 0
    }
}

pub spec fn end_slot(shape: Shape) -> Int {
  shape.first_slot + (shape.end - shape.first) * shape.stride
}

// Whether it has room for just these kinds and variables.
pub spec fn Layout.is_of(self, kinds: [Kind], variables: Int) -> Bool {
  @shapes.size == kinds.size
    and @objects == kinds.sum(kind => kind.objects)
    and @first_variable() == words_for(kinds)
    and @size == @first_variable() + variables
    and every number, kind in kinds { @shapes[number].is_of(kind) }
}

// There's a slot for all of every object, and a slot's number leaves a spare bit in a word.
pub spec fn Layout.fits(self) -> Bool { @objects <= @first_variable() <= @size <= 1 << 31 }

pub spec fn Layout.kind_of(self, object: Int) -> Int {
  opaque
  @shapes.find_where(shape => object < shape.end) else @shapes.size
}

pub spec fn Layout.head(self, object: Int) -> Int {
  opaque
  shape = @shapes.get(@kind_of(object)) else return @first_variable()
  shape.first_slot + (object - shape.first) * shape.stride
}

pub spec fn Layout.first_field(self, object: Int) -> Int {
  opaque
  @head(object) + (@shapes.get(@kind_of(object))?.data_words else 0)
}

pub spec fn Layout.end(self, object: Int) -> Int {
  opaque
  @head(object) + (@shapes.get(@kind_of(object))?.stride else 0)
}

pub spec fn Layout.first_variable(self) -> Int { @object_words }

// The object that a slot is part of. For a variable, it's past the last object.
pub spec fn Layout.owner(self, slot: Int) -> Int {
  opaque

  claim if slot >= 0 {
    result >= 0 and (result < @objects) == (slot < @first_variable())
  }

  claim if slot >= 0 {
    every object in 0..@objects { (result == object) == (@head(object) <= slot < @end(object)) }
  }

  shape = @shapes.first_where(each => slot < end_slot(each)) else return @objects
  shape.first + (slot - shape.first_slot) / shape.stride
}

pub spec fn Layout.is_variable(self, slot: Int) -> Bool { @first_variable() <= slot < @size }

pub spec fn Layout.is_field(self, slot: Int) -> Bool {
  0 <= slot < min(@first_variable(), @size) and slot >= @first_field(@owner(slot))
}

// Whether a slot can hold a reference. The rest hold data.
pub spec fn Layout.is_place(self, slot: Int) -> Bool { @is_variable(slot) or @is_field(slot) }

pub proof fn all_own_their_heads(layout: Layout) {
  claim every object in 0..layout.objects {
    layout.end(object) <= layout.first_variable() and layout.owner(layout.head(object)) == object
  }
}
