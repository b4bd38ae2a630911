// What each slot of a Memory is for, in the words that claims use.

part proofs/layout

import ./shapes { Kind, Shape, words_for }

pub spec data Layout { shapes: List<Shape>, objects: u32, object_words: u32, size: Size }
  where are_packed(shapes, objects, object_words)

// The kinds follow each other with no gaps or overlaps, in their objects' indexes and in their
// slots.
pub spec fn are_packed(shapes: [Shape], objects: Int, words: Int) -> Bool {
  opaque
  (every kind, shape in shapes {
    shape.first == (if kind == 0 { 0 } else { shapes[kind - 1].end })
      and shape.first_slot == if kind == 0 { 0 } else { end_slot(shapes[kind - 1]) }
  })
    and (every j, later in shapes {
      every i in 0..j {
        shapes[i].end <= later.first and end_slot(shapes[i]) <= later.first_slot
      }
    })
    and (every shape in shapes { shape.end <= objects and end_slot(shape) <= words })
    and if shapes.last() is some(last) {
      objects == last.end and words == end_slot(last)
    } else {
      objects == 0 and words == 0
    }
}

// The slot after a kind's last object.
pub spec fn end_slot(shape: Shape) -> Int {
  opaque

  claim result >= shape.first_slot

  shape.first_slot + (shape.end - shape.first) * shape.stride
}

// Whether it has room for just these kinds and variables.
pub spec fn Layout.is_of(self, kinds: [Kind], variables: Int) -> Bool {
  @shapes.size == kinds.size
    and @objects == kinds.sum(kind => kind.objects)
    and @first_variable() == words_for(kinds)
    and @size == @first_variable() + variables
    and every number, kind in kinds { @shapes[number].is_of(kind) }
}

// There's a slot for all of every object, and a slot's number leaves a spare bit in a word.
pub spec fn Layout.fits(self) -> Bool { @objects <= @first_variable() <= @size <= 1 << 31 }

pub spec fn Layout.kind_of(self, object: Int) -> Int {
  opaque

  claim if 0 <= object < @objects {
    0 <= result < @shapes.size
      and every kind, shape in @shapes { (result == kind) == (shape.first <= object < shape.end) }
  } by {
    unfold are_packed(@shapes, @objects, @object_words)
  }

  @shapes.find_where(shape => object < shape.end) else @shapes.size
}

pub spec fn Layout.head(self, object: Int) -> Int {
  opaque

  claim if 0 <= object < @objects { result >= 0 }

  shape = @shapes.get(@kind_of(object)) else return @first_variable()
  head_in(shape, object)
}

pub spec fn Layout.first_field(self, object: Int) -> Int {
  opaque

  claim if 0 <= object < @objects { result > @head(object) }

  @head(object) + (@shapes.get(@kind_of(object))?.data_words else 0)
}

pub spec fn Layout.end(self, object: Int) -> Int {
  opaque

  claim if 0 <= object < @objects { @first_field(object) <= result <= @first_variable() } by {
    is_in_its_kind(self, object)
  }

  @head(object) + (@shapes.get(@kind_of(object))?.stride else 0)
}

pub spec fn Layout.first_variable(self) -> Int { @object_words }

// The object that a slot is part of. For a variable, it's past the last object.
pub spec fn Layout.owner(self, slot: Int) -> Int {
  opaque

  claim if slot >= 0 {
    result >= 0 and (result < @objects) == (slot < @first_variable())
  } by {
    has_an_owner(self, slot)
  }

  claim if slot >= 0 {
    every object in 0..@objects { (result == object) == (@head(object) <= slot < @end(object)) }
  } by {
    has_an_owner(self, slot)
    prove every object in 0..@objects {
      (find_owner(self, slot) == object) == (@head(object) <= slot < @end(object))
    } by {
      are_apart(self, object, find_owner(self, slot))
      are_apart(self, find_owner(self, slot), object)
    }
  }

  find_owner(self, slot)
}

pub spec fn Layout.is_variable(self, slot: Int) -> Bool { @first_variable() <= slot < @size }

pub spec fn Layout.is_field(self, slot: Int) -> Bool {
  0 <= slot < min(@first_variable(), @size) and slot >= @first_field(@owner(slot))
}

// Whether a slot can hold a reference. The rest hold data.
pub spec fn Layout.is_place(self, slot: Int) -> Bool { @is_variable(slot) or @is_field(slot) }

// Whether two objects have as much data as each other, and as many fields.
pub spec fn Layout.are_alike(self, one: Int, other: Int) -> Bool {
  @first_field(one) - @head(one) == @first_field(other) - @head(other)
    and @end(one) - @head(one) == @end(other) - @head(other)
}

pub proof fn same_kind_same_shape(layout: Layout, one: Int, other: Int) {
  require layout.kind_of(one) == layout.kind_of(other)
  claim layout.are_alike(one, other)
}

pub proof fn all_own_their_heads(layout: Layout) {
  claim every object in 0..layout.objects {
    layout.end(object) <= layout.first_variable() and layout.owner(layout.head(object)) == object
  }
}

// What the code works out from an object's shape.
pub proof fn extent_is_right(layout: Layout, kind: Int, object: Int) {
  require 0 <= kind < layout.shapes.size

  shape = layout.shapes[kind]

  require shape.first <= object < shape.end

  head = shape.first_slot + (object - shape.first) * shape.stride
  claim object < layout.objects and layout.kind_of(object) == kind
  claim layout.head(object) == head
    and layout.first_field(object) == head + shape.data_words
    and layout.end(object) == head + shape.stride
  claim head + shape.stride <= layout.first_variable()
}

pub proof fn owner_is_right(layout: Layout, kind: Int, slot: Int) {
  require 0 <= kind < layout.shapes.size

  shape = layout.shapes[kind]

  require shape.first_slot <= slot < end_slot(shape)

  object = shape.first + (slot - shape.first_slot) / shape.stride
  claim layout.owner(slot) == object and object < shape.end
}

pub proof fn one_more_is_packed(shapes: [Shape], next: Shape) {
  require are_packed(shapes, next.first, next.first_slot)
  claim end_slot(next) == next.first_slot + (next.end - next.first) * next.stride
  claim are_packed(shapes + [next], next.end, end_slot(next))
}
