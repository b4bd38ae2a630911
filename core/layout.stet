// What each slot of a Memory is for, in the words that claims use.

pub spec data Layout { objects: u32, data_words: u32, fields: u32, size: Size }
  where data_words >= 1

// There's a slot for all of every object, and a slot's number leaves a spare bit in a word.
pub spec fn Layout.fits(self) -> Bool {
  @objects <= @first_variable() <= @size <= 1 << 31 and @stride() <= 1 << 31
}

pub spec fn Layout.stride(self) -> Int { @data_words + @fields }

pub spec fn Layout.head(self, object: Int) -> Int {
  opaque

  claim if object >= 0 { result >= object }

  object * @stride()
}

pub spec fn Layout.first_field(self, object: Int) -> Int { @head(object) + @data_words }

pub spec fn Layout.end(self, object: Int) -> Int { @head(object) + @stride() }

pub spec fn Layout.first_variable(self) -> Int { @head(@objects) }

// The object that a slot is part of. For a variable, it's past the last object.
pub spec fn Layout.owner(self, slot: Int) -> Int {
  opaque

  claim if slot >= 0 {
    result >= 0 and (result < @objects) == (slot < @first_variable())
  }

  claim if slot >= 0 {
    every object in 0..@objects { (result == object) == (@head(object) <= slot < @end(object)) }
  }

  slot / @stride()
}

pub spec fn Layout.is_variable(self, slot: Int) -> Bool { @first_variable() <= slot < @size }

pub spec fn Layout.is_field(self, slot: Int) -> Bool {
  0 <= slot < min(@first_variable(), @size) and slot >= @first_field(@owner(slot))
}

// Whether a slot can hold a reference. The rest hold data.
pub spec fn Layout.is_place(self, slot: Int) -> Bool { @is_variable(slot) or @is_field(slot) }

pub proof fn all_own_their_heads(layout: Layout) {
  claim every object in 0..layout.objects {
    layout.end(object) <= layout.first_variable() and layout.owner(layout.head(object)) == object
  }
}
