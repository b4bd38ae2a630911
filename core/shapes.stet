// Where each kind's objects are. An object has no tag: its index says which kind it is.

// An object has at least one word of data, which the heap borrows in place of a header.
pub type DataWords = Size where it >= 1

pub data Kind {
  objects: Size,  // How many objects of this kind the heap can hold.
  // This kind can start a trace only when fewer of its objects than this are free. With 0, it never
  // does.
  reserve: Size,
  fields: Size = 2,           // The references in each object.
  data_words: DataWords = 1,  // The 32-bit words of data in each object.
}

// The words that all the objects of these kinds take.
pub spec fn words_for(kinds: [Kind]) -> Int {
  kinds.sum(kind => kind.objects * (kind.data_words + kind.fields))
}

// Whether the objects and the variables, or even one object, would take more than 2^31 words.
pub spec fn are_too_large(kinds: [Kind], variables: Int) -> Bool {
  words_for(kinds) + variables > 1 << 31
    or any kind in kinds { kind.data_words + kind.fields > 1 << 31 }
}

// A kind that has been given its room. It has the objects from `first` up to `end`, and their words
// follow each other from `first_slot` on.
pub data Shape { first: u32, end: u32, first_slot: u32, data_words: u32, stride: u32 }
  where first <= end, 1 <= data_words <= stride

pub const shape_bytes = 5 * 4

pub spec fn Shape.is_of(self, kind: Kind) -> Bool {
  @end - @first == kind.objects
    and @data_words == kind.data_words
    and @stride == kind.data_words + kind.fields
}

pub fn Shape.objects(self) -> u32 { @end - @first }

pub fn kind_with_object(shapes: [Shape], object: u32) -> Size {
  proved require shapes.first()?.first == 0

  claim never panics
  claim terminates
  claim result < shapes.size and shapes[result].first <= object
  claim result + 1 == shapes.size or object < shapes[result + 1].first

  last_to_start(shapes, object, shape => shape.first)
}

pub fn kind_with_slot(shapes: [Shape], slot: u32) -> Size {
  proved require shapes.first()?.first_slot == 0

  claim never panics
  claim terminates
  claim result < shapes.size and shapes[result].first_slot <= slot
  claim result + 1 == shapes.size or slot < shapes[result + 1].first_slot

  last_to_start(shapes, slot, shape => shape.first_slot)
}

// The number of the last kind that starts at or before a position. A kind with no objects starts
// where the next one does, so it's passed over.
inline fn last_to_start(shapes: [Shape], position: u32, start: fn(Shape) -> u32) -> Size {
  proved require shapes.size > 0 and start(shapes[0]) <= position

  var low = 0, high = shapes.size
  while high - low > 1 {
    invariant 0 <= low < high <= shapes.size and start(shapes[low]) <= position
    invariant high == shapes.size or position < start(shapes[high])
    decreases high - low

    middle = (low + high) / 2
    if start(shapes[middle]) <= position { low = middle } else { high = middle }
  }

  low
}
