// What holds of any heap, apart from any one call.

part of threebit

// Nothing that the variables can reach is free, in any heap at any time.
pub proof fn reachable_objects_are_in_use(heap: Heap) {
  claim every index: u32 {
    if is_reachable(heap.memory, index) { heap.is_in_use(index) }
  }

  reachable_is_in_use(heap.memory, heap.counts.all)
}

// An object's data is its own words, and none of its fields.
pub proof fn data_is_the_objects_own(heap: Heap, object: Object) {
  layout = heap.memory.layout()
  claim if heap.data(object) returns words {
    heap.is_in_use(object.index)
      and words == heap.memory.words[layout.head(object.index)..layout.first_field(object.index)]
  }
}

// Whatever their kinds, no word is part of two objects, or of an object and a variable.
pub proof fn objects_share_no_word(heap: Heap, one: Object, other: Object, slot: Int) {
  layout = heap.memory.layout()

  require one.index < layout.objects, other.index < layout.objects
  require layout.head(one.index) <= slot < layout.end(one.index)

  claim one == other or not (layout.head(other.index) <= slot < layout.end(other.index))
  claim 0 <= slot < layout.size and not layout.is_variable(slot)

  prove layout.owner(slot) == one.index
}

// An object has exactly the data and the fields that its kind was given.
pub proof fn objects_are_not_padded(heap: Heap, kinds: [Kind], variables: Size, object: Object) {
  layout = heap.memory.layout()

  require layout.is_of(kinds, variables), heap.is_in_use(object.index)

  kind = kinds[layout.kind_of(object.index)]
  claim if heap.data(object) returns words { words.size == kind.data_words }
  claim every number: Size {
    heap.has_place(:field(object, number)) == (number < kind.fields)
  }
}
