// Checking a caller's arguments, and turning them into indexes and slots.

part of threebit

type Mistake =
  | no_such_kind
  | no_such_variable
  | no_such_field
  | from_another_heap
  | freed
  | new_object_freed

fn Heap.check_kind(self, kind: Size) {
  if kind >= @schedule.kinds() { refuse(:no_such_kind) }
}

fn Heap.index_in_heap(self, object: Object) -> u32 {
  if object.index >= @memory.objects { refuse(:from_another_heap) }
  object.index
}

inline fn Heap.index_of(self, object: Object) -> u32 {
  claim result == object.index and result < @memory.objects and @counts.all[result] is not :free

  index = @index_in_heap(object)
  if @counts.is_free(index) { refuse(:freed) }
  index
}

inline fn Heap.slot_of(self, place: Place) -> Size {
  claim result == @slot(place) and is_place_in_use(@memory.layout(), @counts.all, result)

  match place {
    :variable(number) => {
      if number >= @memory.variables() { refuse(:no_such_variable) }
      @memory.first_variable() + number
    }
    :field(object, number) => {
      extent = @memory.extent(@index_of(object))
      if number >= extent.end - extent.first_field { refuse(:no_such_field) }
      extent.first_field + number
    }
  }
}

// Every check of an argument ends here, so that a claim can say when one may fail.
fn refuse(mistake: Mistake) -> never {
  match mistake {
    :no_such_kind => panic("the heap has no such kind")
    :no_such_variable => panic("the heap has no such variable")
    :no_such_field => panic("an object has no such field")
    :from_another_heap => panic("the object is from another heap")
    :freed => panic("the object has been freed")
    :new_object_freed => panic("the new object would be freed with the stranded one that holds it")
  }
}
