import sim
import tasks
import threebit { Config, Heap, Object }

type Mistake =
  | nothing
  | store_freed
  | read_freed_field
  | write_freed_data
  | allocate_in_stranded
  | store_from_a_larger_heap
  | count_from_a_larger_heap
  | kind_from_a_larger_heap
  | allocate_past_the_kinds
  | free_past_the_kinds
  | past_the_variables
  | past_the_fields
  | past_the_data

// Index 3 has spare bits in the small heap's word of counts, and 21 is past that word.
fn from_a_larger_heap() -> Object {
  var larger = Heap.new(Config { objects: 22, variables: 22, reserve: 0 })
  objects = List.filled_by(22, number => larger.allocate(:variable(number)))
  objects[each(3, 21)]
}

fn make(mistake: Mistake) {
  var heap = Heap.new(Config { objects: 3, variables: 2, reserve: 1 })
  live = heap.allocate(:variable(0))
  freed = heap.allocate(:variable(1))
  heap.set(:variable(1), none)
  match mistake {
    :nothing => {}
    :store_freed => heap.set(:variable(0), freed)
    :read_freed_field => _ = heap.get(:field(freed, 0))
    :write_freed_data => heap.data(freed)[0] = 1
    :allocate_in_stranded => {
      heap.set(:field(live, 0), live)
      heap.allocate(:field(live, 1))
      heap.allocate(:variable(0))
      heap.allocate(:field(live, 1))
    }
    :store_from_a_larger_heap => heap.set(:variable(0), from_a_larger_heap())
    :count_from_a_larger_heap => _ = heap.count(from_a_larger_heap())
    :kind_from_a_larger_heap => _ = heap.kind(from_a_larger_heap())
    :allocate_past_the_kinds => heap.allocate(:variable(1), kind: 1)
    :free_past_the_kinds => _ = heap.free_of(1)
    :past_the_variables => heap.set(:variable(2), live)
    :past_the_fields => heap.set(:field(live, 2), live)
    :past_the_data => heap.data(live)[1] = 1
  }
}

test "a caller's mistake panics instead of damaging the heap" {
  sim.allow_panics(1)
  mistake = each(Mistake.all)
  if mistake is :nothing {
    expect tasks.isolated(() => make(mistake)) succeeds
  } else {
    expect tasks.isolated(() => make(mistake)) fails tasks.StopReport { .. }
  }
}
