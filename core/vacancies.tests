import ./shapes { Kind }

// The first two kinds with objects share a word of counts.
fn mixed_memory() -> Memory {
  kinds = [3, 0, 30, 2].map(objects => Kind { objects, reserve: 0 })
  Memory.new(kinds, 0) else panic("it's small")
}

fn Vacancies.use(edit self, kind: Size, memory: Memory, edit counts: Counts) -> u32 {
  object = @pick(kind, memory, counts)
  counts.increment(object)
  object
}

fn Vacancies.all_free(self) -> List<Int> { List.filled_by(4, kind => @free(kind)) }

test "an object comes from its own kind's room, and goes back there" {
  var memory = mixed_memory()
  var counts = Counts.new(35, 0)
  var vacancies = Vacancies.new(memory, proof_only(counts.all))
  expect vacancies.use(2, memory, edit counts) == 3 and vacancies.use(2, memory, edit counts) == 4
  expect vacancies.all_free() == [3, 0, 28, 2]

  expect counts.decrement(3)
  vacancies.recycle(edit memory, 3, proof_only(counts.all), proof_only([]))
  expect vacancies.all_free() == [3, 0, 29, 2]
  expect vacancies.use(0, memory, edit counts) == 0 and vacancies.use(3, memory, edit counts) == 33
  expect vacancies.use(2, memory, edit counts) == 3
}

test "a restart finds how many of each kind the counts leave free" {
  var memory = mixed_memory()
  var counts = Counts.new(35, 0)
  var vacancies = Vacancies.new(memory, proof_only(counts.all))
  for object in [2, 3, 20, 21, 32, 34] { counts.increment(u32(object)) }
  vacancies.restart(memory, counts, 29)
  expect vacancies.all_free() == [2, 0, 26, 1] and vacancies.use(2, memory, edit counts) == 4
}
