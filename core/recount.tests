import random
import ./shapes { Kind }

type Objects = u32 where 1 <= it <= 50
type Fields = u32 where it <= 9
type Few = Int where 0 <= it <= 20

// Up to three kinds share the objects. Low numbers are the likeliest targets, so that some objects
// are popular and others can't be reached.
fn random_memory(objects: Objects, fields: Fields, variables: Few, seed: u32) -> Memory {
  var rng = random.new(seed), kinds = List<Kind>(), left = Int(objects)
  for _ in 0..rng.below(3) {
    some_objects = rng.below(left + 1)
    kinds.push(Kind { objects: some_objects, reserve: 0, fields: rng.below(10), data_words: 3 })
    left -= some_objects
  }

  kinds.push(Kind { objects: left, reserve: 0, fields, data_words: 1 + seed % 2 })
  var memory = Memory.new(kinds, variables) else panic("it's small")
  for edit word in memory.words {
    if rng.chance(0.8) { word = u32(rng.below(rng.below(objects) + 1)) }
  }

  for object in 0..objects {
    if rng.chance(0.5) { memory.data(object)[0] = u32.wrap(rng.next()) }
  }

  memory
}

// The plain way, with a whole counter for each object and a list of the references still to count.
fn true_counts(memory: Memory) -> List<Int> {
  var references = List.filled(memory.objects, 0)
  var waiting = copy memory.words[memory.first_variable()..]
  while waiting.pop() is some(object) {
    if object == nil { continue }
    references[object] += 1
    if references[object] == 1 {
      extent = memory.extent(object)
      waiting.extend(memory.words[extent.first_field..extent.end])
    }
  }

  references
}

test "a recount of any graph finds its true counts, and puts every word back" (
  objects: Objects,
  fields: Fields,
  variables: Few,
  seed: u32,
) {
  places = each(0, 1, 3, 50)
  original = random_memory(objects, fields, variables, seed)
  var memory = copy original, counts = Counts.new(objects, places), ranking = Ranking.new(places)
  live = recount(edit memory, edit counts, edit ranking)
  expect memory.words == original.words

  references = true_counts(original)
  expect live == references.count(n => n > 0)
  expect counts.stuck == max(references.count(n => n > 6) - places, 0)
  for object, n in references {
    rank = references.count(other => other > n) + references[..object].count(other => other == n)
    expect counts.get(u32(object)) == match n {
      0 => :free
      1..=6 => :small(n)
      else => if rank < places { :spilled(n) } else { :stuck }
    }
  }
}
