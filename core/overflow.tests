import random

type Places = Int where 0 <= it <= 8

// Small tables that are usually full have the most collisions, and runs that wrap around the end.
test "the table behaves like a Map with a limit on its size" (places: Places, seed: u32) {
  var table = Table.new(places), plain = Map<u32, u32>(), rng = random.new(seed)
  objects = List.filled_by(12, at => if at == 0 { u32(0) } else { u32.wrap(rng.next()) })
  for _ in 0..200 {
    object = objects[rng.below(objects.size)]
    if plain.get(object) is some(count) {
      if rng.chance(0.5) {
        table.remove(object)
        _ = plain.swap_remove(object)
      } else {
        expect table.adjust(object, 1) == count + 1
        plain[object] = count + 1
      }
    } else {
      expect table.adjust(object, 1) is none
      expect table.insert(object, 7) == (plain.size < places)
      if plain.size < places { plain[object] = 7 }
    }

    expect table.used == plain.size and objects.all(other => table.get(other) == plain.get(other))
  }

  table.clear()
  expect table.used == 0 and objects.all(object => table.get(object) is none)
}
