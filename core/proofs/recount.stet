// Why the trace counts each reachable reference once, and finds its way back up.
//
// `start` is the memory as the trace found it. `seen` has the target of each slot that has been
// counted, and nil for the rest. `path` is the fields that led down to the current object.

part of recount

// The counts and the chains together hold how many times each object is in `seen`.
spec fn is_counted(memory: Memory, counts: [Count], threads: Threads, seen: [u32]) -> Bool {
  opaque

  claim if result {
    memory.layout().fits()
      and counts.size == memory.objects
      and seen.size == memory.words.size
      and threads.plain.size == seen.size
  }

  threads.describe(memory)
    and counts.size == memory.objects
    and seen.size == memory.words.size
    and (every slot, target in seen {
      if target == nil { not threads.has(slot) } else { target < counts.size }
    })
    and every object, count in counts {
      count == without_table(references(seen, object))
        and threads.length(object) == max(references(seen, object) - 6, 0)
    }
}

spec fn is_new(counts: [Count], target: u32) -> Bool {
  target < counts.size and counts[target] is :free
}

spec fn takes_into_use(before: [Count], after: [Count], target: u32) -> Bool {
  after.size == before.size and every object, count in after {
    (count is :free) == (before[object] is :free and object != target)
  }
}

spec fn found_only_reachable(start: Memory, counts: [Count], seen: [u32]) -> Bool {
  start.layout().fits()
    and counts.size == start.objects
    and seen.size == start.words.size
    and every object, count in counts { count is :free or is_reachable(start, object) }
}

// Between walks: the variables before `variable` have been counted, and all of every object found.
spec fn is_settled(start: Memory, counts: [Count], seen: [u32], variable: Int) -> Bool {
  opaque
  layout = start.layout()
  found_only_reachable(start, counts, seen)
    and variable >= layout.first_variable()
    and every slot, target in seen {
      target
        == if slot < variable and is_place_in_use(layout, counts, slot) {
          start.words[slot]
        } else {
          nil
        }
    }
}

// Whether the walk has yet to come back to a field.
spec fn is_ahead(layout: Layout, path: [Int], object: Int, next: Int, slot: Int) -> Bool {
  (layout.owner(slot) == object and slot >= next)
    or any field in path { layout.owner(field) == layout.owner(slot) and slot > field }
}

// During a walk: the same, apart from the fields that are ahead.
spec fn is_scanning(
  start: Memory,
  counts: [Count],
  seen: [u32],
  variable: Int,
  path: [Int],
  object: Int,
  next: Int,
) -> Bool {
  opaque

  claim if result {
    0 <= object < start.objects
      and start.layout().first_field(object) <= next <= start.layout().end(object)
  }

  layout = start.layout()
  found_only_reachable(start, counts, seen)
    and variable >= layout.first_variable()
    and 0 <= object < counts.size
    and counts[object] is not :free
    and layout.first_field(object) <= next <= layout.end(object)
    and (every field in path {
      layout.is_field(field)
        and is_place_in_use(layout, counts, field)
        and layout.owner(field) != object
    })
    and (every j, later in path {
      every i in 0..j { layout.owner(path[i]) != layout.owner(later) }
    })
    and every slot, target in seen {
      target
        == if slot < variable
            and is_place_in_use(layout, counts, slot)
            and not is_ahead(layout, path, object, next, slot) {
              start.words[slot]
            } else {
              nil
            }
    }
}

// Apart from the chains, only the path's fields have changed. Each holds the one before it, and
// its own target can be told from the one after it.
spec fn is_reversed(start: Memory, threads: Threads, path: [Int], object: Int) -> Bool {
  opaque
  layout = start.layout()
  threads.plain.size == layout.size
    and layout.fits()
    and (every slot, word in threads.plain { word == start.words[slot] or path.has(slot) })
    and (every j, later in path {
      every i in 0..j { path[i] != later }
    })
    and every at, field in path {
      field >= 0
        and layout.is_field(field)
        and not threads.has(field)
        and threads.plain[field] == (if at == 0 { nil } else { path[at - 1] })
        and start.words[field]
          == if at + 1 == path.size { object } else { layout.owner(path[at + 1]) }
    }
}

proof fn counting_starts(start: Memory, counts: [Count], threads: Threads, seen: [u32]) {
  require start.layout().fits(), counts.size == start.objects, seen.size == start.words.size
  require threads == no_threads(start)
  require every count in counts { count is :free }
  require every target in seen { target == nil }
  claim is_counted(start, counts, threads, seen)
    and is_settled(start, counts, seen, start.layout().first_variable())
}

proof fn counting_ends(start: Memory, counts: [Count], seen: [u32]) {
  require is_settled(start, counts, seen, start.words.size)
  claim seen == targets_of(start, counts)
  claim every object, count in counts { count is :free or is_reachable(start, object) }
}

proof fn variable_is_new(start: Memory, counts: [Count], seen: [u32], slot: Int) {
  require has_only_objects(start),
    is_settled(start, counts, seen, slot),
    start.layout().is_variable(slot)
  claim seen.get(slot) == nil and (start.words[slot] == nil or start.words[slot] < start.objects)

  reaches_target(start, slot)
}

proof fn variable_is_counted(
  start: Memory,
  before: [Count],
  counts: [Count],
  seen: [u32],
  slot: Int,
) {
  require is_settled(start, before, seen, slot), start.layout().is_variable(slot), slot < seen.size

  target = start.words[slot]

  require takes_into_use(before, counts, target)

  claim if is_new(before, target) {
    is_scanning(
      start,
      counts,
      seen.with_item_at(slot, target),
      slot + 1,
      [],
      target,
      start.layout().first_field(target),
    )
  } else {
    is_settled(start, counts, seen.with_item_at(slot, target), slot + 1)
  }

  reaches_target(start, slot)
}

proof fn field_is_new(
  start: Memory,
  counts: [Count],
  seen: [u32],
  variable: Int,
  path: [Int],
  object: Int,
  slot: Int,
) {
  require has_only_objects(start), is_scanning(start, counts, seen, variable, path, object, slot)
  require slot != start.layout().end(object)
  claim start.layout().is_field(slot)
    and start.layout().owner(slot) == object
    and not path.has(slot)
  claim seen.get(slot) == nil
    and start.words.get(slot) is some(target)
    and (target == nil or target < start.objects)

  reaches_target(start, slot)
}

proof fn field_is_counted(
  start: Memory,
  before: [Count],
  counts: [Count],
  seen: [u32],
  variable: Int,
  path: [Int],
  object: Int,
  slot: Int,
) {
  layout = start.layout()

  require is_scanning(start, before, seen, variable, path, object, slot)
  require layout.is_field(slot), layout.owner(slot) == object, slot < seen.size

  target = start.words[slot]

  require takes_into_use(before, counts, target)

  now = seen.with_item_at(slot, target)
  claim if is_new(before, target) {
    is_scanning(start, counts, now, variable, path + [slot], target, layout.first_field(target))
  } else {
    is_scanning(start, counts, now, variable, path, object, slot + 1)
  }

  reaches_target(start, slot)
}

proof fn object_is_finished(
  start: Memory,
  counts: [Count],
  seen: [u32],
  variable: Int,
  path: [Int],
  object: Int,
) {
  layout = start.layout()

  require is_scanning(start, counts, seen, variable, path, object, layout.end(object))

  claim if path.last() is some(field) {
    is_scanning(
      start,
      counts,
      seen,
      variable,
      path[..path.size - 1],
      layout.owner(field),
      field + 1,
    )
  } else {
    is_settled(start, counts, seen, variable)
  }
}

proof fn field_is_plain(start: Memory, threads: Threads, path: [Int], object: Int, slot: Int) {
  require is_reversed(start, threads, path, object), not path.has(slot)
  claim threads.plain.get(slot) == start.words.get(slot)
}

proof fn path_is_untouched(
  start: Memory,
  before: Threads,
  threads: Threads,
  path: [Int],
  object: Int,
  slot: Int,
) {
  require is_reversed(start, before, path, object),
    not path.has(slot),
    threads.plain == before.plain
  require every other in 0..start.words.size {
    other == slot or threads.has(other) == before.has(other)
  }

  claim is_reversed(start, threads, path, object)
}

proof fn goes_down(start: Memory, threads: Threads, path: [Int], object: Int, slot: Int) {
  layout = start.layout()

  require is_reversed(start, threads, path, object), not path.has(slot), not threads.has(slot)
  require layout.is_field(slot), layout.owner(slot) == object, slot < threads.plain.size

  claim every back: u32 {
    if back == (path.last() else nil) {
      is_reversed(start, threads.with_word(slot, back), path + [slot], start.words[slot])
    }
  }
}

proof fn goes_up(start: Memory, threads: Threads, path: [Int], object: u32) {
  layout = start.layout()
  above = path[..max(path.size - 1, 0)]

  require is_reversed(start, threads, path, object)

  claim if path.last() is some(field) {
    layout.is_field(field)
      and field < threads.plain.size
      and not threads.has(field)
      and threads.plain[field] == (above.last() else nil)
      and is_reversed(start, threads.with_word(field, object), above, layout.owner(field))
  } else {
    threads.plain == start.words
  }
}
