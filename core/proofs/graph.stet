// Why true counts never free what the variables can reach.

part of graph

pub proof fn references_change(targets: [u32], slot: Int, target: u32) {
  require 0 <= slot < targets.size
  claim every object: u32 {
    references(targets.with_item_at(slot, target), object)
      == references(targets, object) - Int(targets[slot] == object) + Int(target == object)
  }
}

pub proof fn nothing_is_counted(memory: Memory, counts: [Count]) {
  require counts.size <= nil,
    memory.words.all(word => word == nil),
    counts.all(count => count is :free)
  claim are_true(counts, targets_of(memory, counts))
}

// True counts leave no reference to a free object.
pub proof fn nothing_dangles(counts: [Count], targets: [u32]) {
  require are_true(counts, targets)
  claim every target in targets {
    target == nil or (target < counts.size and counts[target] is not :free)
  }
}

pub proof fn reaches_target(memory: Memory, slot: Int) {
  layout = memory.layout()

  require layout.is_variable(slot)
    or (layout.is_field(slot) and is_reachable(memory, layout.owner(slot)))

  claim memory.words[slot] == nil or is_reachable(memory, memory.words[slot])

  if memory.words[slot] == nil { return }
  if layout.is_variable(slot) {
    is_reachable_by(memory, memory.words[slot], Steps { count: 1 })
  } else {
    unfold is_reachable(memory, layout.owner(slot))
    prove every steps: Steps {
      if is_within(memory, layout.owner(slot), steps.count) {
        is_reachable(memory, memory.words[slot])
      }
    } by {
      is_reachable_by(memory, memory.words[slot], Steps { count: steps.count + 1 })
    }
  }
}

proof fn is_reachable_by(memory: Memory, object: Int, steps: Steps) {
  require is_within(memory, object, steps.count)
  claim is_reachable(memory, object)
}

// What a program writes to an object's data can't strand anything, or make it reachable.
pub proof fn data_leads_nowhere(before: Memory, after: Memory, object: Int) {
  about is_reachable(before, object), is_reachable(after, object)

  require have_same_places(before, after)

  claim is_reachable(after, object) == is_reachable(before, object)
}

pub spec fn have_same_places(before: Memory, after: Memory) -> Bool {
  after.layout() == before.layout() and every slot, word in after.words {
    word == before.words[slot] or not before.layout().is_place(slot)
  }
}

// The harm that counting must never do: if the counts are true, nothing reachable is free.
pub proof fn reachable_is_in_use(memory: Memory, counts: [Count]) {
  require counts.size == memory.objects, are_true(counts, targets_of(memory, counts))
  claim every object: u32 {
    if is_reachable(memory, object) { object < counts.size and counts[object] is not :free }
  } by {
    prove every steps: Steps {
      if is_within(memory, object, steps.count) {
        object < counts.size and counts[object] is not :free
      }
    } by {
      near_is_in_use(memory, counts, object, steps.count)
    }
  }
}

proof fn near_is_in_use(memory: Memory, counts: [Count], object: Int, steps: Int) {
  require counts.size == memory.objects, are_true(counts, targets_of(memory, counts))
  decreases steps
  claim if is_within(memory, object, steps) {
    0 <= object < counts.size and counts[object] is not :free
  }

  layout = memory.layout()
  if steps <= 0 or object == nil { return }
  prove every slot, word in memory.words {
    if layout.is_variable(slot)
        or (layout.is_field(slot) and is_within(memory, layout.owner(slot), steps - 1)) {
      targets_of(memory, counts)[slot] == word
    }
  } by {
    near_is_in_use(memory, counts, layout.owner(slot), steps - 1)
  }
}

// An object that the variables could reach outlasts a store in its own field, since the shortest
// path to it doesn't go through that field. So the new object that was stored there is in use too.
pub proof fn reachable_place_keeps_new(
  before: Memory,
  memory: Memory,
  counts: [Count],
  slot: Int,
  made: u32,
) {
  layout = before.layout()

  require is_stored_in(before, memory, counts, slot, made)

  claim if layout.is_variable(slot) or is_reachable(before, layout.owner(slot)) {
    counts[made] is not :free
  }

  if is_place_in_use(layout, counts, slot) { return }
  prove every steps: Steps { not is_within(before, layout.owner(slot), steps.count) } by {
    near_is_kept(before, memory, counts, slot, made, layout.owner(slot), steps.count)
  }
}

// A slot now holds an object that wasn't reachable, and the counts are true. No other word has
// changed, apart from that object's and those of free ones.
pub spec fn is_stored_in(
  before: Memory,
  memory: Memory,
  counts: [Count],
  slot: Int,
  made: u32,
) -> Bool {
  layout = before.layout()
  memory.layout() == layout
    and counts.size == memory.objects
    and are_true(counts, targets_of(memory, counts))
    and layout.is_place(slot)
    and memory.words.get(slot) == made
    and made < counts.size
    and not is_reachable(before, made)
    and every other, word in memory.words {
      other == slot
        or word == before.words[other]
        or layout.owner(other) == made
        or counts.get(layout.owner(other)) == :free
    }
}

proof fn near_is_kept(
  before: Memory,
  memory: Memory,
  counts: [Count],
  slot: Int,
  made: u32,
  object: Int,
  steps: Int,
) {
  layout = before.layout()

  require is_stored_in(before, memory, counts, slot, made),
    not is_place_in_use(layout, counts, slot)
  decreases steps

  claim if is_within(before, object, steps) {
    0 <= object < counts.size and counts[object] is not :free
  }

  if steps <= 0 or object == nil { return }
  nothing_dangles(counts, targets_of(memory, counts))
  prove every other, word in before.words {
    if layout.is_variable(other)
        or (layout.is_field(other) and is_within(before, layout.owner(other), steps - 1)) {
      targets_of(memory, counts)[other] == word
    }
  } by {
    near_is_kept(before, memory, counts, slot, made, layout.owner(other), steps - 1)
  }
}
