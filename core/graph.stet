// What a heap's words mean: which references there are, and what the variables can reach. The
// heap's claims rest on these definitions, and none of it is built into a program.

part proofs/graph

import ./counts { Count, Counts }
import ./layout { Layout }
import ./memory { Memory, nil }

// Whether a slot is a variable, or a field of an object that isn't free.
pub spec fn is_place_in_use(layout: Layout, counts: [Count], slot: Int) -> Bool {
  layout.is_variable(slot)
    or (layout.is_field(slot)
      and layout.owner(slot) < counts.size
      and counts[layout.owner(slot)] is not :free)
}

// The object that each slot refers to. It's nil for data, and for what's left in a free object.
pub spec fn targets_of(memory: Memory, counts: [Count]) -> [u32] {
  opaque

  claim result.size == memory.words.size
  claim every slot, target in result {
    target == if is_place_in_use(memory.layout(), counts, slot) { memory.words[slot] } else { nil }
  }

  range_list(0, memory.words.size).map(slot => if is_place_in_use(memory.layout(), counts, slot) {
    memory.words[slot]
  } else {
    nil
  })
}

pub spec fn references(targets: [u32], object: Int) -> Int {
  opaque

  claim 0 <= result <= targets.size

  targets.count(target => target == object)
}

// Each reference is to an object, and each count that isn't stuck is the number of them.
pub spec fn are_true(counts: [Count], targets: [u32]) -> Bool {
  opaque
  counts.size <= nil
    and (every target in targets { target == nil or target < counts.size })
    and every object, count in counts {
      count is :stuck or count.is_exactly(references(targets, object))
    }
}

pub spec fn free_in(counts: [Count]) -> Int { counts.count(count => count is :free) }

pub spec fn stuck_in(counts: [Count]) -> Int { counts.count(count => count is :stuck) }

// Stuck counts stay stuck. Another has only stuck if it was small, it now has seven references or
// more, and the table is full.
pub spec fn sticks_only_when_full(before: [Count], memory: Memory, counts: Counts) -> Bool {
  counts.all.size == before.size and every object, count in counts.all {
    if before[object] is :stuck {
      count is :stuck
    } else if count is :stuck {
      before[object] is :small(_)
        and references(targets_of(memory, counts.all), object) >= 7
        and counts.placed() == counts.places()
    }
  }
}

// Whether a variable leads to an object, through any number of fields.
pub spec fn is_reachable(memory: Memory, object: Int) -> Bool {
  opaque
  any steps: Steps { is_within(memory, object, steps.count) }
}

spec data Steps { count: Int }

spec fn is_within(memory: Memory, object: Int, steps: Int) -> Bool {
  decreases steps

  layout = memory.layout()
  if steps <= 0 or object == nil { return false }
  any slot, word in memory.words {
    word == object
      and (layout.is_variable(slot)
        or (layout.is_field(slot) and is_within(memory, layout.owner(slot), steps - 1)))
  }
}
