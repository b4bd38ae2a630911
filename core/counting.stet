// Changing a reference, and freeing what that leaves with none.

part proofs/counting

import ./counts { Count, Counts }
import ./graph { are_true, free_in, is_place_in_use, nothing_dangles, references, targets_of }
import ./memory { Memory, nil }
import ./vacancies { Stack, Vacancies, differ_in_head, rooms_are_true, still_cover }

// What holds between any two calls on a heap: the counts are true, and the vacancies are right.
pub spec fn is_sound(memory: Memory, counts: [Count], vacancies: Vacancies) -> Bool {
  claim if result { are_true(counts, targets_of(memory, counts)) }

  is_sound_but_for(memory, counts, vacancies, Pending {})
}

// The objects that a call hasn't finished with. Each is nil if there's none.
pub spec data Pending {
  // It has been picked, and its fields are empty, but its count still says that it's free.
  blank: u32 = nil,
  // Its count includes a reference that has left its slot, and has yet to be released.
  owed: u32 = nil,
  // Its count includes an extra reference that's in no slot, so that it can't be freed.
  pinned: u32 = nil,
}

// What holds in the middle of a call.
pub spec fn is_sound_but_for(
  memory: Memory,
  counts: [Count],
  vacancies: Vacancies,
  pending: Pending,
) -> Bool {
  opaque

  claim if result {
    memory.layout().fits()
      and counts.size == memory.objects
      and vacancies.kinds() == memory.shapes.size
      and (pending.blank != nil or vacancies.cover(memory, counts, []))
  }

  Pending { blank, owed, pinned } = pending
  memory.layout().fits()
    and counts.size == memory.objects
    and are_true_but_for(counts, targets_of(memory, counts), owed, pinned)
    and vacancies.cover(memory, counts, if blank == nil { [] } else { [blank] })
    and (blank == nil or (counts.get(blank) == :free and has_empty_fields(memory, blank)))
}

spec fn has_empty_fields(memory: Memory, object: u32) -> Bool {
  layout = memory.layout()
  every slot, word in memory.words {
    word == nil or not (layout.is_field(slot) and layout.owner(slot) == object)
  }
}

fn nothing_pinned() -> ProofOnly<u32> { proof_only(nil) }

// Picks a free object of a kind and resets it. It has to be given its first reference next.
pub fn take_blank(
  edit memory: Memory,
  counts: Counts,
  edit vacancies: Vacancies,
  kind: Size,
) -> u32 {
  spec layout = (old memory).layout()

  proved require is_sound(memory, counts.all, vacancies)
    and kind < memory.shapes.size
    and vacancies.free(kind) > 0

  claim never panics
  claim counts.all.get(result) == :free
    and is_sound_but_for(memory, counts.all, vacancies, Pending { blank: result })
  claim memory.layout() == layout and layout.kind_of(result) == kind
  claim every slot, word in memory.words {
    word
      == if layout.owner(slot) != result {
        (old memory.words)[slot]
      } else if layout.is_field(slot) {
        nil
      } else {
        0
      }
  }

  blank = vacancies.pick(kind, memory, counts)
  memory.reset(blank)
  proof still_cover(vacancies, old memory, counts.all, [blank], memory, counts.all, [blank])
  blank
}

// Puts a target in a slot, and returns how many objects that freed. The new target is counted
// first, since the old one may be all that's keeping it alive. It has three callers:
// - `set` stores an object that's in use, or nil. A seventh reference may be left in the table's
//   spare place, so it has to call `Counts.settle` next.
// - `allocate` stores a blank. That's the object's first reference, so there's nothing to settle.
// - `store_copy` stores the copy that it has pinned. That's its second, so the same goes.
pub inline fn store(
  edit memory: Memory,
  edit counts: Counts,
  edit vacancies: Vacancies,
  slot: Size,
  target: u32,
  pinned: ProofOnly<u32> = nothing_pinned(),
) -> Size {
  spec layout = (old memory).layout()
  spec before = old counts.all
  spec is_blank = before.get(target) == :free
  spec blank = if is_blank { target } else { nil }

  proved require is_place_in_use(layout, before, slot)
    and (target == nil or target < memory.objects)
  proved require counts.placed() <= counts.places()
  proved require is_sound_but_for(memory, before, vacancies, Pending { blank, pinned })
  proved require not is_blank or pinned == nil

  claim never panics
  claim terminates
  claim memory.layout() == layout
    and counts.places() == (old counts).places()
    and counts.all.size == before.size
  claim is_sound_but_for(memory, counts.all, vacancies, Pending { pinned })
  claim free_in(counts.all) == free_in(before) - Int(is_blank) + result
  claim memory.words[slot] == target
  claim every other, word in memory.words {
    other == slot
      or word == (old memory.words)[other]
      or counts.all.get(layout.owner(other)) == :free
  }

  claim every object, count in counts.all {
    object == target or before[object] is not :free or count is :free
  }

  claim every object, count in counts.all { (count is :stuck) == (before[object] is :stuck) }

  claim counts.placed() <= (old counts).placed()
    or (before.get(target) == :small(6) and counts.all.get(target) is some(:spilled(_)))
  claim if before.get(target) == :small(1) { counts.all[target] is not :spilled(_) }

  proof unfold is_sound_but_for(memory, before, vacancies, Pending { blank, pinned })
  proof counts_are_bounded(before, targets_of(memory, before), pinned)
  if target != nil { counts.increment(target) }
  previous = replace(edit memory.words[slot], target)
  proof slot_is_stored(old memory, before, memory, counts.all, slot, target, pinned)
  proof still_cover(
    vacancies,
    old memory,
    before,
    if is_blank { [target] } else { [] },
    memory,
    counts.all,
    [],
  )
  release(edit memory, edit counts, edit vacancies, previous, pinned)
}

// Gives up a reference that's still counted but is in no slot, and returns how many objects that
// freed.
pub inline fn release(
  edit memory: Memory,
  edit counts: Counts,
  edit vacancies: Vacancies,
  target: u32,
  pinned: ProofOnly<u32> = nothing_pinned(),
) -> Size {
  spec before = old counts.all

  proved require is_sound_but_for(memory, before, vacancies, Pending { owed: target, pinned })

  claim never panics
  claim terminates
  claim counts.places() == (old counts).places()
    and only_frees(old memory, before, memory, counts.all)
  claim is_sound_but_for(memory, counts.all, vacancies, Pending { pinned })
  claim free_in(counts.all) == free_in(before) + result
  claim counts.placed() <= (old counts).placed()

  // Nothing else changes unless it was the last reference.
  claim if before.get(target) == :small(1) {
    counts.all[target] is :free
  } else {
    memory == old memory
      and is_moved(before, counts.all, target, -1)
      and targets_of(memory, counts.all) == targets_of(memory, before)
  }

  if target == nil { return 0 }

  proof extras_are_in_use(before, targets_of(memory, before), target, pinned)
  is_dead = counts.decrement(target)
  proof debt_is_paid(before, counts.all, targets_of(memory, before), target, pinned)
  if not is_dead {
    prove targets_of(memory, counts.all) == targets_of(memory, before)
    proof still_cover(vacancies, memory, before, [], memory, counts.all, [])
    return 0
  }

  proof still_cover(vacancies, memory, before, [], memory, counts.all, [target])
  reclaim(
    edit memory,
    edit counts,
    edit vacancies,
    target,
    proof_only(targets_of(memory, before)),
    pinned,
  )
}

// Recycles an object whose count has reached 0, and each one whose count reaches 0 as a result.
// Returns how many that was. `counted` is the references that the counts still include.
fn reclaim(
  edit memory: Memory,
  edit counts: Counts,
  edit vacancies: Vacancies,
  first: u32,
  counted: ProofOnly<List<u32>>,
  pinned: ProofOnly<u32>,
) -> Size {
  spec layout = (old memory).layout()

  proved require is_draining(
    memory,
    counts.all,
    counted,
    pinned,
    [],
    first,
    layout.first_field(first),
  )
  proved require vacancies.cover(memory, counts.all, [first])

  claim never panics
  claim terminates
  claim counts.places() == (old counts).places()
    and only_frees(old memory, old counts.all, memory, counts.all)
  claim is_sound_but_for(memory, counts.all, vacancies, Pending { pinned })
  claim result == free_in(counts.all) - free_in(old counts.all) + 1

  var dead = first, waiting = Stack.new(), freed = 0
  var targets = counted
  loop {
    invariant counts.places() == (old counts).places()
      and only_frees(old memory, old counts.all, memory, counts.all)
    invariant is_draining(
      memory,
      counts.all,
      targets,
      pinned,
      waiting.items,
      dead,
      layout.first_field(dead),
    )
    invariant waiting.is_in(memory) and vacancies.cover(memory, counts.all, waiting.items + [dead])
    invariant freed >= 0
      and freed + waiting.items.size == free_in(counts.all) - free_in(old counts.all)
    decreases memory.objects - freed

    extent = memory.extent(dead)
    for slot in extent.first_field..extent.end {
      invariant counts.places() == (old counts).places()
        and only_frees(old memory, old counts.all, memory, counts.all)
      invariant is_draining(memory, counts.all, targets, pinned, waiting.items, dead, slot)
      invariant waiting.is_in(memory)
        and vacancies.cover(memory, counts.all, waiting.items + [dead])
      invariant freed + waiting.items.size == free_in(counts.all) - free_in(old counts.all)

      spec (memory_before, counts_before, waiting_before) = (memory, counts.all, waiting.items)
      proof field_is_counted(memory, counts.all, targets, pinned, waiting.items, dead, slot)
      target = memory.words[slot]
      if target != nil and counts.decrement(target) { waiting.push(edit memory, target) }
      proof field_is_released(
        memory_before, counts_before, waiting_before, memory, counts.all, waiting.items, targets,
        pinned, dead, slot, vacancies,
      )
      proof frees_add_up(
        old memory,
        old counts.all,
        memory_before,
        counts_before,
        memory,
        counts.all,
      )
      targets = proof_only(targets.with_item_at(slot, nil))
    }

    spec drained = memory
    proof unfold is_draining(
      memory,
      counts.all,
      targets,
      pinned,
      waiting.items,
      dead,
      layout.end(dead),
    )
    vacancies.recycle(edit memory, dead, proof_only(counts.all), waiting.items)
    proof object_is_drained(drained, memory, counts.all, targets, pinned, waiting, dead)
    proof frees_add_up(old memory, old counts.all, drained, counts.all, memory, counts.all)
    freed += 1
    spec busy = waiting.items
    dead = waiting.pop(memory) else return freed
    prove waiting.items + [dead] == busy
  }
}
