// Copying an object into a slot.
//
// A count may only stick for what the whole call leaves, and the table has just one spare place. So
// the copy's references can't all be counted before the slot's old one is released, since many
// counts might be seven for just that long. They can't wait until afterward either, since by then
// their objects might be freed, or have lost their places in the table.
//
// So the copy borrows each reference that would be a seventh: it moves out of the original's field,
// which changes no count. It's put back after the release, unless the original has been freed.

part proofs/copying

import ./counting {
  Pending, are_true_but_for, extras_are_in_use, is_moved, is_sound, is_sound_but_for, release,
  slot_is_stored, sticking_keeps_counts_true, store,
}
import ./counts { Count, Counts, max_small }
import ./graph {
  are_true, free_in, is_place_in_use, nothing_dangles, references, references_change,
  sticks_only_when_full, targets_of,
}
import ./layout { same_kind_same_shape }
import ./memory { Memory, nil }
import ./vacancies { Vacancies, still_cover }

// Whether each of an object's words is what the original's was `before`, data and fields alike.
pub spec fn is_copy(memory: Memory, made: Int, before: Memory, original: Int) -> Bool {
  layout = before.layout()
  offset = layout.head(made) - layout.head(original)
  every slot, word in memory.words {
    layout.owner(slot) != made or before.words.get(slot - offset) == word
  }
}

// Makes a blank object a copy of another of its kind, and puts it in a slot. Returns how many
// objects that freed, which may include either of them.
pub fn store_copy(
  edit memory: Memory,
  edit counts: Counts,
  edit vacancies: Vacancies,
  slot: Size,
  original: u32,
  made: u32,
) -> Size {
  spec layout = (old memory).layout()
  spec before = old counts.all

  proved require is_sound_but_for(memory, before, vacancies, Pending { blank: made })
  proved require original < before.size and before[original] is not :free
  proved require layout.kind_of(made) == layout.kind_of(original)
  proved require is_place_in_use(layout, before, slot) and counts.placed() <= counts.places()

  claim never panics
  claim terminates
  claim memory.layout() == layout and counts.places() == (old counts).places()
  claim is_sound(memory, counts.all, vacancies) and counts.placed() <= counts.places()
  claim sticks_only_when_full(before, memory, counts)
  claim free_in(counts.all) == free_in(before) - 1 + result
  claim memory.words[slot] == made
  claim counts.all[made] is :free or is_copy(memory, made, old memory, original)
  claim every other, word in memory.words {
    other == slot
      or word == (old memory.words)[other]
      or layout.owner(other) == made
      or counts.all.get(layout.owner(other)) == :free
  }

  claim every object, count in counts.all {
    object == made or before[object] is not :free or count is :free
  }

  proof unfold is_sound_but_for(memory, before, vacancies, Pending { blank: made })
  proof same_kind_same_shape(layout, original, made)

  // The store could free the slot's own object, and the copy with it. This extra reference pins
  // the copy until it has given back what it borrowed.
  counts.increment(made)
  memory.copy_data(original, made)
  proof blank_is_pinned(old memory, before, memory, counts.all, original, made)
  share_or_lend(edit memory, edit counts, original, made)
  proof still_cover(vacancies, old memory, before, [made], memory, counts.all, [])
  prove free_in(counts.all) == free_in(before) - 1
  prove is_copy(memory, made, old memory, original)

  freed = store(edit memory, edit counts, edit vacancies, slot, made, proof_only(made))
  spec (stored, stored_counts) = (memory, counts.all)
  proof extras_are_in_use(counts.all, targets_of(memory, counts.all), nil, made)
  prove is_copy(memory, made, old memory, original)
  prove sticks_only_when_full(before, memory, counts)

  if not counts.is_free(original) {
    give_back(
      edit memory,
      edit counts,
      slot,
      original,
      made,
      proof_only(old memory),
      proof_only(before),
    )
    proof still_cover(vacancies, stored, stored_counts, [], memory, counts.all, [])
  }

  prove free_in(counts.all) == free_in(stored_counts)
  proof pin_is_owed(counts.all, targets_of(memory, counts.all), made)
  freed + release(edit memory, edit counts, edit vacancies, made)
}

// Gives the copy the original's references. None of them takes a place in the table.
fn share_or_lend(edit memory: Memory, edit counts: Counts, original: u32, made: u32) {
  spec layout = (old memory).layout()

  proved require is_copying(memory, counts.all, original, made)
  proved require counts.placed() <= counts.places()
  proved require every slot, word in memory.words {
    if layout.is_field(slot) {
      (layout.owner(slot) != made or word == nil)
        and (layout.owner(slot) != original or word != made)
    }
  }

  claim never panics
  claim terminates
  claim memory.layout() == layout and counts.places() == (old counts).places()
  claim is_copying(memory, counts.all, original, made)
  claim are_kept_alike(old counts.all, counts.all) and counts.all[made] == (old counts.all)[made]
  claim is_shared_up_to(old memory, old counts.all, memory, original, made, layout.end(original))

  from = memory.extent(original)
  offset = memory.head(made) - from.head
  for field in from.first_field..from.end {
    invariant memory.layout() == layout and counts.places() == (old counts).places()
    invariant is_copying(memory, counts.all, original, made)
    invariant are_kept_alike(old counts.all, counts.all)
      and counts.all[made] == (old counts.all)[made]
    invariant is_shared_up_to(old memory, old counts.all, memory, original, made, field)

    proof field_is_ready(memory, counts.all, original, made, field)
    prove counts.placed() == (old counts).placed()
    target = memory.words[field]
    if target == nil { continue }
    if counts.get(target) == :small(max_small) {
      move_reference(edit memory, field, field + offset, proof_only(counts.all), proof_only(made))
    } else {
      add_reference(edit memory, edit counts, field + offset, target, proof_only(made))
    }
  }
}

// Refills each field that the original lent, unless it's the slot that was stored in. If the copy
// is about to be freed, the reference just moves back. `first` and `first_counts` are from before
// the copy began.
fn give_back(
  edit memory: Memory,
  edit counts: Counts,
  slot: Size,
  original: u32,
  made: u32,
  first: ProofOnly<Memory>,
  first_counts: ProofOnly<List<Count>>,
) {
  spec layout = (old memory).layout()

  proved require is_copying(memory, counts.all, original, made)
  proved require first.layout() == layout and counts.placed() <= counts.places()
  proved require sticks_only_when_full(first_counts, memory, counts)
  proved require is_copy(memory, made, first, original) and first_counts[made] is :free
  proved require every field in layout.first_field(original)..layout.end(original) {
    field == slot or is_kept_or_lent(first.words[field], memory.words[field], first_counts)
  }

  claim never panics
  claim terminates
  claim memory.layout() == layout and counts.places() == (old counts).places()
  claim is_copying(memory, counts.all, original, made) and counts.placed() <= counts.places()
  claim sticks_only_when_full(first_counts, memory, counts)
  claim are_free_alike(old counts.all, counts.all) and counts.all[made] == (old counts.all)[made]
  claim counts.all[made] != :small(1) or counts.all == old counts.all
  claim is_back_up_to(
    first,
    old memory,
    memory,
    slot,
    original,
    made,
    counts.all[made] == :small(1),
    layout.end(original),
  )

  // A dying copy ends in a panic, but the proof of when that can happen needs the original whole.
  is_dying = counts.get(made) == :small(1)
  from = memory.extent(original)
  offset = memory.head(made) - from.head
  for field in from.first_field..from.end {
    invariant memory.layout() == layout and counts.places() == (old counts).places()
    invariant is_copying(memory, counts.all, original, made) and counts.placed() <= counts.places()
    invariant sticks_only_when_full(first_counts, memory, counts)
    invariant are_free_alike(old counts.all, counts.all)
      and counts.all[made] == (old counts.all)[made]
    invariant not is_dying or counts.all == old counts.all
    invariant is_back_up_to(first, old memory, memory, slot, original, made, is_dying, field)

    proof field_is_ready(memory, counts.all, original, made, field)
    target = memory.words[field + offset]
    prove target == first.words[field]
    if field == slot or memory.words[field] == target { continue }
    prove memory.words[field] == nil and first_counts.get(target) is some(:small(_))
    if is_dying {
      move_reference(edit memory, field + offset, field, proof_only(counts.all), proof_only(made))
    } else {
      add_reference(edit memory, edit counts, field, target, proof_only(made))
      spec unsettled = counts.all
      counts.settle(target)
      proof sticking_keeps_counts_true(memory, unsettled, counts.all, target, made)
    }
  }
}

// Puts one more reference to an object in an empty slot.
inline fn add_reference(
  edit memory: Memory,
  edit counts: Counts,
  slot: Size,
  target: u32,
  pinned: ProofOnly<u32>,
) {
  spec layout = (old memory).layout()
  spec before = old counts.all
  spec targets = targets_of(old memory, before)

  proved require layout.fits() and are_true_but_for(before, targets, nil, pinned)
  proved require is_place_in_use(layout, before, slot) and memory.words[slot] == nil
  proved require target != nil and target < before.size and before[target] is not :free
  proved require counts.placed() <= counts.places()

  claim never panics
  claim memory.layout() == layout and counts.places() == (old counts).places()
  claim memory.words == (old memory.words).with_item_at(slot, target)
  claim is_moved(before, counts.all, target, 1)
  claim are_true_but_for(counts.all, targets_of(memory, counts.all), nil, pinned)
  claim every object: u32 {
    references(targets_of(memory, counts.all), object) >= references(targets, object)
      or object == nil
  }

  counts.increment(target)
  memory.words[slot] = target
  proof slot_is_stored(old memory, before, memory, counts.all, slot, target, pinned)
  prove targets_of(memory, counts.all) == targets.with_item_at(slot, target)
}

// Moves a reference to an empty slot, which changes no count.
inline fn move_reference(
  edit memory: Memory,
  from: Size,
  to: Size,
  counts: ProofOnly<List<Count>>,
  pinned: ProofOnly<u32>,
) {
  spec layout = (old memory).layout()
  spec targets = targets_of(old memory, counts)
  spec target = (old memory.words)[from]

  proved require is_place_in_use(layout, counts, from)
    and is_place_in_use(layout, counts, to)
    and from != to
  proved require memory.words[to] == nil and are_true_but_for(counts, targets, nil, pinned)

  claim never panics
  claim memory.layout() == layout
  claim memory.words == (old memory.words).with_item_at(from, nil).with_item_at(to, target)
  claim are_true_but_for(counts, targets_of(memory, counts), nil, pinned)
  claim every object: u32 {
    references(targets_of(memory, counts), object) == references(targets, object)
  }

  memory.words[to] = replace(edit memory.words[from], nil)
  prove targets_of(memory, counts) == targets.with_item_at(from, nil).with_item_at(to, target)
  proof references_change(targets, from, nil)
  proof references_change(targets.with_item_at(from, nil), to, target)
}
