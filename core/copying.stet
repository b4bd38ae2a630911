// Copying an object into a slot.
//
// A count may only stick for what the whole call leaves, and the table has just one spare place. So
// the copy's references can't all be counted before the slot's old one is released, since many
// counts might be seven for just that long. They can't wait until afterward either, since by then
// their objects might be freed, or have lost their places in the table.
//
// So the copy borrows each reference that would be a seventh: it moves out of the original's field,
// which changes no count. It's put back after the release, unless the original has been freed.

import ./counting { release, store }
import ./counts { Counts, max_small }
import ./memory { Memory, nil }
import ./vacancies { Vacancies }

// Makes a blank object a copy of another of its kind, and puts it in a slot. Returns how many
// objects that freed, which may include either of them.
pub fn store_copy(
  edit memory: Memory,
  edit counts: Counts,
  edit vacancies: Vacancies,
  slot: Size,
  original: u32,
  made: u32,
) -> Size {
  // The store could free the slot's own object, and the copy with it. This extra reference keeps
  // the copy until it has given back what it borrowed.
  counts.increment(made)
  memory.copy_data(original, made)
  share_or_lend(edit memory, edit counts, original, made)
  freed = store(edit memory, edit counts, edit vacancies, slot, made)
  if not counts.is_free(original) { give_back(edit memory, edit counts, slot, original, made) }
  freed + release(edit memory, edit counts, edit vacancies, made)
}

// Gives the copy the original's references. None of them takes a place in the table.
fn share_or_lend(edit memory: Memory, edit counts: Counts, original: u32, made: u32) {
  from = memory.extent(original)
  offset = memory.head(made) - from.head
  for field in from.first_field..from.end {
    target = memory.words[field]
    if target == nil { continue }
    if counts.get(target) == :small(max_small) {
      memory.words[field] = nil
    } else {
      counts.increment(target)
    }

    memory.words[field + offset] = target
  }
}

// Refills each field that the original lent, unless it's the slot that was stored in. If the copy
// is about to be freed, the reference just moves back.
fn give_back(edit memory: Memory, edit counts: Counts, slot: Size, original: u32, made: u32) {
  is_dying = counts.get(made) == :small(1)
  from = memory.extent(original)
  offset = memory.head(made) - from.head
  for field in from.first_field..from.end {
    target = memory.words[field + offset]
    if field == slot or memory.words[field] == target { continue }
    memory.words[field] = target
    if is_dying {
      memory.words[field + offset] = nil
    } else {
      counts.increment(target)
      counts.settle(target)
    }
  }
}
