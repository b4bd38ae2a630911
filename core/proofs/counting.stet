// Why the counts stay true while a reference is changed, and while the dead are freed.

part of counting

// No object has come into use, spilled, stuck or unstuck. Only the data of free objects has
// changed.
pub spec fn only_frees(
  before: Memory,
  counts_before: [Count],
  memory: Memory,
  counts: [Count],
) -> Bool {
  layout = before.layout()
  memory.layout() == layout
    and counts.size == counts_before.size
    and (every object, count in counts {
      (count is :stuck) == (counts_before[object] is :stuck)
        and (count is :free or counts_before[object] is not :free)
        and (count is not :spilled(_) or counts_before[object] is :spilled(_))
    })
    and every slot, word in memory.words {
      word == before.words[slot]
        or (not layout.is_place(slot) and counts.get(layout.owner(slot)) == :free)
    }
}

proof fn frees_add_up(
  a: Memory,
  counts_a: [Count],
  b: Memory,
  counts_b: [Count],
  c: Memory,
  counts_c: [Count],
) {
  require only_frees(a, counts_a, b, counts_b), only_frees(b, counts_b, c, counts_c)
  claim only_frees(a, counts_a, c, counts_c)
}

// `after` is `before` with one object's count moved by `change`, unless it's stuck.
pub spec fn is_moved(before: [Count], after: [Count], object: u32, change: Int) -> Bool {
  if object == nil { return after == before }
  object < before.size
    and after.size == before.size
    and after == before.with_item_at(object, after[object])
    and if before[object] is :stuck {
      after[object] is :stuck
    } else {
      after[object].is_exactly(before[object].number() + change)
    }
}

// The counts are true, but for one more reference than `targets` has to each of `owed` and
// `pinned`.
pub spec fn are_true_but_for(counts: [Count], targets: [u32], owed: u32, pinned: u32) -> Bool {
  opaque
  counts.size <= nil
    and (owed == nil or owed < counts.size)
    and (pinned == nil or pinned < counts.size)
    and (every target in targets { target == nil or target < counts.size })
    and every object, count in counts {
      count is :stuck
        or count.is_exactly(
          references(targets, object) + Int(object == owed) + Int(object == pinned)
        )
    }
}

proof fn nothing_extra(counts: [Count], targets: [u32]) {
  about are_true_but_for(counts, targets, nil, nil)
  claim are_true_but_for(counts, targets, nil, nil) == are_true(counts, targets)
}

proof fn counts_are_bounded(counts: [Count], targets: [u32], pinned: u32) {
  require are_true_but_for(counts, targets, nil, pinned)
  claim every count in counts { count is :stuck or count.number() <= targets.size + 1 }
}

pub proof fn slot_is_stored(
  before: Memory,
  counts_before: [Count],
  memory: Memory,
  counts: [Count],
  slot: Int,
  target: u32,
  pinned: u32,
) {
  layout = before.layout()
  targets = targets_of(before, counts_before)

  require layout.fits(),
    are_true_but_for(counts_before, targets, nil, pinned),
    is_place_in_use(layout, counts_before, slot)
  require memory.layout() == layout, memory.words == before.words.with_item_at(slot, target)
  require is_moved(counts_before, counts, target, 1)
  require counts_before.get(target) != :free or every other, word in before.words {
    word == nil or not (layout.is_field(other) and layout.owner(other) == target)
  }

  claim are_true_but_for(counts, targets_of(memory, counts), before.words[slot], pinned)

  prove targets_of(memory, counts) == targets.with_item_at(slot, target)
}

pub proof fn extras_are_in_use(counts: [Count], targets: [u32], owed: u32, pinned: u32) {
  require are_true_but_for(counts, targets, owed, pinned)
  claim owed == nil or (owed < counts.size and counts[owed] is not :free)
  claim pinned == nil or (pinned < counts.size and counts[pinned] is not :free)
}

// A count that's in the table can be left stuck instead.
pub proof fn sticking_keeps_counts_true(
  memory: Memory,
  before: [Count],
  counts: [Count],
  object: u32,
  pinned: u32,
) {
  require are_true_but_for(before, targets_of(memory, before), nil, pinned)
  require pinned == nil or object != pinned
  require counts == before
    or (before.get(object) is some(:spilled(_)) and counts == before.with_item_at(object, :stuck))

  claim targets_of(memory, counts) == targets_of(memory, before)
  claim are_true_but_for(counts, targets_of(memory, counts), nil, pinned)
  claim counts == before or references(targets_of(memory, counts), object) >= 7
}

proof fn debt_is_paid(before: [Count], counts: [Count], targets: [u32], owed: u32, pinned: u32) {
  require are_true_but_for(before, targets, owed, pinned), is_moved(before, counts, owed, -1)
  claim are_true_but_for(counts, targets, nil, pinned)
}

// The counts are true of `targets`, which still has the fields of the dead objects that are
// waiting, and those of `dead` from `next` on.
spec fn is_draining(
  memory: Memory,
  counts: [Count],
  targets: [u32],
  pinned: u32,
  waiting: [u32],
  dead: u32,
  next: Int,
) -> Bool {
  opaque

  claim if result {
    memory.layout().fits()
      and dead < memory.objects
      and counts.size == memory.objects
      and targets.size == memory.words.size
  }

  layout = memory.layout()
  layout.fits()
    and counts.size == memory.objects
    and targets.size == memory.words.size
    and are_true_but_for(counts, targets, nil, pinned)
    and counts.get(dead) == :free
    and not waiting.has(dead)
    and (every object in waiting { counts.get(object) == :free })
    and every slot, target in targets {
      owner = layout.owner(slot)
      is_left = (owner == dead and slot >= next) or any object in waiting { object == owner }
      target
        == if is_place_in_use(layout, counts, slot) or (layout.is_field(slot) and is_left) {
          memory.words[slot]
        } else {
          nil
        }
    }
}

proof fn field_is_counted(
  memory: Memory,
  counts: [Count],
  targets: [u32],
  pinned: u32,
  waiting: [u32],
  dead: u32,
  slot: Int,
) {
  layout = memory.layout()

  require is_draining(memory, counts, targets, pinned, waiting, dead, slot),
    layout.first_field(dead) <= slot < layout.end(dead)

  claim layout.is_field(slot) and layout.owner(slot) == dead
  claim memory.words.get(slot) is some(target)
    and targets[slot] == target
    and (target == nil
      or (target < counts.size and counts[target] is not :free and not waiting.has(target)))
}

proof fn field_is_released(
  before: Memory,
  counts_before: [Count],
  waiting_before: [u32],
  memory: Memory,
  counts: [Count],
  waiting: [u32],
  targets: [u32],
  pinned: u32,
  dead: u32,
  slot: Int,
  vacancies: Vacancies,
) {
  layout = before.layout()

  require is_draining(before, counts_before, targets, pinned, waiting_before, dead, slot)
  require vacancies.cover(before, counts_before, waiting_before + [dead])
  require layout.first_field(dead) <= slot < layout.end(dead), slot < before.words.size

  target = before.words[slot]

  require is_moved(counts_before, counts, target, -1)
  require if counts.get(target) == :free {
    waiting == waiting_before + [target] and differ_in_head(before, memory, target)
  } else {
    waiting == waiting_before and memory == before
  }

  claim is_draining(
    memory,
    counts,
    targets.with_item_at(slot, nil),
    pinned,
    waiting,
    dead,
    slot + 1,
  )
  claim vacancies.cover(memory, counts, waiting + [dead])
  claim only_frees(before, counts_before, memory, counts)

  field_is_counted(before, counts_before, targets, pinned, waiting_before, dead, slot)
  unfold is_draining(before, counts_before, targets, pinned, waiting_before, dead, slot)
  prove are_true_but_for(counts, targets.with_item_at(slot, nil), nil, pinned)

  still_cover(
    vacancies,
    before,
    counts_before,
    waiting_before + [dead],
    memory,
    counts,
    waiting + [dead],
  )
}

proof fn object_is_drained(
  before: Memory,
  memory: Memory,
  counts: [Count],
  targets: [u32],
  pinned: u32,
  waiting: Stack,
  dead: u32,
) {
  layout = before.layout()
  items = waiting.items

  require is_draining(before, counts, targets, pinned, items, dead, layout.end(dead))
  require waiting.is_in(before), differ_in_head(before, memory, dead)

  claim waiting.is_in(memory) and only_frees(before, counts, memory, counts)
  claim if items.last() is some(next) {
    is_draining(
      memory,
      counts,
      targets,
      pinned,
      items[..items.size - 1],
      next,
      layout.first_field(next),
    )
  } else {
    are_true_but_for(counts, targets_of(memory, counts), nil, pinned)
  }
}

// If a slot refers to a free object, then the slot's own object has been freed too.
pub proof fn lost_with_its_place(
  before: [Count],
  memory: Memory,
  counts: [Count],
  vacancies: Vacancies,
  slot: Int,
) {
  require is_sound(memory, counts, vacancies), is_place_in_use(memory.layout(), before, slot)
  require before.size == counts.size, counts.get(memory.words[slot]) == :free
  require every object, count in counts { count is :free or before[object] is not :free }

  claim free_in(counts) > free_in(before)

  nothing_dangles(counts, targets_of(memory, counts))
}

// If objects have only been taken from one kind, or from none, every other kind has at least the
// room that it had.
pub proof fn rooms_only_grow(
  before: Memory,
  counts_before: [Count],
  vacancies_before: Vacancies,
  memory: Memory,
  counts: [Count],
  vacancies: Vacancies,
  taken_from: Size?,
) {
  require is_sound(before, counts_before, vacancies_before), is_sound(memory, counts, vacancies)
  require memory.layout() == before.layout()
  require every object, count in counts {
    count is :free
      or counts_before[object] is not :free
      or taken_from == memory.layout().kind_of(object)
  }

  claim every kind in 0..memory.shapes.size {
    kind == taken_from or vacancies.room(kind) >= vacancies_before.room(kind)
  } by {
    rooms_are_true(vacancies_before, before, counts_before)
    rooms_are_true(vacancies, memory, counts)
  }
}

// What a program writes to an object's data can't harm the heap.
pub proof fn data_is_ignored(before: Memory, after: Memory, counts: [Count], vacancies: Vacancies) {
  about is_sound(before, counts, vacancies), is_sound(after, counts, vacancies)
  layout = before.layout()

  require is_sound(before, counts, vacancies), after.layout() == layout
  require every slot, word in after.words {
    word == before.words[slot]
      or (not layout.is_place(slot) and counts.get(layout.owner(slot)) != :free)
  }

  claim is_sound(after, counts, vacancies)

  still_cover(vacancies, before, counts, [], after, counts, [])
}
