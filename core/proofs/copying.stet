// Why the counts stay true while an object is copied, and why the original gets its fields back.

part of copying

// Two objects of one kind are in use, and the counts are true but for the copy's extra reference.
spec fn is_copying(memory: Memory, counts: [Count], original: u32, made: u32) -> Bool {
  layout = memory.layout()
  layout.fits()
    and counts.size == memory.objects
    and original < counts.size
    and made < counts.size
    and original != made
    and layout.are_alike(original, made)
    and counts[original] is not :free
    and counts[made] is not :free
    and are_true_but_for(counts, targets_of(memory, counts), nil, made)
}

spec fn are_free_alike(before: [Count], counts: [Count]) -> Bool {
  counts.size == before.size
    and every object, count in counts { (count is :free) == (before[object] is :free) }
}

// No count has been freed, spilled or stuck, or the reverse.
spec fn are_kept_alike(before: [Count], counts: [Count]) -> Bool {
  are_free_alike(before, counts) and every object, count in counts {
    (count is :stuck) == (before[object] is :stuck)
      and (count is :spilled(_)) == (before[object] is :spilled(_))
  }
}

// A field is as it was, or has lent a reference to an object whose count was small.
spec fn is_kept_or_lent(before: u32, word: u32, counts_before: [Count]) -> Bool {
  word == before or (word == nil and counts_before.get(before) is some(:small(_)))
}

// The copy has the original's fields before `next`, and nothing else has changed.
spec fn is_shared_up_to(
  before: Memory,
  counts_before: [Count],
  memory: Memory,
  original: u32,
  made: u32,
  next: Int,
) -> Bool {
  layout = before.layout()
  offset = layout.head(made) - layout.head(original)
  memory.words.size == before.words.size and every slot, word in memory.words {
    if layout.first_field(original) <= slot < next {
      is_kept_or_lent(before.words[slot], word, counts_before)
    } else if layout.first_field(original) <= slot - offset < next {
      before.words.get(slot - offset) == word
    } else {
      word == before.words[slot]
    }
  }
}

// The original's fields before `next` are as they were at `first`, apart from the one that was
// `stored` in. Nothing else has changed since `before`, but for a dying copy's fields.
spec fn is_back_up_to(
  first: Memory,
  before: Memory,
  memory: Memory,
  stored: Int,
  original: u32,
  made: u32,
  is_dying: Bool,
  next: Int,
) -> Bool {
  layout = before.layout()
  offset = layout.head(made) - layout.head(original)
  memory.words.size == before.words.size and every slot, word in memory.words {
    if layout.first_field(original) <= slot < next and slot != stored {
      first.words.get(slot) == word
    } else {
      word == before.words[slot]
        or (is_dying and layout.first_field(original) <= slot - offset < next)
    }
  }
}

proof fn blank_is_pinned(
  before: Memory,
  counts_before: [Count],
  memory: Memory,
  counts: [Count],
  original: u32,
  made: u32,
) {
  layout = before.layout()
  targets = targets_of(before, counts_before)

  require are_true(counts_before, targets), memory.layout() == layout
  require counts_before.get(made) == :free, counts == counts_before.with_item_at(made, :small(1))
  require original < counts.size, counts_before[original] is not :free
  require every slot, word in memory.words {
    not layout.is_place(slot) or word == before.words[slot]
  }

  require every slot, word in before.words {
    word == nil or not (layout.is_field(slot) and layout.owner(slot) == made)
  }

  claim are_true_but_for(counts, targets_of(memory, counts), nil, made)
  claim every slot, word in memory.words {
    word != made or not (layout.is_field(slot) and layout.owner(slot) == original)
  }

  nothing_dangles(counts_before, targets)
  prove targets_of(memory, counts) == targets
}

// A field of the original and its twin in the copy are both counted, and neither dangles.
proof fn field_is_ready(memory: Memory, counts: [Count], original: u32, made: u32, field: Int) {
  layout = memory.layout()
  twin = field + layout.head(made) - layout.head(original)

  require is_copying(memory, counts, original, made)
  require layout.first_field(original) <= field < layout.end(original)

  claim layout.is_field(field) and layout.owner(field) == original
  claim layout.is_field(twin) and layout.owner(twin) == made
  claim is_nil_or_in_use(memory.words[field], counts)
  claim is_nil_or_in_use(memory.words[twin], counts)

  prove targets_of(memory, counts)[field] == memory.words[field]
  prove targets_of(memory, counts)[twin] == memory.words[twin]
}

spec fn is_nil_or_in_use(target: u32, counts: [Count]) -> Bool {
  target == nil or (target < counts.size and counts[target] is not :free)
}

proof fn pin_is_owed(counts: [Count], targets: [u32], pinned: u32) {
  require are_true_but_for(counts, targets, nil, pinned)
  claim are_true_but_for(counts, targets, pinned, nil)
}
