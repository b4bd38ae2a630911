// When a trace starts. The heap tells its schedule what happens, and asks it whether to trace.

import ./shapes { Kind }
import ./vacancies { Vacancies }

pub type Schedule {
  triggers: List<Trigger>,  // One for each kind.
  pub readonly has_traced: Bool = false,
  // Whether there has been a trace, and no place has been set or object made since.
  pub readonly is_unchanged: Bool = false,
}

data Trigger {
  reserve: Size,
  // The most that was free at the latest trace, or at an allocation of this kind since. Free space
  // only falls at those allocations, so it has never been above both this and what it is now.
  peak: Size = 0,
}

pub const trigger_bytes = 2 * 8

pub spec fn Schedule.reserve(self, kind: Int) -> Int { @triggers.get(kind)?.reserve else 0 }

pub spec fn Schedule.peak(self, kind: Int) -> Int { @triggers.get(kind)?.peak else 0 }

pub fn Schedule.new(kinds: [Kind]) -> Schedule {
  Schedule { triggers: kinds.map(kind => Trigger { reserve: kind.reserve }) }
}

pub fn Schedule.kinds(self) -> Size { @triggers.size }

// Whether an allocation has to trace first, when this many of its kind are free. After a trace, it
// waits until half of the kind's free space is used. Otherwise a program that lives near a reserve
// would trace at almost every allocation, and gain next to nothing each time.
pub inline fn Schedule.is_due(self, kind: Size, free: Size) -> Bool {
  proved require kind < @kinds()

  trigger = @triggers[kind]
  free < trigger.reserve and (not @has_traced or free <= trigger.peak / 2)
}

// The kind that starts a trace when the program asks for one, if any does. That doesn't wait for
// half of the free space, but only for a change.
pub fn Schedule.due_on_request(self, vacancies: Vacancies) -> Size? {
  proved require vacancies.kinds() == @kinds()

  if @is_unchanged { return none }
  for kind, trigger in @triggers {
    if vacancies.free(kind) < trigger.reserve { return kind }
  }

  none
}

// An allocation is about to take one of a kind's free objects.
pub inline fn Schedule.note_allocation(edit self, kind: Size, free: Size) {
  proved require kind < @kinds()

  edit trigger = @triggers[kind]
  trigger.peak = max(trigger.peak, free)
  @note_change()
}

pub fn Schedule.note_change(edit self) { @is_unchanged = false }

pub fn Schedule.note_trace(edit self, vacancies: Vacancies) {
  proved require vacancies.kinds() == @kinds()

  for kind, edit trigger in @triggers { trigger.peak = vacancies.free(kind) }
  @has_traced = true
  @is_unchanged = true
}
