// The words that the claims in threebit.stet use. None of this is built into a program.

part of threebit

spec fn Heap.kinds(self) -> Int { @memory.shapes.size }

// How many objects of a kind are free, as `free_of` claims.
spec fn Heap.room(self, kind: Int) -> Int { @vacancies.room(kind) }

spec fn Heap.reserve(self, kind: Int) -> Int { @schedule.reserve(kind) }

spec fn Heap.most_free(self, kind: Int) -> Int { max(@schedule.peak(kind), @room(kind)) }

spec fn Heap.is_low(self, kind: Int) -> Bool { @room(kind) < @reserve(kind) }

spec fn Heap.is_in_use(self, index: Int) -> Bool {
  @counts.all.get(index) is some(count) and count is not :free
}

// Whether a place is one of the variables, or one of the fields of an object that's in use.
spec fn Heap.has_place(self, place: Place) -> Bool {
  match place {
    :variable(_) => @memory.layout().is_variable(@slot(place))
    :field(object, _) =>
      @is_in_use(object.index) and @slot(place) < @memory.layout().end(object.index)
  }
}

spec fn Heap.can_set(self, place: Place, target: Object?) -> Bool {
  @has_place(place) and if target is some(object) { @is_in_use(object.index) } else { true }
}

// Whether a place is a variable, or a field of an object that one leads to.
spec fn Heap.reaches(self, place: Place) -> Bool {
  @has_place(place)
    and if place is :field(object, _) { is_reachable(@memory, object.index) } else { true }
}

// What each variable refers to, and each field of an object that's in use.
spec fn Heap.targets(self) -> [u32] { targets_of(@memory, @counts.all) }

spec fn Heap.slot(self, place: Place) -> Int {
  match place {
    :variable(number) => @memory.layout().first_variable() + number
    :field(object, number) => @memory.layout().first_field(object.index) + number
  }
}

// Whether a place holds a reference to this object, or none.
spec fn Heap.holds(self, place: Place, target: Object?) -> Bool {
  @memory.words.get(@slot(place)) == (target?.index else nil)
}

// The variables, and the data and fields of each object that's still in use, are as they were. That
// leaves out the place that was written, and any object that was just made.
spec fn Heap.keeps_words_of(self, before: Heap, written: Place?, made: Object?) -> Bool {
  layout = @memory.layout()
  every slot, word in @memory.words {
    owner = layout.owner(slot)
    is_changed = (written is some(place) and slot == @slot(place))
      or (made is some(object) and owner == object.index)
    if (layout.is_variable(slot) or @is_in_use(owner)) and not is_changed {
      before.memory.words.get(slot) == word
    }
  }
}

// Whether an object's data is zeroed and its fields are empty.
spec fn Heap.is_blank(self, object: Object) -> Bool {
  layout = @memory.layout()
  every slot, word in @memory.words {
    layout.owner(slot) != object.index or word == if layout.is_field(slot) { nil } else { 0 }
  }
}

// A kind is below its reserve, and after the first trace, down to half of the most it has had.
spec fn Heap.is_trace_due(self, kind: Int) -> Bool {
  @is_low(kind) and (@traces == 0 or 2 * @room(kind) <= @most_free(kind))
}

// What `last_trace` returns, once there has been a trace.
spec fn Heap.report(self) -> Report { @latest.read() }

spec fn Heap.free_after_trace(self, kind: Int) -> Int {
  if @report().kinds.get(kind) is some(share) { share.free_before + share.freed } else { 0 }
}

// What a trace leaves behind.
spec fn Heap.is_freshly_traced(self) -> Bool {
  (every index in 0..@memory.objects { @is_in_use(index) == is_reachable(@memory, index) })
    and are_most_referenced(@report().placed, @counts.all, @targets(), @counts.places())
}

// Whether the latest report is of a trace that turned `before` into this heap.
spec fn Heap.reports_trace_of(self, before: Heap) -> Bool {
  report = @report()
  report.free_before == before.free
    and report.freed == @free - before.free
    and report.stuck_before == stuck_in(before.counts.all)
    and report.stuck == stuck_in(@counts.all)
    and every kind, share in report.kinds {
      share.free_before == before.room(kind) and share.freed == @room(kind) - before.room(kind)
    }
}

// Whether this heap is what a trace makes of `before`.
spec fn Heap.is_trace_of(self, before: Heap) -> Bool {
  @memory == before.memory
    and @counts.places() == before.counts.places()
    and @is_freshly_traced()
    and @reports_trace_of(before)
}

// What `allocate` and `copy` both promise of a call for an object of a kind. `made` is the new
// object, or none if the call failed as full.
spec fn Heap.is_allocation_in(self, before: Heap, place: Place, kind: Int, made: Object?) -> Bool {
  @traces_first_if_due(before, kind, made)
    and (every other in 0..@kinds() { other == kind or @room(other) >= before.room(other) })
    and if made is some(object) {
      @has_made(before, place, kind, object)
    } else {
      @is_full(before, kind)
    }
}

// An allocation traces just when that's due for its kind. It does so first, and leaves what the
// trace found alone.
spec fn Heap.traces_first_if_due(self, before: Heap, kind: Int, made: Object?) -> Bool {
  if before.is_trace_due(kind) {
    @traces == before.traces + 1
      and @report().started_by == kind
      and @schedule.is_unchanged == (made is none)
      and any traced: Heap { traced.is_trace_of(before) and @only_adds(traced, made) }
  } else {
    @traces == before.traces
      and @schedule.is_unchanged == (made is none and before.schedule.is_unchanged)
      and @only_adds(before, made)
  }
}

// Only `made` has come into use, and it was free. The report is as it was, and no count has stuck
// without need.
spec fn Heap.only_adds(self, before: Heap, made: Object?) -> Bool {
  @report() == before.report()
    and sticks_only_when_full(before.counts.all, @memory, @counts)
    and every index, count in before.counts.all {
      if made?.index == index {
        count is :free
      } else {
        count is not :free or not @is_in_use(index)
      }
    }
}

// A new object of a kind is in use, and in its place. It isn't one that the variables could reach,
// and it has disturbed no other.
spec fn Heap.has_made(self, before: Heap, place: Place, kind: Int, made: Object) -> Bool {
  @memory.layout().kind_of(made.index) == kind
    and @is_in_use(made.index)
    and @holds(place, made)
    and not is_reachable(before.memory, made.index)
    and @keeps_words_of(before, place, made)
}

// No object of a kind was free or is now, and no word has changed. Unless the kind never starts a
// trace, every object that's in use is reachable.
spec fn Heap.is_full(self, before: Heap, kind: Int) -> Bool {
  @room(kind) == 0
    and before.room(kind) == 0
    and @memory == before.memory
    and (@reserve(kind) == 0 or @is_freshly_traced())
}

// Whether a heap has just what was asked for, with every object free and every variable empty.
spec fn Heap.is_new(self, kinds: [Kind], variables: Int, table_places: Int) -> Bool {
  @memory.layout().is_of(kinds, variables)
    and @counts.places() == min(table_places, @memory.objects)
    and (every number, kind in kinds {
      @reserve(number) == kind.reserve and @room(number) == kind.objects
    })
    and @free == @memory.objects
    and @memory.words.all(word => word == nil)
    and @traces == 0
}
