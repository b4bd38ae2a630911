// A fixed-size heap whose reference counts take three bits an object.
//
// A count above six spills into a small table, and sticks if the table is full. When free space
// runs low, a trace recounts everything, and frees what cycles and stuck counts have stranded. The
// heap takes all of its memory when it's made, and may divide it among several kinds of object.
//
// This file has the calls and their claims. heap/terms.stet defines the words that the claims use.

pub module

part heap/arguments, heap/laws, heap/terms

import ./core/copying { is_copy, store_copy }
import ./core/counting {
  is_sound, lost_with_its_place, rooms_only_grow, sticking_keeps_counts_true, store, take_blank,
}
import ./core/counts { Counts }
import ./core/graph {
  free_in, is_place_in_use, is_reachable, nothing_dangles, nothing_is_counted, reachable_is_in_use,
  reachable_place_keeps_new, references, sticks_only_when_full, stuck_in, targets_of,
}
import ./core/handles { object_at }
import ./core/memory { Memory, max_words, nil }
import ./core/ranking
import ./core/recount { are_most_referenced, recount }
import ./core/reporting { LatestReport, kind_report_bytes }
import ./core/schedule { Schedule, trigger_bytes }
import ./core/shapes { are_too_large, shape_bytes }
import ./core/vacancies { Vacancies, pool_bytes, rooms_are_true, still_cover }

pub type Count = counts.Count
pub type DataWords = shapes.DataWords
pub type Kind = shapes.Kind
pub type KindReport = reporting.KindReport
pub type Report = reporting.Report
pub type Tally = ranking.Tally

pub const max_kinds = 64

const default_table_places = 16

// A heap with one kind of object.
pub data Config {
  objects: Size,    // How many objects the heap can hold.
  variables: Size,  // How many variables the program has. They're the roots.
  // A trace can start only when fewer objects than this are free. With 0, none does.
  reserve: Size,
  fields: Size = 2,                           // The references in each object.
  data_words: DataWords = 1,                  // The 32-bit words of data in each object.
  table_places: Size = default_table_places,  // How many counts can be above six without sticking.
}

// Names an object, without counting as a reference to it. It's good for as long as a variable can
// reach the object, and only in the heap that it came from. Using a freed object panics, until its
// index is given to a new object.
pub type Object = handles.Object

// Somewhere that can hold a reference. Variables and fields are numbered from 0.
pub type Place = variable(Size) | field(Object, Size)

// The bytes that a heap took when it was made.
pub data Footprint {
  objects: Size,                 // The objects' data and fields, and the variables.
  counts: Size,                  // Three bits an object.
  table: Size,                   // The overflow table, and the report of who's in it.
  kinds: Size = bytes_per_kind,  // A fixed amount for each kind.
}

const bytes_per_kind = shape_bytes + pool_bytes + trigger_bytes + kind_report_bytes

// The objects and variables would take more than 2^31 words, which is 8 GiB.
pub data TooLarge {}

TooLarge is Shown {
  fn text(self) -> Text {
    "a heap's objects and variables can take at most {max_words} words"
  }
}

// There were no kinds, or more than `max_kinds`.
pub data WrongNumberOfKinds {}

WrongNumberOfKinds is Shown {
  fn text(self) -> Text { "a heap has 1 to {max_kinds} kinds of object" }
}

// No object of this kind is free, though others may be.
pub data Full { kind: Size }

Full is Shown {
  fn text(self) -> Text { "the heap has no free object of kind {@kind}" }
}

pub type Heap {
  memory: Memory,
  counts: Counts,
  // How many objects are free, of all kinds.
  pub readonly free: Size,
  vacancies: Vacancies,
  // How many traces have run.
  pub readonly traces: Size = 0,
  schedule: Schedule,
  latest: LatestReport,
}
  claim is_sound(@memory, @counts.all, @vacancies) and @latest.ranking.places() == @counts.places()
  claim @counts.placed() <= @counts.places()
  // `free` is the true number of free objects.
  claim @free == free_in(@counts.all)
  claim @schedule.has_traced == (@traces > 0)
  claim @schedule.kinds() == @memory.shapes.size and @report().kinds.size == @memory.shapes.size
  // Until the heap changes, nothing is stranded, and the table holds the most referenced objects.
  claim if @schedule.is_unchanged { @traces > 0 and @is_freshly_traced() }
  // `most_free` is the most of a kind that has been free since the latest trace.
  claim every pub method except [data] {
    every kind in 0..@kinds() {
      earlier = if @traces == old @traces {
        (old self).most_free(kind)
      } else {
        @free_after_trace(kind)
      }

      @most_free(kind) == max(earlier, @room(kind))
    }
  }
  claim every pub method except [data] {
    every kind in 0..@kinds() { @reserve(kind) == (old self).reserve(kind) }
  }
  // A trace only starts for a kind that's below its reserve.
  claim every pub method except [data] {
    @traces == old @traces or (old self).is_low(@report().started_by)
  }
  // Only a trace changes a stuck count, or the report. Between traces, a small count is only left
  // stuck if it has outgrown its bits and the table is full, and one that's in the table never is.
  claim every pub method except [data] {
    if @traces == old @traces {
      @report() == (old self).report() and sticks_only_when_full(old @counts.all, @memory, @counts)
    }
  }
  // The heap's kinds and the size of its table never change.
  claim every pub method except [data] {
    @memory.layout() == (old @memory).layout() and @counts.places() == (old @counts).places()
  }

// Makes a heap of one kind, whose objects are all free, and whose variables are all empty.
pub fn Heap.new(config: Config) -> Heap fails TooLarge {
  spec only = Kind {
    objects: config.objects,
    reserve: config.reserve,
    fields: config.fields,
    data_words: config.data_words,
  }

  claim never panics
  claim if succeeds { result.is_new([only], config.variables, config.table_places) }

  spec object_words = config.data_words + config.fields

  claim fails == (max(object_words, config.objects * object_words + config.variables) > 1 << 31)

  Config { objects, variables, reserve, fields, data_words, table_places } = config
  empty_heap([Kind { objects, reserve, fields, data_words }], variables, table_places)
}

// The same, with several kinds, which are numbered from 0. They share the variables and the table.
pub fn Heap.with_kinds(
  kinds: [Kind],
  variables: Size,
  table_places: Size = default_table_places,
) -> Heap fails TooLarge | WrongNumberOfKinds {
  claim never panics
  claim if not (1 <= kinds.size <= 64) {
    fails WrongNumberOfKinds
  } else if are_too_large(kinds, variables) {
    fails TooLarge
  } else {
    succeeds and result.is_new(kinds, variables, table_places)
  }

  if kinds.is_empty() or kinds.size > max_kinds { fail WrongNumberOfKinds {} }
  empty_heap(kinds, variables, table_places)
}

fn empty_heap(kinds: [Kind], variables: Size, table_places: Size) -> Heap fails TooLarge {
  proved require 1 <= kinds.size <= max_kinds

  claim fails == are_too_large(kinds, variables)
  claim if succeeds { result.is_new(kinds, variables, table_places) }

  memory = Memory.new(kinds, variables) else fail TooLarge {}
  objects = memory.objects
  places = min(table_places, objects)  // Any more could never be used.
  counts = Counts.new(objects, places)
  vacancies = Vacancies.new(memory, counts.all)
  proof nothing_is_counted(memory, counts.all)
  Heap {
    memory,
    counts,
    free: objects,
    vacancies,
    schedule: Schedule.new(kinds),
    latest: LatestReport.new(kinds.size, places),
  }
}

// Makes an object of a kind, with empty fields and zeroed data, and puts its first reference in a
// place. What the place held is released afterward, so it's still there if this fails.
//
// It may trace first, which frees any object that no variable can reach. It panics if the place is
// a field of such an object, and the trace or the release frees that object.
pub fn Heap.allocate(edit self, place: Place, kind: Size = 0) -> ignorable Object fails Full {
  claim never allocates
  claim never panics except [refuse, one_more_trace]
  claim terminates
  claim @is_allocation_in(old self, place, kind, if succeeds { result } else { none })
  claim if fails Full { kind: named } { named == kind }
  claim if (old self).is_trace_due(kind) { Heap.run_trace called }

  // It refuses a kind or a place that doesn't exist, and never a place that the variables can
  // reach.
  claim kind < @kinds() and (old self).has_place(place)
  claim before refuse(_) { kind >= (old self).kinds() or not (old self).reaches(place) }

  // The object is blank, so it makes no count stick.
  claim if succeeds { @is_blank(result) }
  claim stuck_in(@counts.all)
    == if @traces == old @traces { stuck_in(old @counts.all) } else { @report().stuck }

  @check_kind(kind)
  @make(place, kind, original: none)
}

// Makes an object with the same kind, data and references as another, and puts its first reference
// in a place. The objects that it refers to aren't copied. The place may be one of the original's
// own fields, or hold its last reference.
//
// It traces, fails, panics and releases what the place held just as `allocate` does. It also panics
// if its trace frees the original.
pub fn Heap.copy(edit self, original: Object, place: Place) -> ignorable Object fails Full {
  spec own_kind = (old @memory).layout().kind_of(original.index)
  spec is_due = (old self).is_trace_due(own_kind)

  claim never allocates
  claim never panics except [refuse, one_more_trace]
  claim terminates
  claim @is_allocation_in(old self, place, own_kind, if succeeds { result } else { none })
  claim if fails Full { kind: named } { named == own_kind }
  claim if is_due { Heap.run_trace called }

  // It refuses an original or a place that isn't there. Otherwise it only refuses one that the
  // variables can't reach, and then only if a trace is due or the copy would be freed.
  claim (old self).can_set(place, original)
  claim before refuse(mistake) {
    not (old self).can_set(place, original)
      or (is_due and not ((old self).reaches(place) and is_reachable(old @memory, original.index)))
      or (mistake is :new_object_freed and not (old self).reaches(place))
  }

  // The copy isn't the original, and has the data and the references that the original had.
  claim if succeeds {
    result != original and is_copy(@memory, result.index, old @memory, original.index)
  }

  @make(place, @memory.kind_of(@index_of(original)), original)
}

// Makes an object of a kind that exists. It's a copy if there's an original, and otherwise blank.
inline fn Heap.make(edit self, place: Place, kind: Size, original: Object?) -> Object fails Full {
  proved require kind < @kinds()
  proved require if original is some(object) {
    @is_in_use(object.index) and @memory.layout().kind_of(object.index) == kind
  }

  if @schedule.is_due(kind, @vacancies.free(kind)) { @run_trace(kind) }

  // This heap is the `traced` of `traces_first_if_due`.
  spec traced = self
  prove not (old self).is_trace_due(kind) or @is_trace_of(old self)

  // These follow the trace, to catch an object that it has freed.
  source = if original is some(object) { some(@index_of(object)) } else { none }
  slot = @slot_of(place)

  // A trace changes no word and brings nothing into use, so both were there when the call began.
  prove @memory == old @memory and (old self).can_set(place, original) by {
    reachable_objects_are_in_use(old self)
  }

  room = @vacancies.free(kind)
  if room == 0 { fail Full { kind } }
  proof reachable_objects_are_in_use(self)

  @schedule.note_allocation(kind, room)
  made = take_blank(edit @memory, @counts, edit @vacancies, kind)
  freed = if source is some(index) {
    store_copy(edit @memory, edit @counts, edit @vacancies, slot, index, made)
  } else {
    store(edit @memory, edit @counts, edit @vacancies, slot, made)
  }

  // It can only be freed along with its place's object, so most calls needn't look.
  prove if @counts.all[made] is :free { freed > 1 } by {
    lost_with_its_place(traced.counts.all, @memory, @counts.all, @vacancies, slot)
  }

  proof reachable_place_keeps_new(traced.memory, @memory, @counts.all, slot, made)
  if freed > 1 and @counts.is_free(made) { refuse(:new_object_freed) }
  proof rooms_only_grow(
    traced.memory, traced.counts.all, traced.vacancies, @memory, @counts.all, @vacancies, kind,
  )
  @free += freed - 1
  object_at(made)
}

pub fn Heap.get(self, place: Place) -> Object? {
  claim never allocates
  claim never panics except [refuse]
  claim @has_place(place)
  claim before refuse(_) { not @has_place(place) }
  claim @holds(place, result)
  claim if result is some(object) { @is_in_use(object.index) }

  proof nothing_dangles(@counts.all, @targets())
  slot = @slot_of(place)
  index = @memory.words[slot]
  if index == nil { none } else { object_at(index) }
}

// Makes a place refer to an object, or to nothing. If the place held the last reference to an
// object, that's freed at once, and so on through its fields.
pub inline fn Heap.set(edit self, place: Place, target: Object?) {
  claim never allocates
  claim never panics except [refuse]
  claim terminates
  claim (old self).can_set(place, target)
  claim before refuse(_) { not (old self).can_set(place, target) }
  claim @holds(place, target) and @keeps_words_of(old self, place, none) and @traces == old @traces
  claim every index in 0..@memory.objects { not @is_in_use(index) or (old self).is_in_use(index) }
  claim not @schedule.is_unchanged

  slot = @slot_of(place)
  index = if target is some(object) { @index_of(object) } else { nil }
  freed = store(edit @memory, edit @counts, edit @vacancies, slot, index)
  spec unsettled = @counts.all

  // This may have been the target's seventh reference, which took the table's spare place.
  @counts.settle(index)
  proof sticking_keeps_counts_true(@memory, unsettled, @counts.all, index, pinned: nil)
  proof still_cover(@vacancies, @memory, unsettled, [], @memory, @counts.all, [])
  proof rooms_only_grow(
    old @memory,
    old @counts.all,
    old @vacancies,
    @memory,
    @counts.all,
    @vacancies,
    taken_from: none,
  )
  @free += freed
  @schedule.note_change()
}

// An object's data, to read or to change in place. The heap never takes it for a reference.
pub fn Heap.data(self, object: Object) -> edit [u32] { @memory.data(@index_of(object)) }

// How many variables and fields refer to an object. This may be asked of a freed one.
pub fn Heap.count(self, object: Object) -> Count {
  claim never allocates
  claim never panics except [refuse]
  claim before refuse(_) { object.index >= @memory.objects }
  claim result == @counts.all.get(object.index)

  // Unless it's stuck, it's the true number of references.
  claim result is :stuck or result.is_exactly(references(@targets(), object.index))

  @counts.get(@index_in_heap(object))
}

// The number of an object's kind. This may be asked of a freed one.
pub fn Heap.kind(self, object: Object) -> Size {
  claim never allocates
  claim never panics except [refuse]
  claim before refuse(_) { object.index >= @memory.objects }
  claim result == @memory.layout().kind_of(object.index)
  claim @memory.shapes.get(result) is some(shape) and shape.first <= object.index < shape.end

  @memory.kind_of(@index_in_heap(object))
}

// How many objects of a kind are free.
pub fn Heap.free_of(self, kind: Size) -> Size {
  claim never allocates
  claim never panics except [refuse]
  claim before refuse(_) { kind >= @kinds() }
  claim result == @room(kind)
  claim @memory.shapes.get(kind) is some(shape)
    and result == free_in(@counts.all[shape.first..shape.end])

  @check_kind(kind)
  proof rooms_are_true(@vacancies, @memory, @counts.all)
  @vacancies.free(kind)
}

// Traces now if any kind is below its reserve, unless the heap hasn't changed since the latest
// trace. Returns whether it did. A program can call this when it's idle, to take the pause then.
pub fn Heap.trace_if_low(edit self) -> ignorable Bool {
  spec was_low = any kind in 0..(old self).kinds() { (old self).is_low(kind) }

  claim never allocates
  claim never panics except [one_more_trace]
  claim result == (was_low and not old @schedule.is_unchanged)
  claim @traces == old @traces + Int(result)
  claim if result { @is_trace_of(old self) } else { identical(self, old self) }

  // Whether it traced or not, another trace would be of no use, and asking again won't run one.
  claim if was_low { @is_freshly_traced() and @schedule.is_unchanged }

  // The lowest-numbered kind that's low counts as having started it.
  claim if result {
    every kind in 0..@report().started_by { not (old self).is_low(kind) }
  }

  kind = @schedule.due_on_request(@vacancies) else return false
  @run_trace(kind)
  true
}

// The report of the latest trace, or none if there hasn't been one.
pub fn Heap.last_trace(self) -> Report? {
  claim never allocates
  claim never panics
  claim result == if @traces == 0 { none } else { @report() }

  if @traces == 0 { none } else { @latest.read() }
}

pub fn Heap.footprint(self) -> Footprint {
  claim never panics
  claim result.objects == 4 * @memory.layout().size

  // Three bits an object, with 21 to a word, and a table whose size doesn't depend on the objects.
  claim result.counts == 8 * Int(@memory.objects).ceil_div(21)
  claim result.table == 24 * @counts.places() + 24
  claim result.kinds == 64 * @kinds()

  Footprint {
    objects: @memory.bytes(),
    counts: @counts.code_bytes(),
    table: @counts.table_bytes() + @latest.ranking.bytes(),
    kinds: @memory.shapes.size * bytes_per_kind,
  }
}

fn Heap.run_trace(edit self, started_by: Size) {
  proved require @is_low(started_by)

  claim @is_trace_of(old self) and @free >= old @free and @traces == old @traces + 1
  claim @report().started_by == started_by and @schedule.is_unchanged
  claim every kind in 0..@kinds() {
    @reserve(kind) == (old self).reserve(kind) and @schedule.peak(kind) == @room(kind)
  }

  proof reachable_is_in_use(@memory, @counts.all)
  @latest.begin(started_by, @free, @counts, @vacancies)
  live = recount(edit @memory, edit @counts, edit @latest.ranking)
  @free = @memory.objects - live
  @vacancies.restart(@memory, @counts, @free)
  proof rooms_only_grow(
    old @memory,
    old @counts.all,
    old @vacancies,
    @memory,
    @counts.all,
    @vacancies,
    taken_from: none,
  )
  @latest.finish(@free, @counts, @vacancies)
  @schedule.note_trace(@vacancies)
  @traces = one_more_trace(@traces)
}

// This is apart so that its overflow can be the only panic that a trace is allowed.
fn one_more_trace(traces: Size) -> Size { traces + 1 }
