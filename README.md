# threebit

A Stet package for small runtimes: a fixed-size heap whose reference counts take three bits an object.

| References | Where the count is | `count` returns |
|-|-|-|
| 0 | In the object's three bits | `:free` |
| 1 to 6 | In its three bits | `:small(n)` |
| 7 or more | In a small overflow table | `:spilled(n)` |
| Reached 7 with no place left in the table | Nowhere. It stops changing until a trace | `:stuck` |

Counting frees most objects at once. When free space falls below your reserve, a trace from your
variables frees what cycles and stuck counts have stranded, recounts the rest, and gives the table's
places to the most referenced objects. If that frees little, the next trace waits until half of what's
left is used. NOTES.md has the exact rules.

## Using it

Add it to your project with `stet add PATH/TO/THIS/FOLDER local/threebit`.

```stet
import local/threebit { Config, Heap }

fn main() {
  var heap = Heap.new(Config { objects: 100, variables: 2, reserve: 10 })

  parent = heap.allocate(:variable(0))
  child = heap.allocate(:field(parent, 0))
  heap.data(child)[0] = 42
  heap.set(:field(parent, 1), child)
  Console.print("{heap.count(child)}")  // small(2)

  // Each of these refers to itself, so only a trace can free it.
  for _ in 0..100 {
    knot = heap.allocate(:variable(1))
    heap.set(:field(knot, 0), knot)
  }

  if heap.last_trace() is some(report) { Console.print("freed {report.freed}") }  // freed 88
}
```

A reference lives in a *place*, which is one of the heap's variables or a field of an object.
**An `Object` in your own code isn't a reference,** so keep whatever you still need reachable from a
variable. Using a freed object panics, but once its index is reused, the old handle names the new object.
`allocate` and `copy` panic if their new object would be freed before they return, which only happens in a field
of an object that no variable can reach.

| Call | What it does |
|-|-|
| `Heap.new(config)` | Takes all the memory that the heap will use. Fails with `TooLarge` above 8 GiB of objects and variables. |
| `Heap.with_kinds(kinds, variables, table_places)` | The same, with several kinds of object. Fails with `WrongNumberOfKinds` unless there are 1 to 64. |
| `allocate(place, kind)` | Puts a new object in a place. It's of kind 0 unless you name one. It may trace first. Fails with `Full` if that kind has nothing free, and `Full`'s `kind` is its number. |
| `copy(object, place)` | Puts a new object in a place, with the same kind, data and references as this one. It traces and fails as `allocate` does. |
| `get(place)`, `set(place, object)` | Read and change a reference. `none` empties a place. |
| `data(object)` | The object's 32-bit words, to read or change. |
| `count(object)`, `kind(object)` | Its count, as in the table above, and its kind's number. Only these may be asked of a freed object. |
| `trace_if_low()` | Traces now if any kind is below its reserve, unless no place has been set and no object made since the latest trace. Returns whether it did. Call it whenever you can afford a pause. |
| `last_trace()` | How many objects the latest trace freed, how many counts it found stuck and left stuck, who got the table's places, and which kind started it. |
| `free`, `free_of(kind)` | The free objects of all kinds, and of one. |
| `traces`, `footprint()` | The traces so far, and the bytes that each part takes. |

A `Config` needs `objects`, `variables` and `reserve`, which is in objects. It may also set each object's
`fields` (2) and `data_words` (1, and no fewer), and `table_places` (16). An object in a report may have been
freed since.

**If reports keep showing a `stuck_before` above 0, the table is too small.** That's how many counts were stuck when
the trace began, whether or not it then freed their objects. If it's 0, cycles stranded whatever the trace freed, and
more places wouldn't help. `stuck` is how many the trace left stuck, so the live objects need that many more places.
But short-lived objects can stick while `stuck` stays 0, and they may need far fewer than `stuck_before`: one missing
place can stick hundreds in turn. So add at least `stuck` places, and keep adding until `stuck_before` stays 0.

demo/main.stet shows a trace moving the table's place to the object that deserves it:

    stet build demo/main.stet -o tmp/demo && tmp/demo

## Copying an object

A copy refers to the same objects as its original, and they aren't copied. Its place may be any variable or field,
even one that holds the original's last reference, or one of the original's own.

```stet
import local/threebit { Config, Heap }

fn main() {
  var heap = Heap.new(Config { objects: 100, variables: 2, reserve: 10 })

  original = heap.allocate(:variable(0))
  heap.data(original)[0] = 7
  child = heap.allocate(:field(original, 0))

  mine = heap.copy(original, :variable(1))
  heap.data(mine)[0] += 1
  Console.print("{heap.data(original)[0]} and {heap.data(mine)[0]}")  // 7 and 8
  Console.print("{heap.count(child)}")  // small(2)
}
```

A copy may trace first, so keep the original reachable from a variable. If that trace frees it, `copy` panics.

## Several kinds of object

A `Config` makes a heap with one kind. If your objects differ in size, list their kinds, and none is padded.

```stet
import local/threebit { Heap, Kind }

const pair = 0
const string = 1

fn main() {
  kinds = [
    Kind { objects: 100, reserve: 10 },
    Kind { objects: 20, reserve: 2, fields: 0, data_words: 8 },
  ]

  var heap = Heap.with_kinds(kinds, variables: 1)
  Console.print("{heap.footprint().objects} bytes")  // 1844 bytes

  // Each pair holds a string and refers to itself, so only a trace can free them.
  for _ in 0..20 {
    knot = heap.allocate(:variable(0), kind: pair)
    heap.set(:field(knot, 0), knot)
    name = heap.allocate(:field(knot, 1), kind: string)
    heap.data(name)[7] = 42
  }

  Console.print("{heap.free_of(pair)} and {heap.free_of(string)} free")  // 99 and 19 free
  if heap.last_trace() is some(report) {
    Console.print("kind {report.started_by} ran low")  // kind 1 ran low
    Console.print("{report.kinds[string].freed} strings freed")  // 19 strings freed
  }
}
```

A `Kind` has a `Config`'s `objects`, `reserve`, `fields` and `data_words`. Kinds are numbered from 0, and objects'
indexes run through them in order. They share the variables and the table, any place can refer to any kind, and
every trace covers them all. But room is never lent between them, and an allocation only looks at its own kind's
reserve. So if one kind keeps starting traces, enlarge it, or see the costly habits below. A report's `kinds` has each
one's `free_before` and `freed`.

## What it costs

Counts take 8 bytes for every 21 objects of the whole heap, and the table takes 24 bytes a place and 24 more.
Each kind takes 64 bytes. A field, a variable and a data word take 4 bytes each, and there's no header or tag.
A trace needs no more: it borrows the objects' own words for its stack and its counters, as core/recount.stet
explains.

With 60,000 objects on an x86-64 server, allocating an object and freeing it took about 15 ns, and a trace
took 5 to 15 ns for each live object. With 4 million objects linked at random, a trace took about 110 ns for
each. Those are for one kind. An object of any kind but 0 is found by a binary search, so put the busiest kind
first. With 64 kinds used in turn, allocating and freeing took about three times as long, and a trace two to
ten times. A copy takes time in proportion to the object's size: 5 to 25 ns a field, for one with 4 million.
test/large.stet measures these.

### Two costly habits

Every trace covers the whole heap, so it takes about 10 ms with a million live objects, even if it frees nothing.

**Filling and emptying a small kind can trace every time.** Beside a million live pairs, filling and emptying a kind
of 20 strings 1,000 times runs 1,000 traces if its reserve is 2, and takes about 12 seconds. **Give such a kind a
reserve of 1.** It then starts no trace until an allocation finds nothing free, or you call `trace_if_low` while it's
full. A reserve of 0 runs no traces either, but can fail with `Full` while garbage holds the room.

**Each `Full` costs a trace,** unless that kind's reserve is 0. In a full heap of a million, dropping one object each
time that an allocation fails runs 1,000 traces for 1,000 failures, and takes about 11 seconds. **Look at
`free_of(kind)` first,** and if it's 0, drop an object before you allocate. That runs none, so long as counting frees
the object. If you free several at a time, give the kind a reserve of 1 too, or each batch will trace as it's used up.
Garbage may hold some of the room meanwhile, so call `trace_if_low` when you can afford a pause.

## What's proved, and what's only tested

An object is *in use* until it's freed, and *stranded* if it's in use but no variable can reach it. These rules are
proved for a heap of any kinds after any calls, whatever you write to an object's data.

Objects:
- No two objects share a word, and each has exactly its own kind's fields and data. Indexes run through the kinds
  in order, and `kind` tells which one an object is in.
- An object that a variable can reach is never freed, or handed out again.
- `allocate`, `copy` and `set` change the place that you name as you ask. They change no other variable, and no
  other field or data of an object that stays in use.
- `allocate`'s new object is of the kind that you name, with zeroed data and empty fields.
- A new copy has exactly the kind, the data and the references that its original had when you called `copy`. It's
  a different object, so they share no word.
- The object that `allocate` or `copy` returns is in use. That's checked on every call, which panics otherwise.

Counts:
- A count that isn't stuck is the true number of references, from variables and from objects in use. So an object
  with none is free at once, unless its count is stuck.
- Between traces, a count sticks only if a call takes it from six or fewer to seven or more, and leaves the table
  full. It then stays stuck until a trace, and its object isn't freed.

Traces, whichever call starts them:
- A trace keeps exactly the reachable objects, and puts back every word that it borrows.
- It gives the table's places to the most referenced of the objects with seven references or more. A tie goes to
  the lower index. It only leaves a count stuck if no place is left for it.
- `last_trace` lists who got the places, in that order, with true figures for each kind and for the whole heap.
- A trace starts only when the kind that its report names is below its reserve. `allocate` and `copy` start one
  exactly when NOTES.md says, before they take a free object, and name that object's kind.
- `trace_if_low` starts one just when a kind is below its reserve, and there has been no trace yet, or a `set`, an
  `allocate` or a `copy` has succeeded since the latest. It names the lowest-numbered such kind. If it doesn't trace,
  it changes nothing, and if a kind is low then, nothing is stranded and the table holds the most referenced objects.

Room:
- `free` is the true number of free objects, and `free_of` the true number of one kind's.
- `allocate` and `copy` take no room from another kind, and fail only if their own has nothing free. The failure
  names that kind. No place has changed then, and nothing is left stranded unless that kind's reserve is 0.
- Making a heap fails just when it has no kinds or more than 64, or when its objects and variables, or one object
  alone, would be over 8 GiB.
- `footprint` reports 8 bytes of counts for every 21 objects, and the other sizes above.
- `allocate`, `copy`, `get`, `set`, `count`, `kind`, `free_of`, `trace_if_low` and `last_trace` never ask the system
  for memory.

Panics:
- A call panics if you name a variable, a field or a kind that doesn't exist, or an object that isn't in use.
  `count` and `kind` take a freed object, but not one past the end of the heap.
- `allocate` and `copy` may also panic if their place is a field of a stranded object. So may `copy` for a stranded
  original, but only if it has to trace.
- Nothing else makes `allocate`, `copy`, `get`, `set`, `count`, `kind`, `free_of` or a trace panic, short of an
  overflow of `traces`. `allocate`, `copy`, `set` and the trace always end.

The proofs leave out two things:
- **They know an object only by its index.** Once a freed object's index is reused, its old handle reads, writes and
  copies the new object, with no panic. A handle from another heap does the same to this heap's object.
- **They assume that the machine has the memory.** If it has too little for a new heap, the program stops, with no
  failure that you can catch.

The claims are in threebit.stet. core/graph.stet defines references and reachability for them, core/layout.stet
says which word is which, and core/copying.stet what a copy is.

Only tested: that `data` takes every object that's in use, that `footprint` is all the memory that making a heap
asks for, which counts get the table's last places when one copy takes several to seven, and that putting a new
object in a stranded one's field only panics if the call frees that one. The times above are measured.

The tests also compare the heap with a plain one on random programs and random kinds, and with whole counters on
4 million objects. The plain heap shares nothing with the code or the claims. test/readme.sh runs the examples above.
