# threebit

This Stet package gives a small runtime, such as an interpreter on a small device, a heap for its objects. The heap
takes all of its memory when you make it, and frees an object as soon as the last reference to it is gone. Most objects
have only a few references, so it counts them in three bits an object, and not in a whole word.

A count above six *spills* into a small table. If the table is full, the count *sticks*, which means that it stops
changing and keeps its object. So a stuck count can leave garbage behind, and so can a cycle. When free space falls
below a *reserve* that you choose, the heap runs a *trace* from your variables. That frees the garbage, recounts the
rest, and gives the table's places to the most referenced objects.

## Getting started

In an empty folder, make a program and add this package to it. Put this folder's path in the second command.

```sh
stet new . tool empty
stet add PATH/TO/THIS/FOLDER local/threebit
```

Replace what's in src/main.stet with this example.

```stet
import local/threebit { Config, Heap }

fn main() {
  var heap = Heap.new(Config { objects: 100, variables: 2, reserve: 10 })

  parent = heap.allocate(:variable(0))
  child = heap.allocate(:field(parent, 0))
  heap.data(child)[0] = 42
  heap.set(:field(parent, 1), child)
  Console.print("{heap.count(child)}")  // small(2)

  // Each of these refers to itself, so only a trace can free it.
  for _ in 0..100 {
    knot = heap.allocate(:variable(1))
    heap.set(:field(knot, 0), knot)
  }

  if heap.last_trace() is some(report) { Console.print("freed {report.freed}") }  // freed 88
}
```

Now `stet run` prints `small(2)` and `freed 88`. The other examples on this page run in the same way.

## Using a heap

A `Config` says how many `objects` and `variables` the heap has, and how many free objects to keep as its `reserve`.
Each object has 2 `fields` for references and 1 word of data, unless you set `fields` or `data_words`. It needs at least
one word of data. The table has 16 places, unless you set `table_places`.

A reference lives in a *place*, which is either `:variable(number)` or `:field(object, number)`.

| Call | What it does |
|-|-|
| `Heap.new(config)` | Makes a heap. |
| `Heap.with_kinds(kinds, variables, table_places)` | Makes a heap with several kinds of object. |
| `allocate(place, kind)` | Puts a new object in a place. It's of kind 0 unless you name one. |
| `copy(object, place)` | Puts a copy of an object in a place. |
| `get(place)`, `set(place, object)` | Read and change a reference. `none` empties a place. |
| `data(object)` | Gives the object's 32-bit words, to read or change. |
| `count(object)`, `kind(object)` | Give its count, and its kind's number. |
| `trace_if_low()` | Traces now if space is low, and returns whether it did. |
| `last_trace()` | Reports what the latest trace found. |
| `free`, `free_of(kind)` | Give the number of free objects, of all kinds and of one. |
| `traces`, `footprint()` | Give the number of traces so far, and the bytes that each part of the heap takes. |

A count is `:free` once its object is freed, `:small(n)` from one to six, and `:spilled(n)` or `:stuck` above that.

An allocation or a copy traces by itself when its kind is low. If that frees little, the next trace waits until half of
what's left is used. To take the pause at a better time, call `trace_if_low` whenever you can afford one. It does
nothing if the heap hasn't changed since the latest trace.

If nothing of its kind is free, an allocation or a copy fails with `Full`, whose `kind` is that kind's number. Making a
heap fails with `TooLarge` above 8 GiB. A mistake such as naming a field that doesn't exist panics. NOTES.md has the
finer rules.

### Keep what you need in a variable

**An `Object` in your own code isn't a reference,** so keep whatever you still need reachable from one of the heap's
variables. Using a freed object panics, but once its index is reused, the old handle silently names the new object.

So **swapping two variables needs a spare one.** Without it, the first `set` may free the object that the second needs.

```stet
import local/threebit { Config, Heap }

fn main() {
  var heap = Heap.new(Config { objects: 100, variables: 3, reserve: 10 })
  a = heap.allocate(:variable(0))
  b = heap.allocate(:variable(1))

  heap.set(:variable(2), a)
  heap.set(:variable(0), b)
  heap.set(:variable(1), a)
  heap.set(:variable(2), none)
  Console.print("{heap.count(a)} and {heap.count(b)}")  // small(1) and small(1)
}
```

## Choosing the table's size

The report from `last_trace` says how many objects the trace `freed`, which kind it was `started_by`, and which objects
it `placed` in the table. Those may have been freed since. Two more figures tell you whether the table is large enough.

**If reports keep showing a `stuck_before` above 0, the table is too small.** That's how many counts were stuck when
the trace began, whether or not it then freed their objects. If it's 0, cycles stranded whatever the trace freed, and
more places wouldn't help. `stuck` is how many the trace left stuck, so the live objects need that many more places.
But short-lived objects can stick while `stuck` stays 0, and they may need far fewer than `stuck_before`: one missing
place can stick hundreds in turn. So add at least `stuck` places, and keep adding until `stuck_before` stays 0.

A table gets no more places than the heap has objects, however many you ask for, since it could never use them.

To see a trace move the table's place to the object that deserves it, run `stet run demo/main.stet` in this folder.

## Copying an object

A copy refers to the same objects as its original, and they aren't copied. Its place may be any variable or field,
even one that holds the original's last reference, or one of the original's own.

```stet
import local/threebit { Config, Heap }

fn main() {
  var heap = Heap.new(Config { objects: 100, variables: 2, reserve: 10 })

  original = heap.allocate(:variable(0))
  heap.data(original)[0] = 7
  child = heap.allocate(:field(original, 0))

  mine = heap.copy(original, :variable(1))
  heap.data(mine)[0] += 1
  Console.print("{heap.data(original)[0]} and {heap.data(mine)[0]}")  // 7 and 8
  Console.print("{heap.count(child)}")  // small(2)
}
```

A copy may trace first, so keep the original reachable from a variable. If that trace frees it, `copy` panics.

## Several kinds of object

A `Config` makes a heap with one kind. If your objects differ in size, list their kinds, and none is padded.

```stet
import local/threebit { Heap, Kind }

const pair = 0
const string = 1

fn main() {
  kinds = [
    Kind { objects: 100, reserve: 10 },
    Kind { objects: 20, reserve: 2, fields: 0, data_words: 8 },
  ]

  var heap = Heap.with_kinds(kinds, variables: 1)
  Console.print("{heap.footprint().objects} bytes")  // 1844 bytes

  // Each pair holds a string and refers to itself, so only a trace can free them.
  for _ in 0..20 {
    knot = heap.allocate(:variable(0), kind: pair)
    heap.set(:field(knot, 0), knot)
    name = heap.allocate(:field(knot, 1), kind: string)
    heap.data(name)[7] = 42
  }

  Console.print("{heap.free_of(pair)} and {heap.free_of(string)} free")  // 99 and 19 free
  if heap.last_trace() is some(report) {
    Console.print("kind {report.started_by} ran low")  // kind 1 ran low
    Console.print("{report.kinds[string].freed} strings freed")  // 19 strings freed
  }
}
```

A `Kind` has a `Config`'s `objects`, `reserve`, `fields` and `data_words`. A heap has 1 to 64 kinds, and
`with_kinds` fails with `WrongNumberOfKinds` otherwise. They're numbered from 0, and objects' indexes run through them
in order. They share the variables and the table, any place can refer to any kind, and every trace covers them all. But
room is never lent between them, and an allocation only looks at its own kind's reserve. So if one kind keeps starting
traces, enlarge it, or see the costly habits below. A report's `kinds` has each one's `free_before` and `freed`.

## What it costs

Counts take 8 bytes for every 21 objects of the whole heap, and the table takes 24 bytes a place and 24 more.
Each kind takes 64 bytes. A field, a variable and a data word take 4 bytes each, and there's no header or tag.
A trace needs no more: it borrows the objects' own words for its stack and its counters, as core/recount.stet
explains.

With 60,000 objects on an x86-64 server, allocating an object and freeing it took about 15 ns, and a trace
took 5 to 15 ns for each live object. With 4 million objects linked at random, a trace took about 110 ns for
each. Those are for one kind. An object of any kind but 0 is found by a binary search, so put the busiest kind
first. With 64 kinds used in turn, allocating and freeing took about three times as long, and a trace two to
ten times. A copy takes time in proportion to the object's size: 5 to 25 ns a field, for one with 4 million.
test/large.stet measures these.

### Two costly habits

Every trace covers the whole heap, so it takes about 10 ms with a million live objects, even if it frees nothing.

**Filling and emptying a small kind can trace every time.** Beside a million live pairs, filling and emptying a kind
of 20 strings 1,000 times runs 1,000 traces if its reserve is 2, and takes about 12 seconds. **Give such a kind a
reserve of 1.** It then starts no trace until an allocation finds nothing free, or you call `trace_if_low` while it's
full. A reserve of 0 runs no traces either, but can fail with `Full` while garbage holds the room.

**Each `Full` costs a trace,** unless that kind's reserve is 0. In a full heap of a million, dropping one object each
time that an allocation fails runs 1,000 traces for 1,000 failures, and takes about 11 seconds. **Look at
`free_of(kind)` first,** and if it's 0, drop an object before you allocate. That runs none, so long as counting frees
the object. If you free several at a time, give the kind a reserve of 1 too, or each batch will trace as it's used up.
Garbage may hold some of the room meanwhile, so call `trace_if_low` when you can afford a pause.

## What's proved, and what's only tested

An object is *in use* until it's freed, and *stranded* if it's in use but no variable can reach it. These rules are
proved for a heap of any kinds after any calls, whatever you write to an object's data.

### Objects
- No two objects share a word, and each has exactly its own kind's fields and data. Indexes run through the kinds
  in order, and `kind` tells which one an object is in.
- An object that a variable can reach is never freed, or handed out again.
- `allocate`, `copy` and `set` change the place that you name as you ask. They change no other variable, and no
  other field or data of an object that stays in use.
- `allocate`'s new object is of the kind that you name, with zeroed data and empty fields.
- A new copy has exactly the kind, the data and the references that its original had when you called `copy`. It's
  a different object, so they share no word.
- The object that `allocate` or `copy` returns is in use. That's checked on every call, which panics otherwise.

### Counts
- A count that isn't stuck is the true number of references, from variables and from objects in use. So an object
  with none is free at once, unless its count is stuck.
- Between traces, a count sticks only if a call takes it from six or fewer to seven or more, and leaves the table
  full. It then stays stuck until a trace, and its object isn't freed.

### Traces, whichever call starts them
- A trace keeps exactly the reachable objects, and puts back every word that it borrows.
- It gives the table's places to the most referenced of the objects with seven references or more. A tie goes to
  the lower index. It only leaves a count stuck if no place is left for it.
- `last_trace` has a report once there has been a trace. It lists who got the places, in that order, with true figures
  for each kind and for the whole heap.
- A trace starts only when the kind that its report names is below its reserve. `allocate` and `copy` start one
  exactly when NOTES.md says, before they take a free object, and name that object's kind.
- `trace_if_low` starts one just when a kind is below its reserve, and there has been no trace yet, or a `set`, an
  `allocate` or a `copy` has succeeded since the latest. It names the lowest-numbered such kind. If it doesn't trace,
  it changes nothing, and if a kind is low then, nothing is stranded and the table holds the most referenced objects.

### Room
- `free` is the true number of free objects, and `free_of` the true number of one kind's.
- `allocate` and `copy` take no room from another kind, and fail only if their own has nothing free. The failure
  names that kind. No place has changed then, and nothing is left stranded unless that kind's reserve is 0.
- Making a heap fails just when it has no kinds or more than 64, or when its objects and variables, or one object
  alone, would be over 8 GiB.
- `footprint` reports 8 bytes of counts for every 21 objects, and the other sizes above.
- `allocate`, `copy`, `get`, `set`, `count`, `kind`, `free_of`, `trace_if_low` and `last_trace` never ask the system
  for memory.

### Panics
- A call panics if you name a variable, a field or a kind that doesn't exist, or an object that isn't in use.
  `count` and `kind` take a freed object, but not one past the end of the heap.
- `allocate` and `copy` may also panic if their place is a field of a stranded object. So may `copy` for a stranded
  original, but only if it has to trace.
- Nothing else makes `allocate`, `copy`, `get`, `set`, `count`, `kind`, `free_of` or a trace panic, short of an
  overflow of `traces`. `allocate`, `copy`, `set` and the trace always end.

### What the proofs leave out
- **They know an object only by its index.** Once a freed object's index is reused, its old handle reads, writes and
  copies the new object, with no panic. A handle from another heap does the same to this heap's object.
- **They assume that the machine has the memory.** If it has too little for a new heap, the program stops, with no
  failure that you can catch.

### What's only tested
- `data` takes every object that's in use.
- `footprint` is all the memory that making a heap asks for.
- When one copy takes several counts to seven, they get the table's last places in the order of its fields.
- Putting a new object in a stranded one's field only panics if the call frees that one.
- Each panic has the right message.

The tests also compare the heap with a plain one on random programs and random kinds, and with whole counters on
4 million objects. The plain heap shares nothing with the code or the claims. The times above are only measured.

## Working on the package

`stet prove --thorough` proves the claims, and `stet test --thorough --scripts` runs the tests. One of its scripts,
test/readme.sh, follows the steps on this page from an empty folder, and runs each example.

| Where | What's there |
|-|-|
| threebit.stet | The calls, and what each one claims. |
| heap/ | The words that those claims use, the laws of any heap, and the checks of a caller's arguments. |
| core/graph.stet, core/layout.stet | What references and reachability mean, and which word is which. |
| core/counting.stet, core/copying.stet | Storing a reference and freeing the dead, and copying an object. |
| core/schedule.stet, core/recount.stet, core/reporting.stet | When a trace starts, the trace itself, and its report. |
| The rest of core/ | The structures that those use, with the lemmas in core/proofs/. |
| tests/ | The tests by subject. What they share is in helpers.tests, and the plain heap is in plain.tests. |
