# Reviews

## 2027-01-08, at c355f60: no bug found

I tried it from a built program that adds the package with `stet add`.
- 15,000 random heaps of 1 to 4 kinds or of 64, with over 5 million calls, against a separate model of SPEC.md and
  NOTES.md. Every word, count and report agreed after each call. That included 1.7 million calls of `copy`,
  stranded originals and places, and about 670 copies that took more counts to seven than there were places left.
- A heap of exactly 2^31 words, with a copy and a trace through its last words, and data that looks like the trace's
  links. One word more is refused. Also no objects, no table, and sizes of 2^56.
- Calls inside other calls' arguments, which take as long with 10 million objects as with 1,000.
- Popular objects at evenly spaced indexes, to crowd the table. The worst spacing, 10,946, took a `set` from 5 to 200 ns.

### For the owner to decide
Each of these follows README.md or NOTES.md, but could hurt a user. The worst is first.
1. **A stale handle silently reads and writes another object.** Allocate A in variable 0 with the data 7, empty that
   variable, and allocate B there with 8. `copy(A, …)` then returns a copy of B, and writing 99 to A's data changes B's.
   The last index freed is the first reused, so the panic for a freed object may last only until the next allocation.
   A handle from another heap is taken in the same way. Should a handle be checked, at some cost in memory?
2. **A small kind that fills up traces the whole heap each time, even with no garbage.** Keep 1 million pairs alive
   beside a kind of 20 strings. Allocate all 20 and let them go, 1,000 times. With a reserve of 2 strings, that ran
   1,000 traces and took 5.7 s. With a reserve of 0 it took 1 ms. Should traces that free nothing become rarer?
3. **A kind with a reserve of 0 can be full of garbage, and no call will trace.** Take 100 pairs with a reserve of 10,
   and 2 strings with 0. Three times, allocate a pair in variable 0, point it at itself and give it a string. The third
   string fails as full, though the other two are unreachable, and `trace_if_low()` returns false. SPEC.md requires
   that, but it's the price of the quick setting in 2. Should there be a call that always traces?
4. **Whether copying a stranded object panics depends on the free space.** In a heap of 2 objects, allocate A in
   variable 0, point its field at itself, empty the variable and copy A to it. With a reserve of 1 that works, and with
   2 it panics. So the mistake can pass a user's tests and stop their program later. It's the open question in NOTES.md.
5. **A heap that's too large for the machine stops the program.** With 500 MB allowed, `Heap.new` for 100 million
   objects stopped with "The program ran out of memory", and not with a `TooLarge` that a caller could catch.
   `footprint()` can only be asked afterward. Should a small device be able to ask first?

## 2027-01-08, at 8f9ccf7: no bug found

I looked where the review above didn't: at other kinds of build, at what a caller can write, and at long workloads.
- `stet release` of the package and of two programs that add it. One was test/large.stet, which passed as a release.
- The tests as optimized code, JavaScript and Wasm, and 3 more minutes of generated inputs. A copy and a trace were right
  in a heap of 2.4 GB natively and in JavaScript, and of 240 MB in Wasm. There 2.4 GB runs out of memory, as a plain list
  does. Callers also build for ARM and RISC-V, but I couldn't run them.
- Getting around the heap from a caller: forging a handle, changing `free`, and holding `data` or a report's lists across
  a call that changes the heap. None compiles. A negative field or no data words panics, and a copied heap is independent.
- Real memory. 30 million objects in one list, all referring to one of them, peaked within 0.1% of `footprint()` through
  26 traces and being freed.
- README.md's times. This machine was up to about four times slower, but was as slow on the first version, a4d3af4.

### For the owner to decide
These are besides the five above. Each follows README.md or NOTES.md, but could hurt a user. The worst is first.
1. **Each `Full` costs a whole trace, so a cache that evicts when it's full crawls.** Fill a heap of 1 million objects
   with one list. Then, 1,000 times, allocate, catch `Full`, drop one object and allocate again. With a reserve of 1 or of
   100,000, that ran 1,000 traces, with no garbage to find, and took about 20 s. With a reserve of 0 it took under 1 ms.
   The wait for half of the free space is no help when none is free. Should README.md say to look at `free_of` first?
2. **`trace_if_low` traces at every call while live objects reach into the reserve, even if nothing has changed.** With
   900,001 of 1 million objects live and a reserve of 100,000, 1,000 calls in a row ran 1,000 traces and took 10 s.
   README.md says to call it when you can afford a pause, so an idle loop would never rest. Should it skip a heap that
   hasn't changed since the latest trace?
3. **The report can hide a table that's too small.** Take 1,000 objects, a reserve of 100 and 16 places. 10,000 times,
   give 17 new objects seven variables each, and then empty them all. One count sticks each time, which caused 11 traces.
   Yet every report had a `stuck` of 0 and nothing `placed`, just as if cycles were to blame. With 17 places there was no
   trace. Should a report say how many of the objects that it freed were stuck?
4. **Swapping two variables panics, unless the first object has another reference.** Allocate A in variable 0 and B in
   variable 1, set variable 0 to B, and set variable 1 to A. That panics, since A is freed, and works if a third variable
   holds A. So a swap can pass a user's tests, and needs a spare variable to be safe. Should there be a call that swaps?
5. **`allocate` can return an object that's already freed.** Point A's field 0 at A, empty A's variable, and allocate in
   that field. The call succeeds, and the new object's count is `:free`. Should it panic there, where the mistake is?
6. **`Full` prints "the heap is full" when only one kind is,** as it did with 1,000 objects of another kind free. It
   doesn't say which kind to enlarge. Should it carry the kind?
