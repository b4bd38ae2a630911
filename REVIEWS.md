# Reviews

## 2027-01-08, at c355f60: no bug found

I tried it from a built program that adds the package with `stet add`.
- 15,000 random heaps of 1 to 4 kinds or of 64, with over 5 million calls, against a separate model of SPEC.md and
  NOTES.md. Every word, count and report agreed after each call. That included 1.7 million calls of `copy`,
  stranded originals and places, and about 670 copies that took more counts to seven than there were places left.
- A heap of exactly 2^31 words, with a copy and a trace through its last words, and data that looks like the trace's
  links. One word more is refused. Also no objects, no table, and sizes of 2^56.
- Calls inside other calls' arguments, which take as long with 10 million objects as with 1,000.
- Popular objects at evenly spaced indexes, to crowd the table. The worst spacing, 10,946, took a `set` from 5 to 200 ns.

### For the owner to decide
Each of these follows README.md or NOTES.md, but could hurt a user. The worst is first.
1. **A stale handle silently reads and writes another object.** Allocate A in variable 0 with the data 7, empty that
   variable, and allocate B there with 8. `copy(A, …)` then returns a copy of B, and writing 99 to A's data changes B's.
   The last index freed is the first reused, so the panic for a freed object may last only until the next allocation.
   A handle from another heap is taken in the same way. Should a handle be checked, at some cost in memory?
2. **A small kind that fills up traces the whole heap each time, even with no garbage.** Keep 1 million pairs alive
   beside a kind of 20 strings. Allocate all 20 and let them go, 1,000 times. With a reserve of 2 strings, that ran
   1,000 traces and took 5.7 s. With a reserve of 0 it took 1 ms. Should traces that free nothing become rarer?
3. **A kind with a reserve of 0 can be full of garbage, and no call will trace.** Take 100 pairs with a reserve of 10,
   and 2 strings with 0. Three times, allocate a pair in variable 0, point it at itself and give it a string. The third
   string fails as full, though the other two are unreachable, and `trace_if_low()` returns false. SPEC.md requires
   that, but it's the price of the quick setting in 2. Should there be a call that always traces?
4. **Whether copying a stranded object panics depends on the free space.** In a heap of 2 objects, allocate A in
   variable 0, point its field at itself, empty the variable and copy A to it. With a reserve of 1 that works, and with
   2 it panics. So the mistake can pass a user's tests and stop their program later. It's the open question in NOTES.md.
5. **A heap that's too large for the machine stops the program.** With 500 MB allowed, `Heap.new` for 100 million
   objects stopped with "The program ran out of memory", and not with a `TooLarge` that a caller could catch.
   `footprint()` can only be asked afterward. Should a small device be able to ask first?
