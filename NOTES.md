# Notes

## Open questions about the spec
- **Must every dip below the reserve start a trace?** The spec says "only when" and "occasional", so
  no. A program whose live objects reach into the reserve would otherwise pay for a trace at each
  allocation. After a trace, allocation also waits until half of the free space has been used.
- **Do objects differ in size?** The spec doesn't say. All objects of one heap have the same shape,
  which its owner chooses. With mixed sizes, fragmentation could refuse an allocation while free
  space was above the reserve, where no trace may start.
- **Does an object with few references get a spare place in the table?** No. The table is for counts
  of seven or more, so after a trace it holds the most referenced of those, and may have room left.
- **Should a stale handle always be caught?** Today it panics only until its index is reused, and then it
  reads and writes the new object. A handle from another heap does the same, if its index is in range.
  Catching a stale one takes a generation in each object, which is more than the spec's three bits.
- **Must an object have data?** Today it has at least one word, which the free list and the trace borrow.
  So a heap of bare pairs pays 32 bits an object for that, which is all that a whole counter would cost.

## Rules that must always hold
1. An object that my variables can reach is never freed, and keeps what I stored in it.
2. A count sticks only when the table is full. It then stays as it is until a trace, and never causes
   its object to be freed.
3. A count that isn't stuck is the true number of references, after a trace and between traces.
4. A trace frees everything that my variables can't reach.
5. After a trace, the table holds the most referenced objects, and the report names them.
6. A trace starts only when free space is below the reserve that I chose.
7. Counting costs three bits an object and the fixed table, even during a trace.

## Other rules
- An allocation looks at free space before it takes an object. So the allocation that takes free space
  below the reserve doesn't trace, and the next one does.
- After the first trace, an allocation traces only if free space is also down to half of the most that it
  has been since the last trace. `trace_if_low` doesn't wait for that.
- An allocation in a full heap always traces before it fails, unless the reserve is 0, which turns
  tracing off.
- An allocation releases what its place held only afterward, so it needs a free object even then.
- An allocation into a field of a stranded object panics if its trace frees that object. If the field
  was all that kept that object, the new one is freed with it, before `allocate` returns.
- Between traces, a count includes references from stranded objects that haven't been freed yet.
- Whether a count sticks depends on what a `set` leaves, once the old reference is released and the dead
  are freed. So an object that ends with six references doesn't stick, and one that ends with seven can
  take a place that the same call vacated.
- A count that falls to six gives up its place in the table. The place goes to the next count that
  reaches seven, and never to one that's already stuck.
- A trace can take a place away, and leave its object stuck. Among equal counts, the lower index wins.
