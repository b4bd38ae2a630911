# Notes

## Open questions about the spec
None.

## Rules that must always hold
1. An object that my variables can reach is never freed, and keeps what I stored in it.
2. A count sticks only when the table is full. It then stays as it is until a trace, and never causes
   its object to be freed.
3. A count that isn't stuck is the true number of references, after a trace and between traces.
4. A trace frees everything that my variables can't reach.
5. After a trace, the table holds the most referenced objects, and the report names them.
6. A trace starts only when a kind's free space is below the reserve that I chose for it. An allocation
   starts one only for its own kind.
7. Counting costs three bits an object and the fixed table, even during a trace.
8. No two objects share a word, whatever their kinds. An object only takes room from its own kind, and gives
   it back there.
9. An allocation fails only when its own kind has nothing free.
10. A new copy has exactly the kind, the data and the references that the original had when I asked for it.
11. A copy is a different object from its original, so changing either one afterward never changes the other.
12. If a kind is below its reserve and `trace_if_low` doesn't trace, nothing is stranded, and the table holds the
    most referenced objects.
13. The object that an allocation or a copy returns is in use.
14. A report's figures are true.

Rules 1 to 5 and 7 are about the whole heap, and take no notice of kinds. A copy is an allocation of its
original's kind, in these rules and in those below.

## Other rules
- An allocation looks at its kind's free space before it takes an object. So the allocation that takes it
  below the reserve doesn't trace, and the next one of that kind does.
- Once the heap has had any trace, an allocation traces only if its kind's free space is also down to half of
  the most that it has been since the latest one, whichever kind started that. Otherwise a program whose live
  objects reach into the reserve would pay for a trace at each allocation. `trace_if_low` doesn't wait for that.
- `trace_if_low` traces once if any kind is below its reserve, and either there has been no trace yet or the heap has
  changed since the latest one. The lowest-numbered such kind counts as having started it. A kind with fewer objects
  than its reserve is always below it.
- Setting a place is a change, even to what it already held. So is an allocation that succeeds, even one that started
  the latest trace. Reading, writing data and failing as full aren't changes.
- An allocation of a kind with nothing free always traces before it fails, unless that kind's reserve is 0.
  Such a kind never starts a trace, but any trace frees its stranded objects.
- A failure as full gives the kind's number, and reads "the heap has no free object of kind 1", say.
- An allocation of a kind that doesn't exist panics before it can trace.
- An allocation releases what its place held only afterward, so it needs a free object even then.
- An allocation into a field of a stranded object panics if its trace frees that object. It also panics if
  releasing what the field held would free that object, and the new one with it. A copy that leads back to that object
  keeps it, and so succeeds. If nothing is free there's no new object, so the call just fails as full.
- Between traces, a count includes references from stranded objects that haven't been freed yet.
- Whether a count sticks depends on what a `set` or a copy leaves, once the old reference is released and the
  dead are freed. So an object that ends with six references doesn't stick, one that ends with seven can
  take a place that the same call vacated, and one that starts and ends with seven or more keeps its place.
- If a copy takes several counts to seven, they get the table's places in the order that they reach it, counting
  the copy's fields from the first to the last.
- A copy into one of the original's own fields refers to what that field held before. That reference has only
  moved, so it isn't counted again.
- A copy of a freed object panics before it can trace. A stranded object is copied like any other, unless the copy's
  own trace frees it, and then the copy panics.
- The table's places are only for counts of seven or more, so a trace may leave some of them empty.
- A count that falls to six gives up its place in the table. The place goes to the next count that
  reaches seven, and never to one that's already stuck.
- A trace can take a place away, and leave its object stuck. Among equal counts, the lower index wins.
- A stale handle panics only until its index is reused, and then it reads and writes the new object, which is
  of the same kind. A handle from another heap names this heap's object, if its index is in range.
- Every kind has at least one data word, which the free list and the trace borrow.
- A kind whose single object would be over the limit on size is refused, even if it has no objects.
