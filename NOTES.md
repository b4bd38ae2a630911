# Notes

## Open questions about the spec
None.

## Rules that must always hold
A copy counts as an allocation of its original's kind, here and below.

1. An object that my variables can reach is never freed, and keeps what I stored in it. The object that an allocation
   returns is in use.
2. A count sticks only when the table is full. It then stays as it is until a trace, and never causes its object to
   be freed.
3. A count that isn't stuck is the true number of references, after a trace and between traces.
4. A trace frees everything that my variables can't reach, and leaves the most referenced objects in the table,
   whatever their kinds.
5. A report's figures are true, and it names the objects that its trace left in the table.
6. A trace starts only when a kind's free space is below the reserve that I chose for it, and an allocation starts one
   only for its own kind. If a kind is below its reserve and `trace_if_low` doesn't trace, nothing is stranded, and the
   table holds the most referenced objects.
7. Counting costs three bits an object and the fixed table, even during a trace.
8. No two objects share a word, whatever their kinds. An object only takes room from its own kind, and gives it back
   there. An allocation fails only when its own kind has nothing free.
9. A new copy has exactly the kind, the data and the references that the original had when I asked for it. It's a
   different object, so changing either one afterward never changes the other.

## Other rules
- **When a trace starts.** An allocation looks at its kind's free space before it takes an object. It traces if that's
  below the reserve and, once the heap has had any trace, also down to half of the most that it has been since the
  latest one, whichever kind started that. `trace_if_low` doesn't wait for the half, but only for a change. Setting a
  place to what it already held is a change, and so is an allocation that succeeds after starting the latest trace.
  A kind with fewer objects than its reserve is always below it.
- **Who gets the table's places.** Between traces, that depends on what a call leaves, once the old reference is
  released and the dead are freed. A count that ends at six gives up its place, or never needs one, and a count that
  starts and ends at seven or more keeps its place. An empty place, even one that the same call vacated, goes to the
  next count that reaches seven, and never to one that's already stuck. A copy's counts reach seven in the order of
  its fields. A trace can take a place away, and leave its object stuck.
- **What a place held.** An allocation releases that only afterward, so it needs a free object even then. A copy into
  one of the original's own fields refers to what that field held. That reference has only moved, so it isn't counted
  again.
- **Stranded objects.** An allocation into a field of one panics if its trace frees that object, or if releasing what
  the field held would free that object, and the new one with it. A copy that leads back to that object keeps it, and
  so succeeds. If nothing is free there's no new object to lose, so the call just fails as full. A stranded object is
  copied like any other, unless the copy's own trace frees it, and then the copy panics.
- **Refusals.** An allocation of a kind that doesn't exist, or a copy of a freed object, panics before it can trace.
  A failure as full reads "the heap has no free object of kind 1", say. A kind whose single object would be over the
  limit on size is refused, even if it has no objects.
- **Stale handles.** The new object that one names is always of the same kind as the freed one. A handle from another
  heap names one of this heap's objects only if its index is in range, and otherwise panics.
