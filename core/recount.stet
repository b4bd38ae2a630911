// The backup trace.
//
// Ranking objects takes their exact counts, but a scratch counter for each would spend the memory
// that three-bit counts save, and so would a mark stack. So the trace keeps both in the heap's own
// words, and puts every word back before it returns.
//
// - The way back up is kept in the fields that led down, as in Deutsch-Schorr-Waite marking.
// - An object's first six references are counted in its bits. Any more are threaded into a chain
//   (threads.stet), whose length is the rest of the count.
//
// The two never meet in one slot, since the walk only goes down an object's first reference.
// There's no sweep: an object that isn't reached keeps a count of 0, and so is free.

import ./counts { Counts, max_small }
import ./handles { object_at }
import ./memory { Memory, nil }
import ./ranking { Ranking, Tally }
import ./threads { Threads, no_threads, thread, unthread }

pub data Totals { live: Size, stuck: Size }

// Counts every reference that the variables can reach, and gives the table's places to the most
// referenced objects. Those are left in `ranking`.
pub fn recount(edit memory: Memory, edit counts: Counts, edit ranking: Ranking) -> Totals {
  counts.clear()
  var live = 0
  var chains: ProofOnly<Threads> = proof_only(no_threads(memory))
  for slot in memory.first_variable()..memory.words.size {
    root = count_reference(edit memory, edit counts, slot, edit chains) else continue
    live += walk(edit memory, edit counts, root, edit chains)
  }

  ranking.clear()
  var large = 0, from: u32 = 0
  while counts.next_large(from) is some(object) {
    references = max_small + unthread(edit memory, object, edit chains)
    ranking.offer(Tally { object: object_at(object), references })
    large += 1
    from = object + 1
  }

  ranking.finish()
  for winner in ranking.winners() { counts.unstick(winner.object.index, winner.references) }
  Totals { live, stuck: large - ranking.winners().size }
}

// Counts the fields of a newly found object, and of each new object that they lead to. Returns how
// many objects that was.
fn walk(
  edit memory: Memory,
  edit counts: Counts,
  root: u32,
  edit chains: ProofOnly<Threads>,
) -> Int {
  // `back` is the field that led to `object`. For now, it holds the field that led to its own
  // object.
  var object = root, slot = memory.first_field(root), back = nil, found = 1
  loop {
    if slot == memory.end(object) {
      if back == nil { return found }
      field = back
      back = replace(edit memory.words[field], object)
      object = memory.owner(field)
      slot = field + 1
    } else if count_reference(edit memory, edit counts, slot, edit chains) is some(child) {
      memory.words[slot] = back
      back = u32(slot)
      object = child
      slot = memory.first_field(child)
      found += 1
    } else {
      slot += 1
    }
  }
}

// Counts the reference in a slot, if it has one. Returns its target if this is the first to reach
// it.
fn count_reference(
  edit memory: Memory,
  edit counts: Counts,
  slot: Size,
  edit chains: ProofOnly<Threads>,
) -> u32? {
  target = memory.words[slot]
  if target == nil { return none }
  earlier = counts.recount(target)
  if earlier >= max_small {
    thread(edit memory, target, slot, is_earliest: earlier == max_small, edit chains)
  }

  if earlier == 0 { target } else { none }
}
