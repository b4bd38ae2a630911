// The backup trace.
//
// Ranking objects takes their exact counts, but a scratch counter for each would spend the memory
// that three-bit counts save, and so would a mark stack. So the trace keeps both in the heap's own
// words, and puts every word back before it returns.
//
// - The way back up is kept in the fields that led down, as in Deutsch-Schorr-Waite marking.
// - An object's first six references are counted in its bits. Any more are threaded into a chain
//   (threads.stet), whose length is the rest of the count.
//
// The two never meet in one slot, since the walk only goes down an object's first reference.
// There's no sweep: an object that isn't reached keeps a count of 0, and so is free.

part proofs/recount, proofs/placing

import ./counts { Count, Counts, max_small, without_table }
import ./graph {
  are_true, free_in, is_place_in_use, is_reachable, reachable_is_in_use, reaches_target, references,
  references_change, targets_of,
}
import ./handles { object_at }
import ./layout { Layout }
import ./memory { Memory, nil }
import ./ranking { Ranking, Tally, are_best_of }
import ./threads { Threads, all_is_put_back, no_threads, reads_plainly, thread, unthread }

// There's a count for each object, and whatever the variables lead to is an object.
pub spec fn is_traceable(memory: Memory, counts: [Count]) -> Bool {
  memory.layout().fits() and counts.size == memory.objects and has_only_objects(memory)
}

pub spec fn has_only_objects(memory: Memory) -> Bool {
  opaque
  every object: u32 { object < memory.objects or not is_reachable(memory, object) }
}

// The table holds just the winners, with their counts, most referenced first. An object is only
// stuck if it has seven references or more, and every place went to one that comes before it.
pub spec fn are_most_referenced(
  winners: [Tally],
  counts: [Count],
  targets: [u32],
  places: Int,
) -> Bool {
  opaque
  (every j, later in winners {
    every i in 0..j { winners[i].comes_before(later) }
  })
    and (every winner in winners {
      counts.get(winner.object.index) == :spilled(winner.references)
    })
    and every object, count in counts {
      n = references(targets, object)
      match count {
        :spilled(_) => any winner in winners { winner.object.index == object }
        :stuck => n >= 7 and winners.size == places and every winner in winners {
          winner.references > n or (winner.references == n and winner.object.index < object)
        }
        :free | :small(_) => true
      }
    }
}

// Counts every reference that the variables can reach, and gives the table's places to the most
// referenced objects. Those are left in `ranking`. Returns how many objects are reachable.
pub fn recount(edit memory: Memory, edit counts: Counts, edit ranking: Ranking) -> u32 {
  proved require is_traceable(memory, counts.all) and ranking.places() == counts.places()

  claim never panics
  claim terminates

  // Every word that it borrows is put back.
  claim memory == old memory
  claim counts.all.size == memory.objects
  claim counts.places() == (old counts).places() and ranking.places() == counts.places()
  claim counts.placed() <= counts.places()
  claim every object, count in counts.all { (count is not :free) == is_reachable(memory, object) }
  claim are_true(counts.all, targets_of(memory, counts.all))
  claim are_most_referenced(
    ranking.kept(),
    counts.all,
    targets_of(memory, counts.all),
    counts.places(),
  )
  claim result == memory.objects - free_in(counts.all)

  var threads: ProofOnly<Threads> = proof_only(no_threads(memory))
  live = count_reachable(edit memory, edit counts, edit threads)
  spec (unplaced, targets) = (counts.all, targets_of(old memory, counts.all))
  rank(edit memory, counts, edit ranking, edit threads, proof_only(targets))

  proof winners_are_stuck(ranking.kept(), ranking.offered, ranking.places(), unplaced, targets)
  place(edit counts, ranking.winners())
  proof placing_is_right(
    ranking.kept(),
    ranking.offered,
    ranking.places(),
    unplaced,
    counts.all,
    targets,
  )
  proof reachable_is_in_use(memory, counts.all)
  u32(live)
}

// Undoes each chain, and ranks its object.
fn rank(
  edit memory: Memory,
  counts: Counts,
  edit ranking: Ranking,
  edit threads: ProofOnly<Threads>,
  targets: ProofOnly<List<u32>>,
) {
  proved require is_counted(memory, counts.all, threads, targets)

  claim memory.layout() == (old memory).layout() and memory.words == old threads.plain
  claim ranking.places() == (old ranking).places()
  claim are_tallies_of(ranking.offered, counts.all, targets, counts.all.size)
  claim are_best_of(ranking.kept(), ranking.offered, ranking.places())
  claim every j, later in ranking.kept() {
    every i in 0..j { ranking.kept()[i].comes_before(later) }
  }

  ranking.clear()
  var from: u32 = 0
  while counts.next_large(from) is some(object) {
    invariant from <= memory.objects and every other in 0..memory.objects {
      threads.length(other) == if other < from { 0 } else { (old threads).length(other) }
    }

    invariant are_tallies_of(ranking.offered, counts.all, targets, from)
    decreases memory.objects - from

    total = max_small + unthread(edit memory, object, edit threads)
    tally = Tally { object: object_at(object), references: total }
    ranking.offer(tally)
    from = object + 1
  }

  proof all_is_put_back(memory, threads)
  ranking.finish()
}

// Gives each winner a place in the empty table.
fn place(edit counts: Counts, winners: [Tally]) {
  proved require counts.placed() == 0
    and winners.size <= counts.places()
    and can_be_placed(winners, counts.all)

  claim counts.places() == (old counts).places() and are_placed(winners, old counts.all, counts.all)
  claim counts.placed() == winners.size

  for at, winner in winners {
    invariant counts.places() == (old counts).places() and counts.placed() == at
    invariant are_placed(winners[..at], old counts.all, counts.all)

    proof next_is_placed(winners, at, old counts.all, counts.all)
    counts.unstick(winner.object.index, winner.references)
  }
}

// Counts every reference that the variables can reach, and returns how many objects they lead to.
// It leaves the references after each object's sixth in chains.
fn count_reachable(
  edit memory: Memory,
  edit counts: Counts,
  edit threads: ProofOnly<Threads>,
) -> Int {
  spec start = old memory

  proved require is_traceable(memory, counts.all) and threads == no_threads(memory)

  claim memory.layout() == start.layout() and counts.places() == (old counts).places()
  claim threads.plain == start.words
    and is_counted(memory, counts.all, threads, targets_of(start, counts.all))
  claim every object, count in counts.all { count is :free or is_reachable(start, object) }
  claim result == counts.all.size - free_in(counts.all)

  counts.clear()
  var live = 0
  var seen: ProofOnly<List<u32>> = proof_only(memory.words.map(_ => nil))
  proof counting_starts(memory, counts.all, threads, seen)
  for slot in memory.first_variable()..memory.words.size {
    invariant memory.layout() == start.layout() and counts.places() == (old counts).places()
    invariant threads.plain == start.words and is_counted(memory, counts.all, threads, seen)
    invariant is_settled(start, counts.all, seen, slot)
    invariant live == counts.all.size - free_in(counts.all)

    spec (counts_before, seen_before) = (counts.all, seen)
    proof variable_is_new(start, counts.all, seen, slot)
    found = count_reference(edit memory, edit counts, slot, edit threads, edit seen)
    proof variable_is_counted(start, counts_before, counts.all, seen_before, slot)
    if found is some(root) {
      live += walk(
        edit memory,
        edit counts,
        root,
        edit threads,
        edit seen,
        proof_only(start),
        proof_only(slot + 1),
      )
    }
  }

  proof counting_ends(start, counts.all, seen)
  live
}

// Counts the fields of a newly found object, and of each new object that they lead to. Returns how
// many objects that was.
fn walk(
  edit memory: Memory,
  edit counts: Counts,
  root: u32,
  edit threads: ProofOnly<Threads>,
  edit seen: ProofOnly<List<u32>>,
  start: ProofOnly<Memory>,
  variable: ProofOnly<Int>,
) -> Int {
  spec layout = start.layout()

  proved require memory.layout() == layout and has_only_objects(start)
  proved require threads.plain == start.words and is_counted(memory, counts.all, threads, seen)
  proved require is_scanning(start, counts.all, seen, variable, [], root, layout.first_field(root))

  claim memory.layout() == layout and counts.places() == (old counts).places()
  claim threads.plain == start.words and is_counted(memory, counts.all, threads, seen)
  claim is_settled(start, counts.all, seen, variable)
  claim result == free_in(old counts.all) - free_in(counts.all) + 1

  // `back` is the field that led to `object`. For now, it holds the field that led to its own
  // object.
  var object = root, extent = memory.extent(root), slot = extent.first_field, back = nil, found = 1
  spec var path: List<Int> = []
  loop {
    invariant memory.layout() == layout and counts.places() == (old counts).places()

    // Each reference that the walk has seen is in a count or a chain.
    invariant is_counted(memory, counts.all, threads, seen)
    invariant is_scanning(start, counts.all, seen, variable, path, object, slot)
    invariant is_reversed(start, threads, path, object) and back == (path.last() else nil)
    invariant extent.end == layout.end(object)
    invariant found == free_in(old counts.all) - free_in(counts.all) + 1
    decreases (free_in(counts.all), path.size, layout.end(object) - slot)

    spec (counts_before, seen_before, threads_before) = (counts.all, seen, threads)
    if slot == extent.end {
      proof object_is_finished(start, counts.all, seen, variable, path, object)
      proof goes_up(start, threads, path, object)
      if back == nil { return found }
      field = back
      back = swap_field(edit memory, field, object, edit threads, proof_only(counts.all), seen)
      object = memory.owner(field)
      extent = memory.extent(object)
      slot = field + 1
      spec path = path[..path.size - 1]
      continue
    }

    proof field_is_new(start, counts.all, seen, variable, path, object, slot)
    proof field_is_plain(start, threads, path, object, slot)
    reached = count_reference(edit memory, edit counts, slot, edit threads, edit seen)
    proof field_is_counted(
      start, counts_before, counts.all, seen_before, variable, path, object, slot,
    )
    proof path_is_untouched(start, threads_before, threads, path, object, slot)
    if reached is some(child) {
      proof goes_down(start, threads, path, object, slot)
      _ = swap_field(edit memory, slot, back, edit threads, proof_only(counts.all), seen)
      spec path = path + [slot]
      back = u32(slot)
      object = child
      extent = memory.extent(child)
      slot = extent.first_field
      found += 1
    } else {
      slot += 1
    }
  }
}

// Borrows a field that's in no chain, or gives it back. Returns what it held.
fn swap_field(
  edit memory: Memory,
  field: Size,
  word: u32,
  edit threads: ProofOnly<Threads>,
  counts: ProofOnly<List<Count>>,
  seen: ProofOnly<List<u32>>,
) -> u32 {
  proved require is_counted(memory, counts, threads, seen)
  proved require memory.layout().is_field(field) and not threads.has(field)

  claim memory.layout() == (old memory).layout() and is_counted(memory, counts, threads, seen)
  claim threads == (old threads).with_word(field, word) and result == (old threads).plain[field]

  previous = replace(edit memory.words[field], word)
  threads = proof_only(threads.with_word(field, word))
  previous
}

// Counts the reference in a slot, if it has one. Returns its target if this is the first to reach
// it.
fn count_reference(
  edit memory: Memory,
  edit counts: Counts,
  slot: Size,
  edit threads: ProofOnly<Threads>,
  edit seen: ProofOnly<List<u32>>,
) -> u32? {
  spec word = (old threads).plain[slot]

  proved require is_counted(memory, counts.all, threads, seen)
  proved require memory.layout().is_place(slot) and seen[slot] == nil
  proved require word == nil or word < memory.objects

  claim memory.layout() == (old memory).layout() and counts.places() == (old counts).places()
  claim is_counted(memory, counts.all, threads, seen)
  claim seen == (old seen).with_item_at(slot, word) and threads.plain == old threads.plain
  claim takes_into_use(old counts.all, counts.all, word)
  claim result == if is_new(old counts.all, word) { word } else { none }
  claim free_in(counts.all) == free_in(old counts.all) - Int(result is not none)
  claim result is none or not threads.has(slot)
  claim every other in 0..seen.size {
    other == slot or threads.has(other) == (old threads).has(other)
  }

  proof reads_plainly(memory, threads, slot)
  target = memory.words[slot]
  if target == nil { return none }

  earlier = counts.recount(target)
  if earlier >= max_small {
    thread(edit memory, target, slot, is_earliest: earlier == max_small, edit threads)
  }

  proof references_change(seen, slot, target)
  seen = proof_only(seen.with_item_at(slot, target))
  if earlier == 0 { target } else { none }
}
