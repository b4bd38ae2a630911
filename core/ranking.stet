// Picks the most referenced objects out of any number, in memory for just the winners.

part proofs/ranking

import ./handles { Object, object_at }

// An object, and the exact number of references to it.
pub data Tally { object: Object, references: u32 }

// More references come first, and then the lower index.
pub spec fn Tally.comes_before(self, other: Tally) -> Bool {
  if @references == other.references {
    @object.index < other.object.index
  } else {
    @references > other.references
  }
}

// Until it's sorted, the first `size` tallies are a binary heap with the weakest on top.
pub type Ranking {
  tallies: List<Tally>,
  size: Size,
  // Every tally that has been offered since the ranking was cleared.
  pub readonly offered: ProofOnly<List<Tally>>,
}
  claim @size <= @tallies.size and are_best_of(@tallies[..@size], @offered, @tallies.size)

pub spec fn Ranking.places(self) -> Int { @tallies.size }

pub spec fn Ranking.kept(self) -> [Tally] { @tallies[..@size] }

pub spec fn Ranking.takes_offers(self) -> Bool { is_heap(@kept()) }

// The winners are different objects that were offered. A tally is only left out if every place has
// gone to one that comes before it.
pub spec fn are_best_of(winners: [Tally], offered: [Tally], places: Int) -> Bool {
  opaque
  winners.size == min(places, offered.size)
    and winners.all_distinct(winner => winner.object.index)
    and (every winner in winners { offered.has(winner) })
    and every tally in offered {
      winners.has(tally)
        or (winners.size == places and every winner in winners { winner.comes_before(tally) })
    }
}

pub fn Ranking.new(places: Size) -> Ranking {
  claim result.places() == places and result.kept().is_empty()

  tallies = List.filled(places, Tally { object: object_at(0), references: 0 })
  Ranking { tallies, size: 0, offered: proof_only([]) }
}

pub fn Ranking.clear(edit self) {
  claim @places() == (old self).places() and @offered.is_empty() and @takes_offers()

  @size = 0
  @offered = proof_only([])
}

// Keeps a tally if there's room, or if it outranks the weakest so far.
pub fn Ranking.offer(edit self, tally: Tally) {
  proved require @takes_offers()
  proved require every earlier in @offered { earlier.object.index != tally.object.index }

  claim @places() == (old self).places() and @offered == old @offered + [tally] and @takes_offers()

  spec before = @tallies[..@size]
  proof top_is_weakest(before)
  if @size < @tallies.size {
    @size += 1
    add(edit @tallies[..@size], tally)
    proof adding_keeps_best(before, @tallies[..@size], @offered, @tallies.size, tally)
  } else if @size > 0 and outranks(tally, @tallies[0]) {
    replace_weakest(edit @tallies[..@size], tally)
    proof replacing_keeps_best(before, @tallies[..@size], @offered, tally)
  }

  @offered = proof_only(@offered + [tally])
}

// Puts the most referenced first. Nothing more can be offered until the ranking is cleared.
pub fn Ranking.finish(edit self) {
  proved require @takes_offers()

  claim @places() == (old self).places() and @offered == old @offered
  claim every j, later in @kept() {
    every i in 0..j { @kept()[i].comes_before(later) }
  }

  spec before = @tallies[..@size]
  sort(edit @tallies[..@size])
  proof order_is_ignored(before, @tallies[..@size], @offered, @tallies.size)
}

pub fn Ranking.winners(self) -> [Tally] {
  claim result == @kept()

  @tallies[..@size]
}

pub fn Ranking.bytes(self) -> Int { @tallies.size * 8 }

fn outranks(a: Tally, b: Tally) -> Bool {
  a.references > b.references or (a.references == b.references and a.object.index < b.object.index)
}

// A heapsort, which moves the weakest that's left to the back.
fn sort(edit heap: [Tally]) {
  proved require is_heap(heap)

  claim is_permutation(heap, old heap)
  claim every j, later in heap {
    every i in 0..j { not later.comes_before(heap[i]) }
  }

  var left = heap.size
  while left > 1 {
    invariant 0 <= left <= heap.size and is_heap(heap[..left]) and is_sorted_from(heap, left)

    spec before = heap
    left -= 1
    last = heap[left]
    heap[left] = heap[0]
    replace_weakest(edit heap[..left], last)
    proof sorting_goes_on(before, heap, left)
  }
}

// The last of `heap` is a spare place, which the tally takes or trades for one nearer the top.
fn add(edit heap: [Tally], tally: Tally) {
  spec last = old heap.size - 1

  proved require last >= 0 and is_heap(heap[..last])

  claim is_heap(heap) and is_permutation(heap, (old heap)[..last] + [tally])

  var at = heap.size - 1
  while at > 0 and outranks(heap[(at - 1) / 2], tally) {
    // With the tally in the hole at `at`, only it and its parent may be out of order.
    invariant 0 <= at < heap.size and is_rising(heap.with_item_at(at, tally), at)

    heap[at] = heap[(at - 1) / 2]
    at = (at - 1) / 2
  }

  heap[at] = tally
}

fn replace_weakest(edit heap: [Tally], tally: Tally) {
  proved require heap.size > 0 and is_heap(heap)

  claim is_heap(heap) and is_permutation(heap, (old heap).with_item_at(0, tally))

  var at = 0
  while 2 * at + 1 < heap.size {
    var weaker = 2 * at + 1
    if weaker + 1 < heap.size and outranks(heap[weaker], heap[weaker + 1]) { weaker += 1 }
    if outranks(heap[weaker], tally) { break }
    heap[at] = heap[weaker]
    at = weaker
  }

  heap[at] = tally
}
