// Chains of references that are threaded through the heap's own words, as in Jonkers's compactor.
//
// An object's head links to the latest slot in its chain, that slot to the one before, and the
// earliest holds the head's data.

part proofs/threads

import ./layout { all_own_their_heads }
import ./memory { Memory }

// What a proof remembers of the chains.
pub spec data Threads {
  plain: List<u32>,         // What the words would be with every chain undone.
  chains: List<List<Int>>,  // Each object's slots, earliest first.
  positions: List<Int>,     // Where each slot is in its chain, or -1 if it's in none.
}

pub spec fn Threads.length(self, object: Int) -> Int {
  if 0 <= object < @chains.size { @chains[object].size } else { 0 }
}

pub spec fn Threads.has(self, slot: Int) -> Bool {
  0 <= slot < @positions.size and @positions[slot] >= 0
}

pub spec fn Threads.with_word(self, slot: Int, word: u32) -> Threads {
  require 0 <= slot < @plain.size

  Threads { ..self, plain: @plain.with_item_at(slot, word) }
}

// Whether these chains are the ones that are in the words.
pub spec fn Threads.describe(self, memory: Memory) -> Bool {
  opaque

  claim if result { memory.layout().fits() and @plain.size == memory.words.size }

  layout = memory.layout()
  layout.fits()
    and @plain.size == layout.size
    and @positions.size == layout.size
    and @chains.size == layout.objects
    and (every object, chain in @chains {
      memory.words.get(layout.head(object)) is some(head)
        and head == link_to(chain, chain.size, @plain[layout.head(object)])
    })
    and (every object, chain in @chains {
      every position, slot in chain {
        layout.is_place(slot)
          and slot >= 0
          and @plain[slot] == object
          and @positions[slot] == position
          and memory.words[slot] == link_to(chain, position, @plain[layout.head(object)])
      }
    })
    and every slot, position in @positions {
      if position >= 0 {
        @plain[slot] < @chains.size
          and position < @chains[@plain[slot]].size
          and @chains[@plain[slot]][position] == slot
      } else {
        memory.words[slot] == @plain[slot]
          or (slot < layout.first_variable() and slot == layout.head(layout.owner(slot)))
      }
    }
}

// The word that stands for the first `length` slots of a chain.
spec fn link_to(chain: [Int], length: Int, data: u32) -> Int {
  require 0 <= length <= chain.size

  if length == 0 { data } else { chain[length - 1] * 2 + Int(length == 1) }
}

pub spec fn no_threads(memory: Memory) -> Threads {
  claim result.plain == memory.words
  claim every object: u32 { result.length(object) == 0 }
  claim every slot in 0..memory.words.size { not result.has(slot) }
  claim if memory.layout().fits() { result.describe(memory) } by {
    all_own_their_heads(memory.layout())
  }

  Threads {
    plain: memory.words,
    chains: range_list(0, memory.objects).map(_ => List<Int>()),
    positions: range_list(0, memory.words.size).map(_ => -1),
  }
}

// Adds a slot that refers to an object to that object's chain. Data can look like any link, so a
// link's lowest bit says whether its slot holds the data.
pub fn thread(
  edit memory: Memory,
  object: u32,
  slot: Size,
  is_earliest: Bool,
  edit threads: ProofOnly<Threads>,
) {
  proved require threads.describe(memory) and object < memory.objects
  proved require memory.layout().is_place(slot)
    and not threads.has(slot)
    and threads.plain[slot] == object
  proved require is_earliest == (threads.length(object) == 0)

  claim never panics
  claim memory.layout() == (old memory).layout() and threads.describe(memory)
  claim threads.plain == old threads.plain
  claim every other: u32 {
    threads.length(other) == (old threads).length(other) + Int(other == object)
  }

  claim every other in 0..memory.words.size {
    threads.has(other) == ((old threads).has(other) or other == slot)
  }

  link = u32(slot * 2 + Int(is_earliest))
  head = memory.head(object)
  memory.words[slot] = replace(edit memory.words[head], link)
  proof threading_holds(old memory, memory, threads, object, slot)
  threads = proof_only(pushed(threads, object, slot))
}

// Restores an object's data and the slots in its chain. Returns how many slots there were.
pub fn unthread(edit memory: Memory, object: u32, edit threads: ProofOnly<Threads>) -> u32 {
  proved require threads.describe(memory)
    and object < memory.objects
    and 0 < threads.length(object) <= 1 << 31

  claim never panics
  claim terminates
  claim memory.layout() == (old memory).layout() and threads.describe(memory)
  claim threads.plain == old threads.plain and result == (old threads).length(object)
  claim every other: u32 {
    threads.length(other) == if other == object { 0 } else { (old threads).length(other) }
  }

  head = memory.head(object)
  var length: u32 = 0
  loop {
    invariant every other: u32 {
      threads.length(other)
        == (old threads).length(other) - if other == object { length } else { 0 }
    }

    decreases (1 << 31) - length

    spec before = memory
    proof latest_link(memory, threads, object)
    link = memory.words[head]
    memory.words[head] = replace(edit memory.words[link / 2], object)
    proof unthreading_holds(before, memory, threads, object, link / 2)
    threads = proof_only(popped(threads, object, link / 2))
    length += 1
    if link % 2 == 1 { return length }
  }
}

// A variable or a field that's in no chain can be read as usual.
pub proof fn reads_plainly(memory: Memory, threads: Threads, slot: Int) {
  require threads.describe(memory), memory.layout().is_place(slot), not threads.has(slot)
  claim memory.words[slot] == threads.plain[slot]
}

pub proof fn all_is_put_back(memory: Memory, threads: Threads) {
  require threads.describe(memory),
    every object in 0..memory.objects { threads.length(object) == 0 }
  claim memory.words == threads.plain
}
