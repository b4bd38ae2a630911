// Why a chain stays whole as a slot joins it or leaves it.

part of threads

spec fn pushed(threads: Threads, object: Int, slot: Int) -> Threads {
  require 0 <= object < threads.chains.size, 0 <= slot < threads.positions.size

  chain = threads.chains[object]
  Threads {
    plain: threads.plain,
    chains: threads.chains.with_item_at(object, chain + [slot]),
    positions: threads.positions.with_item_at(slot, chain.size),
  }
}

spec fn popped(threads: Threads, object: Int, slot: Int) -> Threads {
  require 0 <= object < threads.chains.size,
    0 <= slot < threads.positions.size,
    threads.length(object) > 0

  chain = threads.chains[object]
  Threads {
    plain: threads.plain,
    chains: threads.chains.with_item_at(object, chain[..chain.size - 1]),
    positions: threads.positions.with_item_at(slot, -1),
  }
}

proof fn threading_holds(before: Memory, after: Memory, threads: Threads, object: u32, slot: Int) {
  layout = before.layout()
  head = layout.head(object)

  require threads.describe(before), after.layout() == layout, object < layout.objects
  require object < threads.chains.size, 0 <= slot < threads.positions.size, head < layout.size
  require layout.is_place(slot), not threads.has(slot), threads.plain[slot] == object
  require after.words[slot] == before.words[head],
    after.words[head] == slot * 2 + Int(threads.length(object) == 0)
  require every other, word in after.words {
    other == slot or other == head or word == before.words[other]
  }

  claim pushed(threads, object, slot).describe(after)

  all_own_their_heads(layout)
}

proof fn latest_link(memory: Memory, threads: Threads, object: u32) {
  layout = memory.layout()

  require threads.describe(memory), object < layout.objects, threads.length(object) > 0

  claim memory.words.get(layout.head(object)) is some(link)
    and link / 2 == threads.chains[object][threads.length(object) - 1]
    and layout.is_place(link / 2)
    and link / 2 < threads.positions.size
    and (link % 2 == 1) == (threads.length(object) == 1)
}

proof fn unthreading_holds(
  before: Memory,
  after: Memory,
  threads: Threads,
  object: u32,
  slot: Int,
) {
  layout = before.layout()
  head = layout.head(object)

  require threads.describe(before), after.layout() == layout, object < layout.objects
  require threads.length(object) > 0,
    0 <= slot < threads.positions.size,
    slot < layout.size,
    head < layout.size
  require slot == threads.chains[object][threads.length(object) - 1]
  require after.words[head] == before.words[slot], after.words[slot] == object
  require every other, word in after.words {
    other == slot or other == head or word == before.words[other]
  }

  claim popped(threads, object, slot).describe(after)

  all_own_their_heads(layout)
}
