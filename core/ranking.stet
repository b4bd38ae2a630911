// Picks the most referenced objects out of any number, in memory for just the winners.

import sorted
import ./handles { Object, object_at }

// An object, and the exact number of references to it.
pub data Tally { object: Object, references: u32 }

// Until it's sorted, the first `size` tallies are a binary heap with the weakest on top.
pub type Ranking { tallies: List<Tally>, size: Size }

pub fn Ranking.new(places: Size) -> Ranking {
  Ranking { tallies: List.filled(places, Tally { object: object_at(0), references: 0 }), size: 0 }
}

pub fn Ranking.clear(edit self) { @size = 0 }

// Keeps a tally if there's room, or if it outranks the weakest so far.
pub fn Ranking.offer(edit self, tally: Tally) {
  if @size < @tallies.size {
    @add(tally)
  } else if @size > 0 and outranks(tally, @tallies[0]) {
    @replace_weakest(tally)
  }
}

// Puts the most referenced first. Nothing more can be offered until the ranking is cleared.
pub fn Ranking.finish(edit self) { sorted.sort_unstable(edit @tallies[..@size], outranks) }

pub fn Ranking.winners(self) -> [Tally] { @tallies[..@size] }

pub fn Ranking.bytes(self) -> Int { @tallies.size * 8 }

fn outranks(a: Tally, b: Tally) -> Bool {
  a.references > b.references or (a.references == b.references and a.object.index < b.object.index)
}

fn Ranking.add(edit self, tally: Tally) {
  var at = @size
  while at > 0 and outranks(@tallies[(at - 1) / 2], tally) {
    @tallies[at] = @tallies[(at - 1) / 2]
    at = (at - 1) / 2
  }

  @tallies[at] = tally
  @size += 1
}

fn Ranking.replace_weakest(edit self, tally: Tally) {
  var at = 0
  while 2 * at + 1 < @size {
    var weaker = 2 * at + 1
    if weaker + 1 < @size and outranks(@tallies[weaker], @tallies[weaker + 1]) { weaker += 1 }
    if outranks(@tallies[weaker], tally) { break }
    @tallies[at] = @tallies[weaker]
    at = weaker
  }

  @tallies[at] = tally
}
