// Why the table ends up with the most referenced objects, and their true counts.

part of recount

spec fn are_without_table(counts: [Count], targets: [u32]) -> Bool {
  counts.size <= nil
    and (every target in targets { target == nil or target < counts.size })
    and every object, count in counts { count == without_table(references(targets, object)) }
}

// There's a true tally for each stuck object before `end`, and for no other.
spec fn are_tallies_of(tallies: [Tally], counts: [Count], targets: [u32], end: Int) -> Bool {
  opaque
  (every tally in tallies {
    tally.object.index < end
      and counts.get(tally.object.index) == :stuck
      and tally.references == references(targets, tally.object.index)
  })
    and every object, count in counts {
      object >= end or count is not :stuck or any tally in tallies { tally.object.index == object }
    }
}

spec fn can_be_placed(winners: [Tally], counts: [Count]) -> Bool {
  winners.all_distinct(winner => winner.object.index) and every winner in winners {
    counts.get(winner.object.index) == :stuck and winner.references >= 7
  }
}

// The winners' counts have gone from stuck to spilled, and no other has changed.
spec fn are_placed(winners: [Tally], before: [Count], counts: [Count]) -> Bool {
  counts.size == before.size
    and free_in(counts) == free_in(before)
    and (every winner in winners {
      counts.get(winner.object.index) == :spilled(winner.references)
    })
    and every object, count in counts {
      count == before[object] or any winner in winners { winner.object.index == object }
    }
}

proof fn next_is_placed(winners: [Tally], at: Int, before: [Count], counts: [Count]) {
  require 0 <= at < winners.size,
    can_be_placed(winners, before),
    are_placed(winners[..at], before, counts)

  object = winners[at].object.index
  claim counts.get(object) == :stuck
    and are_placed(
      winners[..at + 1],
      before,
      counts.with_item_at(object, :spilled(winners[at].references)),
    )
}

proof fn winners_are_stuck(
  winners: [Tally],
  tallies: [Tally],
  places: Int,
  counts: [Count],
  targets: [u32],
) {
  require are_without_table(counts, targets), are_tallies_of(tallies, counts, targets, counts.size)
  require are_best_of(winners, tallies, places)
  claim winners.size <= places and can_be_placed(winners, counts)
  claim counts.count(count => count is :spilled(_)) == 0
}

proof fn placing_is_right(
  winners: [Tally],
  tallies: [Tally],
  places: Int,
  before: [Count],
  counts: [Count],
  targets: [u32],
) {
  require are_without_table(before, targets), are_tallies_of(tallies, before, targets, before.size)
  require are_best_of(winners, tallies, places), are_placed(winners, before, counts)
  require every j, later in winners {
    every i in 0..j { winners[i].comes_before(later) }
  }

  claim every object, count in counts { (count is :free) == (before[object] is :free) }
  claim are_true(counts, targets)
  claim are_most_referenced(winners, counts, targets, places)
}
