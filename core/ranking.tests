// With so few values, ties are common.
type References = u32 where 7 <= it <= 12
type Places = Int where 0 <= it <= 9

test "the winners are the start of a stable sort" (places: Places, rounds: List<List<References>>) {
  var ranking = Ranking.new(places)
  for round in rounds {
    tallies =
      List.filled_by(round.size, at => Tally { object: object_at(u32(at)), references: round[at] })
    ranking.clear()
    for tally in tallies { ranking.offer(tally) }
    ranking.finish()
    most_first = tallies.sorted_by(tally => -Int(tally.references))
    expect ranking.winners() == most_first.first_items(places)
  }
}
