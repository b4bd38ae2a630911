fn Counts.add(edit self, object: u32, references: Int) {
  for _ in 0..references {
    @increment(object)
    @settle(object)
  }
}

test "a count spills at seven, comes back at six, and frees its object at zero" {
  var counts = Counts.new(3, 1)
  for n in 1..=300 {
    counts.increment(1)
    expect counts.get(1) == if n <= 6 { :small(n) } else { :spilled(n) }
  }

  for n in reverse 1..300 {
    expect not counts.decrement(1)
    expect counts.get(1) == if n <= 6 { :small(n) } else { :spilled(n) }
  }

  expect counts.decrement(1)
  expect counts.get(1) == :free
}

test "a count sticks when the table is full, and nothing moves it" {
  var counts = Counts.new(2, each(0, 1))
  counts.add(0, 7)
  counts.add(1, 9)
  for _ in 0..20 {
    expect not counts.decrement(1)
    expect counts.get(1) == :stuck
  }
}

test "a vacated place goes to the next count that spills, and not to one that's stuck" {
  var counts = Counts.new(3, 1)
  counts.add(0, 7)
  counts.add(1, 7)
  _ = counts.decrement(0)
  counts.add(1, 1)
  counts.add(2, 7)
  expect (counts.get(0), counts.get(1), counts.get(2)) == (:small(6), :stuck, :spilled(7))
}
