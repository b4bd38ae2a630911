type Few = Int where 0 <= it <= 3

test "the objects of any kinds fill the words in order, with no gaps" (
  first: (Few, Few, Few),
  others: List<(Few, Few, Few)>,
) {
  kinds = ([first] + others).map(((objects, fields, extra)) => {
    Kind { objects, reserve: 0, fields, data_words: 1 + extra }
  })

  memory = try Memory.new(kinds, 2)
  var object: u32 = 0, slot = 0
  for number, kind in kinds {
    for _ in 0..kind.objects {
      end = slot + kind.data_words + kind.fields
      expect memory.kind_of(object) == number and memory.head(object) == slot
      expect memory.extent(object)
        == Extent { head: slot, first_field: slot + kind.data_words, end }
      for word in slot..end { expect memory.owner(u32(word)) == object }
      object += 1
      slot = end
    }
  }

  expect memory.objects == object and memory.first_variable() == slot and memory.variables() == 2
}
