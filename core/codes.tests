// Fifty objects take two whole words and part of a third.
type Object = u32 where it < 50

test "packed codes behave like a list of numbers" (start: Code, writes: List<(Object, Code)>) {
  var codes = Codes.new(50), plain = List.filled(50, Int(start))
  for object in 0..50 { codes.set(u32(object), start) }
  for (object, code) in writes {
    codes.set(object, code)
    plain[object] = code
  }

  expect List.filled_by(50, object => Int(codes.get(u32(object)))) == plain

  for from in 0..=50 {
    expect codes.next_maximum(u32(from)).map(object => object - from) == plain[from..].find(7)
    expect codes.next_zero(u32(from)).map(object => object - from) == plain[from..].find(0)
    for to in from..=50 {
      expect codes.zeros_between(u32(from), u32(to)) == plain[from..to].count(code => code == 0)
    }
  }
}

test "the unused end of the last word is never offered as an object" {
  size = u32(each(0, 1, 20, 21, 22, 42))
  var codes = Codes.new(size)
  for object in 0..size {
    expect codes.next_zero(object) == object
    codes.set(object, 1)
  }

  expect codes.next_zero(0) is none
}

test "clearing sets every code to 0" {
  var codes = Codes.new(50)
  codes.set(49, 7)
  codes.clear()
  expect codes.get(49) == 0
}
