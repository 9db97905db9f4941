fn written(numbers: [Int]) -> Text {
  var text = ""
  for number in numbers { write(edit text, number) }
  text
}

fn read_all(text: Str) -> List<Int> {
  var reader = Reader(text), numbers = List<Int>()
  while not reader.is_done() { numbers.push(reader.next()) }
  numbers
}

expect written([0, -1, 15, -16, 16]) == "ABefgB"
expect read_all("g") fails Damaged {}
expect read_all("A!") fails Damaged {}
expect read_all("ggggggggB") fails Damaged {}

test "numbers read back as they were written" (numbers: List<i32>) {
  wide = numbers.map(number => Int(number))
  expect read_all(written(wide)) == wide
}
