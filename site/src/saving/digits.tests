fn written(numbers: [Int]) -> Text {
  var text = ""
  for number in numbers { write(edit text, number) }
  text
}

fn read_all(text: Str) -> List<Int> {
  var reader = Reader(text), numbers = List<Int>()
  while not reader.is_done() { numbers.push(reader.next()) }
  numbers
}

expect written([0, -1, 15, -16, 16]) == "ABefgB"
expect read_all("g") fails Damaged {}
expect read_all("A!") fails Damaged {}
expect read_all("ggggggggB") fails Damaged {}

test "numbers read back as they were written" (numbers: List<i32>) {
  wide = numbers.map(number => Int(number))
  expect read_all(written(wide)) == wide
}

test "the largest numbers that fit read back, and the next are refused" {
  (least, most) = (-(2.pow(39)), 2.pow(39) - 1)
  expect read_all(written([least, most])) == [least, most]
  expect read_all(written([most + 1])) fails Damaged {}
  expect read_all(written([least - 1])) fails Damaged {}
}
