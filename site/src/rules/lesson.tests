import ./examples { dash, ids_at, lesson_of }

test "a stroke shows from its first point until it's erased" {
  lesson = lesson_of([dash(1, 100, erased_at: 300), dash(2, 200)])
  expect [99, 100, 200, 299, 300].map(time => ids_at(lesson, time))
    == [[], [1], [1, 2], [1, 2], [2]]
}

test "a stroke grows as it's written, and then follows its moves" {
  lesson = lesson_of([dash(1, 100, moves: [(200, 30), (300, -20)])])
  across = [105, 110, 200, 300].map(time => lesson.board_at(time)[0].line.map(spot => spot.x))
  expect across == [[100], [100, 150], [130, 180], [80, 130]]
}

test "parts that don't fit together aren't a lesson" {
  expect Lesson.of("", 110, [dash(1, 100)], []) is not none
  expect Lesson.of("", 109, [dash(1, 100)], []) is none
  expect Lesson.of("", 500, [dash(1, 100), dash(1, 200)], []) is none
  expect Lesson.of("", 500, [], [Question { at: 501, text: "" }]) is none
  expect Lesson.of("", 500, [], [Question { at: 9, text: "" }, Question { at: 9, text: "" }])
    is none
}
