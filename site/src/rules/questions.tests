import ./examples { dash, lesson_of }

test "questions are kept in order, and a second one at a moment rewords the first" {
  lesson = lesson_of([], [100, 300])
    .with_question(Question { at: 200, text: "New" })
    .with_question(Question { at: 300, text: "Better" })
  expect lesson.questions.map(question => question.text) == ["Why 100?", "New", "Better"]
  expect lesson.without_question(200).questions.map(question => question.at) == [100, 300]
}

test "a question waits for the pen to lift" {
  lesson = lesson_of([dash(1, 100)])
  expect [99, 100, 109, 110, 111].map(time => lesson.pen_lift_from(time))
    == [99, 110, 110, 110, 111]
}
