import ./examples { dash, lesson_of }

test "questions are kept in order, and a second one at a moment takes the next free tick" {
  lesson = lesson_of([], [100, 300, 301, 1000])
    .with_question(Question { at: 200, text: "New" })
    .with_question(Question { at: 300, text: "Next" })
    .with_question(Question { at: 1000, text: "Last" })
  expect lesson.questions.map(question => "{question.at} {question.text}") == [
    "100 Why 100?",
    "200 New",
    "300 Why 300?",
    "301 Why 301?",
    "302 Next",
    "1000 Why 1000?",
    "1001 Last",
  ]
  expect lesson.length == 1001
  expect lesson.without_question(200).questions.map(question => question.at)
    == [100, 300, 301, 302, 1000, 1001]
}

test "a question waits for the pen to lift" {
  lesson = lesson_of([dash(1, 100)])
  expect [99, 100, 109, 110, 111].map(time => lesson.pen_lift_from(time))
    == [99, 110, 110, 110, 111]
}
