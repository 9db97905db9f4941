import ../rules/stills { stills_of }

test "the sample has a page of each kind" {
  lesson = sample_lesson("Pythagoras", ["First?", "Second?"])
  expect lesson.questions.map(question => question.text) == ["First?", "Second?"]
  expect stills_of(lesson).map(still => still.reason.name)
    == ["question", "big_erasure", "question", "ending"]
}
