import ./examples { Act, acted_out, lesson_of, three_boards }

fn numbers(lesson: Lesson) -> List<(Time, Int?)> {
  pages_of(lesson).map(page => (page.still.at, page.number))
}

test "a page that's left out keeps its place, and the others are numbered without it" {
  expect numbers(three_boards()) == [(949, 1), (1949, 2), (2300, 3)]
  one_out = with_page(three_boards(), 1949, false)
  expect numbers(one_out) == [(949, 1), (1949, none), (2300, 2)]
  two_out = with_page(one_out, 949, false)
  expect numbers(two_out) == [(949, none), (1949, none), (2300, 1)]
  expect with_page(two_out, 949, true) == one_out
  expect with_page(one_out, 1949, true) == three_boards()
}

test "a page with a question under it is in, whether it's the question's own or a shared one" {
  lesson = three_boards(left_out: [949, 1450, 1949, 2300], questions: [700, 1450])
  expect numbers(lesson) == [(949, 1), (1450, 2), (1949, none), (2300, none)]
  expect numbers(with_page(lesson_of([], [500]), 500, false)) == [(500, 1)]
}

test "with all that can be left out, each question is still under its board" (acts: List<Act>) {
  var lesson = acted_out(acts)
  for page in pages_of(lesson) { lesson = with_page(lesson, page.still.at, false) }
  pages_in = pages_of(lesson).filter(page => page.is_in())
  expect pages_in.all(page => not page.questions.is_empty())
  expect pages_in.flat_map(page => page.questions.map(question => (question, page.still.marks)))
    == lesson.questions.map(question => (question, lesson.board_at(question.at)))
}
