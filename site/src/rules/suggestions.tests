import ./examples { Act, acted_out, dash, lesson_of }

test "a silence is four seconds with no writing, move, erasure or question" {
  lesson =
    lesson_of([dash(1, 399, erased_at: 1300, moves: [(809, 5)])], questions: [1500], length: 2000)
  expect silences_of(lesson).map(silence => (silence.from, silence.to))
    == [(459, 759), (859, 1250), (1550, 1950)]
  expect without_silences(lesson).length == 2000 - 300 - 391 - 400
}

test "cutting the silences loses no writing, and leaves no silence" (acts: List<Act>) {
  lesson = acted_out(acts)
  shorter = without_silences(lesson)
  expect shorter.strokes.size == lesson.strokes.size and silences_of(shorter).is_empty()
  expect shorter.board_at(shorter.length) == lesson.board_at(lesson.length)
}

test "a slip is soon erased, and isn't asked about or wiped with the board" {
  slips = [
    dash(1, 100, erased_at: 1600),
    dash(2, 2000, erased_at: 3501),
    dash(3, 4000, erased_at: 4200),
  ]
  wiped = [4, 5, 6].map(id => dash(id, 5000 + id * 20, erased_at: 5500))
  lesson = lesson_of(slips + wiped, questions: [4100], length: 6000)
  expect slips_of(lesson).map(slip => (slip.seen_at, slip.ids())) == [(1599, [1])]
}
