import ./examples { dash, ids_at, lesson_of }

test "a move and an erasure that a removed stroke shared still happen to the other stroke" {
  both = [1, 2].map(id => dash(id, id * 100, erased_at: 500, moves: [(300, 40)]))
  tidy = lesson_of(both).without([1])
  expect [150, 250, 500].map(time => ids_at(tidy, time)) == [[], [2], []]
  expect tidy.board_at(300)[0].line.map(spot => spot.x) == [140, 190]
}

test "removing a stroke that isn't there changes nothing" {
  lesson = lesson_of([dash(1, 100)], [200])
  expect lesson.without([7]) == lesson and lesson.without([]) == lesson
}
