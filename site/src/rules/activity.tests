import ./examples { dash, lesson_of }

test "each action is counted in the stretch where it happens" {
  lesson = lesson_of([dash(1, 245, erased_at: 1000, moves: [(600, 5)]), dash(2, 300)])
  expect stretches_of(lesson, 4) == [
    Stretch { points: 1 },
    Stretch { points: 3 },
    Stretch { has_move: true },
    Stretch { erased: 1 },
  ]
}

expect ruler_times(0) == [0]
expect ruler_times(11_500) == [0, 1500, 3000, 4500, 6000, 7500, 9000, 10_500]

test "a ruler is never crowded" (length: u32) { expect ruler_times(length).size <= 8 }
