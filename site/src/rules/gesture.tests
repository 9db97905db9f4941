import ./examples { dash, ids_at, lesson_of }

// Visits one spot every ten ticks.
fn made(lesson: Lesson, tool: Tool, spots: [(Int, Int)], chosen: [Int] = []) -> Lesson {
  start = lesson.length + 10
  var gesture = Gesture(lesson, tool, chosen, Spot { x: spots[0].0, y: spots[0].1 }, start)
  for i, (x, y) in spots { gesture.follow(Spot { x, y }, start + 10 * i) }
  gesture.finish(start + 10 * spots.size)
}

// Dashes from x = 100 to 150, in the rows at 100, 200 and 300.
fn three_rows() -> Lesson { lesson_of([dash(10, 0), dash(20, 20), dash(30, 40)]) }

fn starts(lesson: Lesson) -> List<(Int, Int)> {
  last_board(lesson).map(mark => (mark.line[0].x, mark.line[0].y))
}

test "a tap of the pen is a dot" {
  expect made(Lesson(), :pen(:red), [(5, 6)]).strokes[0].points
    == [Point { spot: Spot { x: 5, y: 6 }, at: 10 }]
}

test "a quick eraser takes what it crosses between two events" {
  expect ids_at(made(three_rows(), :eraser, [(125, 20), (125, 250)]), 2000) == [30]
}

test "a gesture that touches nothing records nothing" {
  expect made(three_rows(), :eraser, [(800, 20), (900, 250)]) == three_rows()
  expect made(three_rows(), :mover, [(125, 100)]) == three_rows()
}

test "the mover takes the chosen strokes, or else the one under it" {
  expect starts(made(three_rows(), :mover, [(125, 150), (135, 155)], chosen: [10, 20]))
    == [(110, 105), (110, 205), (100, 300)]
  expect starts(made(three_rows(), :mover, [(125, 300), (135, 305)], chosen: [10, 20]))
    == [(100, 100), (100, 200), (110, 305)]
}

test "strokes stop together at the board's edge" {
  expect starts(made(three_rows(), :mover, [(125, 200), (1600, 0)], chosen: [10, 20]))
    == [(1550, 0), (1550, 100), (100, 300)]
}

test "a move ends where the pointer does, even if the clock stands still" {
  var gesture = Gesture(three_rows(), :mover, [], Spot { x: 125, y: 100 }, 0)
  gesture.follow(Spot { x: 130, y: 100 }, 0)
  expect starts(gesture.finish(0))[0] == (105, 100)
}

test "no gesture changes the past" (tool: Tool, spots: List<(u8, u8)>, time: u16) {
  after = made(three_rows(), tool, [(125, 100)] + spots.map(((x, y)) => (Int(x), Int(y))))
  expect after.board_at(time % 1001) == three_rows().board_at(time % 1001)
}
