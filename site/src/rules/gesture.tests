import ./examples { dash, ids_at, lesson_of }

// Visits one spot every ten ticks.
fn made(lesson: Lesson, tool: Tool, spots: [(Int, Int)], chosen: [Int] = []) -> Lesson {
  start = lesson.length + 10
  var gesture = Gesture(lesson, tool, chosen, Spot { x: spots[0].0, y: spots[0].1 }, start)
  for i, (x, y) in spots { gesture.follow(Spot { x, y }, start + 10 * i) }
  gesture.finish(start + 10 * spots.size)
}

// Dashes from x = 100 to 150, in the rows at 100, 200 and 300.
fn three_rows() -> Lesson { lesson_of([dash(10, 0), dash(20, 20), dash(30, 40)]) }

fn starts(lesson: Lesson) -> List<(Int, Int)> {
  last_board(lesson).map(mark => (mark.line[0].x, mark.line[0].y))
}

test "a tap of the pen is a dot" {
  expect made(Lesson(), :pen(:red), [(5, 6)]).strokes[0].points
    == [Point { spot: Spot { x: 5, y: 6 }, at: 10 }]
}

test "a quick eraser takes what it crosses between two events" {
  expect ids_at(made(three_rows(), :eraser, [(125, 20), (125, 250)]), 2000) == [30]
}

test "a gesture that touches nothing records nothing" {
  expect made(three_rows(), :eraser, [(800, 20), (900, 250)]) == three_rows()
  expect made(three_rows(), :mover, [(125, 100)]) == three_rows()
}

test "the mover takes the chosen strokes, or else the one under it" {
  expect starts(made(three_rows(), :mover, [(125, 150), (135, 155)], chosen: [10, 20]))
    == [(110, 105), (110, 205), (100, 300)]
  expect starts(made(three_rows(), :mover, [(125, 300), (135, 305)], chosen: [10, 20]))
    == [(100, 100), (100, 200), (110, 305)]
}

test "strokes stop together at the board's edge" {
  expect starts(made(three_rows(), :mover, [(125, 200), (1600, 0)], chosen: [10, 20]))
    == [(1550, 0), (1550, 100), (100, 300)]
}

test "a move ends where the pointer does, even if the clock stands still" {
  var gesture = Gesture(three_rows(), :mover, [], Spot { x: 125, y: 100 }, 0)
  gesture.follow(Spot { x: 130, y: 100 }, 0)
  expect starts(gesture.finish(0))[0] == (105, 100)
}

test "no gesture changes the past" (tool: Tool, spots: List<(u8, u8)>, time: u16) {
  after = made(three_rows(), tool, [(125, 100)] + spots.map(((x, y)) => (Int(x), Int(y))))
  expect after.board_at(time % 1001) == three_rows().board_at(time % 1001)
}

// A path that starts on the middle dash, and goes anywhere on the board.
fn from_the_middle(spots: [Spot]) -> List<(Int, Int)> {
  [(125, 200)] + spots.map(spot => (spot.x, spot.y))
}

test "wherever the mover goes, its strokes end up under it together, and no other moves" (
  spots: List<Spot>,
) {
  path = from_the_middle(spots)
  after = made(three_rows(), :mover, path, chosen: [10, 20])

  // The two dashes reach from 100 to 150 across, and from 100 to 200 down.
  (x, y) = path[path.size - 1]
  (dx, dy) = ((x - 125).clamp(-100, 1450), (y - 200).clamp(-100, 700))
  expect starts(after) == [(100 + dx, 100 + dy), (100 + dx, 200 + dy), (100, 300)]
  expect after.strokes[0].shifts == after.strokes[1].shifts
  expect after.strokes[2] == three_rows().strokes[2]
}

test "an eraser that runs down the board takes the rows that it reaches, and no others" (
  from: u8,
  length: u8,
) {
  (top, bottom) = (Int(from), Int(from) + length)
  after = made(three_rows(), :eraser, [(125, top), (125, bottom)])

  // It reaches 14 past the ink, which is 2 to each side of the line.
  missed = [10, 20, 30].filter(id => id * 10 < top - 16 or bottom + 16 < id * 10)
  expect ids_at(after, after.length) == missed
}

test "wherever the pen goes, it adds one stroke through those spots" (ink: Ink, spots: List<Spot>) {
  path = from_the_middle(spots)
  after = made(three_rows(), :pen(ink), path)
  [.., mark] = last_board(after) else panic("the board isn't blank")
  expect after.strokes[..after.strokes.size - 1] == three_rows().strokes and mark.ink == ink

  // The spots come too slowly to be thinned, so only a repeated one is dropped.
  var visited = List<(Int, Int)>()
  for spot in path {
    if visited.last() != spot { visited.push(spot) }
  }

  expect mark.line.map(spot => (spot.x, spot.y)) == visited
}
