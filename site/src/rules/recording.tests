import ./examples { dash, ids_at, lesson_of }
import ./geometry { Spot }

test "a new stroke gets an id of its own, and lengthens the lesson" {
  var lesson = lesson_of([dash(1, 100), dash(4, 200)])
  lesson.write(:red, [Point { spot: Spot { x: 5, y: 5 }, at: 1200 }])
  expect lesson.length == 1200 and ids_at(lesson, 1200) == [1, 4, 5]
}

test "moves add up, and leave other strokes alone" {
  var lesson = lesson_of([dash(1, 100), dash(2, 200)])
  lesson.move([1], Offset { dx: 30, dy: 5 }, 1100)
  lesson.move([1], Offset { dx: -10 }, 1200)
  expect lesson.board_at(1200).map(mark => mark.line[0])
    == [Spot { x: 120, y: 15 }, Spot { x: 100, y: 20 }]
}

test "a stroke can't be moved off the board, or be erased twice" {
  var lesson = lesson_of([dash(1, 100), dash(2, 200, erased_at: 300)])
  lesson.move([1], Offset { dx: -101 }, 1050)
  expect lesson.strokes[0] == dash(1, 100)
  lesson.erase([1, 2], 1100)
  expect lesson.strokes.map(stroke => stroke.erased_at) == [1100, 300]
}
