import ./examples { dash, ids_at, lesson_of }
import ./timing { Passage }

test "the writing that survives a cut appears at once, where it ended up" {
  lesson = lesson_of([
    dash(1, 50),
    dash(2, 200, moves: [(300, 40)]),
    dash(3, 250, erased_at: 350),
    dash(4, 600),
  ])
  short = lesson.cut(Passage { from: 100, to: 500 })
  expect short.length == 600
  expect [99, 100, 199, 200].map(time => ids_at(short, time)) == [[1], [1, 2], [1, 2], [1, 2, 4]]
  expect short.board_at(100)[1].line.map(spot => spot.x) == [140, 190]
  expect short.strokes.map(stroke => stroke.id) == [1, 2, 4]
}

test "an erasure inside a cut still takes effect" {
  short = lesson_of([dash(1, 50, erased_at: 300)]).cut(Passage { from: 100, to: 500 })
  expect [99, 100].map(time => ids_at(short, time)) == [[1], []]
}

test "a cut can begin in the middle of a stroke" {
  short = lesson_of([dash(1, 95)]).cut(Passage { from: 100, to: 500 })
  expect short.strokes[0].points.map(point => point.at) == [95, 100]
}

test "questions inside a cut keep their own boards" {
  lesson = lesson_of([dash(1, 150, erased_at: 250), dash(2, 260, erased_at: 400)], [200, 300, 500])
  short = lesson.cut(Passage { from: 100, to: 500 })
  expect short.questions.map(question => question.at) == [100, 101, 102]
  expect short.questions.map(question => ids_at(short, question.at)) == [[1], [2], []]
  expect short.length == 602
}

test "cutting nothing changes nothing, and cutting everything leaves the last board" {
  lesson = lesson_of([dash(1, 50, erased_at: 300), dash(2, 400)], [200])
  expect lesson.cut(Passage { from: 70, to: 70 }) == lesson
  short = lesson.cut(Passage { from: 0, to: 1000 })
  expect short.length == 1 and short.board_at(1) == lesson.board_at(1000)
}
