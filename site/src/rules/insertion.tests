import ./examples { dash, ids_at, lesson_of }
import ./geometry { Spot }

test "what came after the gap's moment comes later, and what came at it doesn't" {
  lesson = lesson_of([dash(1, 100, erased_at: 501, moves: [(500, 40)]), dash(2, 501)], [500, 501])
  longer =
    lesson.with_inserted(Gap { after: 500, ticks: 200 }, [], [Question { at: 700, text: "" }])
  expect longer.strokes == [dash(1, 100, erased_at: 701, moves: [(500, 40)]), dash(2, 701)]
  expect longer.questions.map(question => (question.at, question.text[..]))
    == [(500, "Why 500?"), (700, ""), (701, "Why 501?")]
  expect longer.length == 1200
}

test "new writing lies between the earlier and the later, and no id is given out twice" {
  lesson = lesson_of([dash(1, 100), dash(2, 600)])
  var longer = lesson.with_inserted(Gap { after: 500, ticks: 200 }, [dash(3, 550)], [])
  longer.write(:red, [Point { spot: Spot { x: 5, y: 5 }, at: 1300 }])
  expect ids_at(longer, 1300) == [1, 3, 2, 4]
}

test "a gap can come before a lesson's very first tick" {
  longer =
    lesson_of([dash(1, 0)], [0]).with_inserted(Gap { after: -1, ticks: 50 }, [dash(2, 20)], [])
  expect [49, 50].map(time => ids_at(longer, time)) == [[2], [2, 1]]
  expect longer.questions[0].at == 50
}
