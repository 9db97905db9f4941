import ./examples { Act, acted_out, dash, lesson_of }

test "a cut does what was forecast" (acts: List<Act>, from: u8, length: u8) {
  lesson = acted_out(acts)
  start = lesson.length * Int(from) / 255
  passage = Passage { from: start, to: min(start + length, lesson.length) }
  forecast = forecast_of(lesson, passage)
  short = lesson.cut(passage)
  expect short.strokes.size == lesson.strokes.size - forecast.vanishing
  expect short.length == lesson.length - passage.length() + forecast.questions
  expect forecast.appearing.all(
    id => points_at(short, start - 1, id) < points_at(short, start + forecast.questions, id)
  )
}

fn points_at(lesson: Lesson, time: Int, id: Int) -> Int {
  lesson.board_at(time).first_where(mark => mark.id == id)?.line.size else 0
}

// The most points of each stroke that a pupil ever sees.
fn most_seen(lesson: Lesson) -> Map<Int, Int> {
  Map.of(lesson.strokes, stroke => {
    last_seen = stroke.erased_at.map(at => at - 1) else lesson.length
    (stroke.id, stroke.mark_at(last_seen).line.size)
  })
}

test "a forecast counts each stroke that loses any writing" (
  acts: List<Act>,
  from: u8,
  length: u8,
) {
  lesson = acted_out(acts)
  start = lesson.length * Int(from) / 255
  passage = Passage { from: start, to: min(start + length, lesson.length) }
  forecast = forecast_of(lesson, passage)
  after = most_seen(lesson.cut(passage))
  expect most_seen(lesson).count((id, points) => (after.get(id) else 0) < points)
    == forecast.vanishing + forecast.cut_short
}

test "the end of a stroke that an earlier cut took isn't forecast again" {
  short = lesson_of([dash(1, 100, erased_at: 300)]).cut(Passage { from: 105, to: 400 })
  expect forecast_of(short, Passage { from: 103, to: 200 }) == Forecast { questions: 0 }
}
