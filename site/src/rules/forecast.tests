import ./examples { Act, acted_out, ids_at }

test "a cut does what was forecast" (acts: List<Act>, from: u8, length: u8) {
  lesson = acted_out(acts)
  start = lesson.length * Int(from) / 255
  passage = Passage { from: start, to: min(start + length, lesson.length) }
  forecast = forecast_of(lesson, passage)
  short = lesson.cut(passage)
  expect short.strokes.size == lesson.strokes.size - forecast.vanishing
  expect short.length == lesson.length - passage.length() + forecast.questions
  (before, after) = (ids_at(short, start - 1), ids_at(short, start + forecast.questions))
  expect forecast.appearing.all(id => after.has(id) and not before.has(id))
}

// The most points of each stroke that a pupil ever sees.
fn most_seen(lesson: Lesson) -> Map<Int, Int> {
  Map.of(lesson.strokes, stroke => {
    last_seen = stroke.erased_at.map(at => at - 1) else lesson.length
    (stroke.id, stroke.mark_at(last_seen).line.size)
  })
}

test "a forecast counts each stroke that loses any writing" (
  acts: List<Act>,
  from: u8,
  length: u8,
) {
  lesson = acted_out(acts)
  start = lesson.length * Int(from) / 255
  passage = Passage { from: start, to: min(start + length, lesson.length) }
  forecast = forecast_of(lesson, passage)
  after = most_seen(lesson.cut(passage))
  expect most_seen(lesson).count((id, points) => (after.get(id) else 0) < points)
    == forecast.vanishing
}
