// The text that each part of a lesson is saved as. The writer is proved to write this, and the
// reader to undo it.
part of packing

pub spec fn is_packing_of(packed: Packed, lesson: Lesson) -> Bool {
  packed.title == lesson.title
    and packed.left_out == lesson.left_out
    and packed.strokes.bytes == lesson_text(lesson)
    and packed.questions.size == lesson.questions.size
    and every i, question in lesson.questions {
      packed.questions[i].at == question.at and packed.questions[i].text == question.text
    }
}

spec fn lesson_text(lesson: Lesson) -> [u8] {
  spelling(lesson.length) + text_from(lesson.strokes, 0)
}

// The text of stroke i and those after it.
spec fn text_from(strokes: [Stroke], i: Int) -> [u8] {
  decreases strokes.size - i

  if not (0 <= i < strokes.size) { return [] }
  stroke_text(pen_before(strokes, i), erased_before(strokes, i), strokes[i], repeats(strokes, i))
    + text_from(strokes, i + 1)
}

spec fn stroke_text(pen: Trail, last_erased: Int, stroke: Stroke, is_repeat: Bool) -> [u8] {
  spelling(Int(stroke.ink))
    + spelling(erased_number(stroke) - last_erased)
    + run_text(pen, stroke.points.map(point_trail))
    + if is_repeat { spelling(-1) } else { run_text(Trail {}, stroke.shifts.map(shift_trail)) }
}

spec fn repeats(strokes: [Stroke], i: Int) -> Bool {
  0 < i < strokes.size and strokes[i].shifts == strokes[i - 1].shifts
}

spec fn erased_number(stroke: Stroke) -> Int { stroke.erased_at else -1 }

spec fn erased_before(strokes: [Stroke], i: Int) -> Int {
  if 0 < i <= strokes.size { erased_number(strokes[i - 1]) } else { 0 }
}

spec fn pen_after(stroke: Stroke) -> Trail { point_trail(stroke.points[stroke.points.size - 1]) }

spec fn pen_before(strokes: [Stroke], i: Int) -> Trail {
  if 0 < i <= strokes.size { pen_after(strokes[i - 1]) } else { Trail {} }
}

spec fn point_trail(point: Point) -> Trail {
  Trail { x: point.spot.x, y: point.spot.y, at: point.at }
}

spec fn shift_trail(shift: Shift) -> Trail {
  Trail { x: shift.offset.dx, y: shift.offset.dy, at: shift.at }
}

// A stroke's points, or its shifts: a count, and then a step to each.
spec fn run_text(start: Trail, run: [Trail]) -> [u8] {
  spelling(run.size) + steps_from(start, run, 0)
}

spec fn steps_from(start: Trail, run: [Trail], i: Int) -> [u8] {
  decreases run.size - i

  if not (0 <= i < run.size) { return [] }
  step_text(trail_before(start, run, i), run[i]) + steps_from(start, run, i + 1)
}

spec fn trail_before(start: Trail, run: [Trail], i: Int) -> Trail {
  if 0 < i <= run.size { run[i - 1] } else { start }
}

spec fn step_text(from: Trail, to: Trail) -> [u8] {
  spelling(to.x - from.x) + spelling(to.y - from.y) + spelling(to.at - from.at)
}
