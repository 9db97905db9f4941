// The steps by which packing.stet's reader is proved to undo its writer.
part of packing

spec fn is_in_range(trail: Trail) -> Bool {
  -board_width <= trail.x <= board_width
    and -board_height <= trail.y <= board_height
    and 0 <= trail.at
    and fits(trail.at)
}

spec fn is_run_in_range(run: [Trail]) -> Bool {
  fits(run.size) and every trail in run { is_in_range(trail) }
}

spec fn is_next_run(start: Trail, run: [Trail], rest: [u8]) -> Bool {
  is_in_range(start) and is_run_in_range(run) and rest.starts_with(run_text(start, run))
}

// The reader began the run with `whole` ahead of it, and has now taken i steps.
spec fn is_in_run(
  start: Trail,
  run: [Trail],
  whole: [u8],
  i: Int,
  trail: Trail,
  rest: [u8],
) -> Bool {
  trail == trail_before(start, run, i)
    and rest == steps_from(start, run, i) + whole[min(run_text(start, run).size, whole.size)..]
}

spec fn comes_next(
  stroke: Stroke,
  is_repeat: Bool,
  earlier: [Stroke],
  pen: Trail,
  erased: Int,
  rest: [u8],
) -> Bool {
  is_in_range(pen)
    and fits(erased_number(stroke) - erased)
    and is_run_in_range(stroke.points.map(point_trail))
    and is_run_in_range(stroke.shifts.map(shift_trail))
    and (if is_repeat {
      earlier.last() is some(last) and last.shifts == stroke.shifts
    })
    and rest.starts_with(stroke_text(pen, erased, stroke, is_repeat))
}

spec fn has_read(found: [Stroke], strokes: [Stroke], pen: Trail, erased: Int, rest: [u8]) -> Bool {
  found.size <= strokes.size
    and (every i, stroke in found { has_same_history(stroke, strokes[i]) })
    and pen == pen_before(strokes, found.size)
    and erased == erased_before(strokes, found.size)
    and rest == text_from(strokes, found.size)
}

proof fn next_stroke_comes(found: [Stroke], lesson: Lesson, pen: Trail, erased: Int, rest: [u8]) {
  require is_savable(lesson)
    and has_read(found, lesson.strokes, pen, erased, rest)
    and rest.size > 0
  claim found.size < lesson.strokes.size
    and comes_next(
      lesson.strokes[found.size],
      repeats(lesson.strokes, found.size),
      found,
      pen,
      erased,
      rest,
    )

  prove every stroke in lesson.strokes { -1 <= erased_number(stroke) <= lesson.length }
  prove is_in_range(pen)
  prove found.size < lesson.strokes.size

  stays_in_range(lesson.strokes[found.size], lesson.length)
}

proof fn stays_in_range(stroke: Stroke, length: Time) {
  require stroke.is_settled_by(length)
    and fits(length)
    and fits(stroke.points.size)
    and fits(stroke.shifts.size)
  claim is_run_in_range(stroke.points.map(point_trail))
  claim is_run_in_range(stroke.shifts.map(shift_trail))

  prove every shift in stroke.shifts { stroke.points[0].spot.can_shift(shift.offset) }
}

spec fn marks_of(strokes: [Stroke], time: Int) -> [Mark] {
  strokes.filter(stroke => stroke.shows_at(time)).map(stroke => stroke.mark_at(time))
}

proof fn copies_look_alike(a: [Stroke], b: [Stroke], time: Time) {
  require are_copies(a, b)
  claim are_alike(marks_of(a, time), marks_of(b, time))

  if a.size > 0 {
    spec last = a.size - 1
    copies_look_alike(a[..last], b[..last], time)
    prove a[last].shows_at(time) == b[last].shows_at(time)
    prove a[last].mark_at(time).line == b[last].mark_at(time).line
  }
}
