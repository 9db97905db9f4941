// The steps by which packing.stet's reader is proved to undo its writer.
part of packing

spec fn is_in_range(trail: Trail) -> Bool {
  -board_width <= trail.x <= board_width
    and -board_height <= trail.y <= board_height
    and 0 <= trail.at
    and fits(trail.at)
}

spec fn is_run_in_range(run: [Trail]) -> Bool {
  fits(run.size) and every trail in run { is_in_range(trail) }
}

spec fn is_next_run(start: Trail, run: [Trail], rest: [u8]) -> Bool {
  is_in_range(start) and is_run_in_range(run) and rest.starts_with(run_text(start, run))
}

// The reader began the run with `whole` ahead of it, and has now taken i steps.
spec fn is_in_run(
  start: Trail,
  run: [Trail],
  whole: [u8],
  i: Int,
  trail: Trail,
  rest: [u8],
) -> Bool {
  trail == trail_before(start, run, i)
    and rest == steps_from(start, run, i) + whole[min(run_text(start, run).size, whole.size)..]
}

spec fn comes_next(
  stroke: Stroke,
  is_repeat: Bool,
  earlier: [Stroke],
  pen: Trail,
  erased: Int,
  rest: [u8],
) -> Bool {
  is_in_range(pen)
    and fits(erased_number(stroke) - erased)
    and is_run_in_range(stroke.points.map(point_trail))
    and is_run_in_range(stroke.shifts.map(shift_trail))
    and (if is_repeat {
      earlier.last() is some(last) and last.shifts == stroke.shifts
    })
    and rest.starts_with(stroke_text(pen, erased, stroke, is_repeat))
}

spec fn has_read(found: [Stroke], strokes: [Stroke], pen: Trail, erased: Int, rest: [u8]) -> Bool {
  found.size <= strokes.size
    and (every i, stroke in found { has_same_history(stroke, strokes[i]) })
    and pen == pen_before(strokes, found.size)
    and erased == erased_before(strokes, found.size)
    and rest == text_from(strokes, found.size)
}

proof fn next_stroke_comes(found: [Stroke], lesson: Lesson, pen: Trail, erased: Int, rest: [u8]) {
  require is_savable(lesson)
    and has_read(found, lesson.strokes, pen, erased, rest)
    and rest.size > 0
  claim found.size < lesson.strokes.size
    and comes_next(
      lesson.strokes[found.size],
      repeats(lesson.strokes, found.size),
      found,
      pen,
      erased,
      rest,
    )
}

spec fn marks_of(strokes: [Stroke], time: Int) -> [Mark] {
  strokes.filter(stroke => stroke.shows_at(time)).map(stroke => stroke.mark_at(time))
}

proof fn copies_look_alike(a: [Stroke], b: [Stroke], time: Time) {
  require are_copies(a, b)
  claim are_alike(marks_of(a, time), marks_of(b, time))

  if a.size > 0 {
    spec last = a.size - 1
    copies_look_alike(a[..last], b[..last], time)
    prove a[last].shows_at(time) == b[last].shows_at(time)
  }
}
