// The steps by which insertion.stet's claims are proved.
part of lesson

proof fn old_board_stays(
  lesson: Lesson,
  gap: Gap,
  erased_first: [Int],
  under: [Stroke],
  between: [Stroke],
  over: [Stroke],
  time: Time,
) {
  require under.size + over.size == lesson.strokes.size
  require under.size + between.size + over.size <= Size.max_items()
  require are_erased_next(lesson, erased_first, gap.after)
  require every i, stroke in lesson.strokes {
    if erased_first.has(stroke.id) {
      identical((under + over)[i], stroke)
    } else {
      is_delayed(stroke, gap, (under + over)[i])
    }
  }

  require every stroke in between { not lesson.has_stroke(stroke.id) }
  claim lesson.shows_around(
    gap,
    erased_first,
    time,
    marks_at(under + between + over, time).filter(mark => lesson.has_stroke(mark.id)),
  )

  delayed = under + over
  hidden: [Int] = if gap.has(time) { erased_first } else { [] }
  prove every i, stroke in lesson.strokes {
    shows_unless(hidden, stroke, delayed[i], gap.old_time(time), time)
  } by {
    if not erased_first.has(stroke.id) { waits_out(stroke, gap, delayed[i], time) }
  }

  prove lesson.shows_around(gap, erased_first, time, marks_at(delayed, time)) by {
    if gap.has(time) {
      same_marks_but(erased_first, lesson.strokes, delayed, gap.old_time(time), time)
      prove identical(
        marks_at(delayed, time),
        apart_from(lesson.board_at(gap.old_time(time)), erased_first),
      )
    } else {
      same_marks_but([], lesson.strokes, delayed, gap.old_time(time), time)
    }
  }

  prove every stroke in delayed { lesson.has_stroke(stroke.id) }
  boards_join(under, over, time)
  boards_join(under, between, time)
  boards_join(under + between, over, time)
  prove marks_at(under, time).filter(mark => lesson.has_stroke(mark.id)) == marks_at(under, time)
  prove marks_at(over, time).filter(mark => lesson.has_stroke(mark.id)) == marks_at(over, time)
  prove marks_at(between, time).filter(mark => lesson.has_stroke(mark.id)).is_empty()
}
