// Putting new writing and questions into the middle of a lesson. What was there only waits for it.
part of lesson

// The new strokes lie over those that were begun before the gap, and under the rest. The
// `cleared` strokes don't wait, and so are still erased at what's now the gap's first tick.
pub fn Lesson.with_inserted(
  self,
  gap: Gap,
  strokes: [Stroke],
  questions: [Question],
  cleared: [Int] = [],
) -> Lesson {
  proved require gap.after <= @length <= Int.max_value() - gap.ticks and have_own_ids(strokes)
  proved require every stroke in strokes {
    not @has_stroke(stroke.id) and stroke.is_settled_by(@length + gap.ticks)
  }

  proved require is_rising(questions.map(question => question.at))
  proved require every question in questions { gap.has(question.at) }
  proved require are_erased_next(self, cleared, gap.after)
  claim result.length == @length + gap.ticks and result.title == @title

  // Apart from the new strokes, each moment has the board of the old moment that it stands for.
  claim every time: Time {
    @shows_around(gap, cleared, time, result.board_at(time).filter(mark => @has_stroke(mark.id)))
  }

  claim every stroke in strokes {
    any made in result.strokes { identical(made, stroke) }
  }

  claim every stroke in result.strokes { strokes.has(stroke) or @has_stroke(stroke.id) }
  claim result.strokes.size == @strokes.size + strokes.size
  claim are_layered(self, gap.after, result)

  claim result.questions.size == @questions.size + questions.size
  claim every question in questions { result.questions.has(question) }
  claim every question in @questions {
    any asked in result.questions {
      asked.text == question.text and gap.delays(question.at, asked.at)
    }
  }

  delayed =
    @strokes.map(stroke => if cleared.has(stroke.id) { stroke } else { stroke.delayed(gap) })
  under = @strokes.find_where(stroke => stroke.begun_at() > gap.after) else @strokes.size
  earlier = @questions.filter(question => question.at <= gap.after)
  later = @questions
    .filter(question => question.at > gap.after)
    .map(question => Question { ..question, at: question.at + gap.ticks })
  all_strokes = delayed[..under] + strokes + delayed[under..]
  prove earlier.size + later.size == @questions.size
  prove every time: Time {
    @shows_around(
      gap,
      cleared,
      time,
      marks_at(all_strokes, time).filter(mark => @has_stroke(mark.id)),
    )
  } by {
    old_board_stays(self, gap, cleared, delayed[..under], strokes, delayed[under..], time)
  }

  Lesson {
    title: @title,
    length: @length + gap.ticks,
    strokes: all_strokes,
    questions: earlier + questions + later,
  }
}

pub spec fn Lesson.has_stroke(self, id: Int) -> Bool {
  any stroke in @strokes { stroke.id == id }
}

spec fn are_erased_next(lesson: Lesson, ids: [Int], moment: Int) -> Bool {
  every stroke in lesson.strokes {
    if ids.has(stroke.id) { stroke.erased_at is some(at) and at == moment + 1 }
  }
}

// These marks are the old writing that shows at a moment, once the gap is there.
pub spec fn Lesson.shows_around(self, gap: Gap, cleared: [Int], time: Time, marks: [Mark]) -> Bool {
  before = @board_at(gap.old_time(time))
  if gap.has(time) { marks == apart_from(before, cleared) } else { marks == before }
}

pub spec fn apart_from(marks: [Mark], ids: [Int]) -> [Mark] {
  marks.filter(mark => not ids.has(mark.id))
}

// No new stroke lies over one that was begun after the moment. Nor does it lie under an earlier
// one, if the old strokes lie in the order of writing, as those of any recorded lesson do.
pub spec fn are_layered(before: Lesson, moment: Int, after: Lesson) -> Bool {
  every i, lower in after.strokes {
    every j, upper in after.strokes {
      if i < j and before.has_stroke(lower.id) != before.has_stroke(upper.id) {
        if before.has_stroke(lower.id) {
          lower.begun_at() <= moment
        } else {
          if is_in_order(before.strokes) { upper.begun_at() > moment }
        }
      }
    }
  }
}

pub spec fn is_in_order(strokes: [Stroke]) -> Bool {
  every i, a in strokes {
    every j, b in strokes {
      if i < j { a.begun_at() <= b.begun_at() }
    }
  }
}

proof fn old_board_stays(
  lesson: Lesson,
  gap: Gap,
  cleared: [Int],
  under: [Stroke],
  between: [Stroke],
  over: [Stroke],
  time: Time,
) {
  require under.size + over.size == lesson.strokes.size
  require under.size + between.size + over.size <= Size.max_items()
  require are_erased_next(lesson, cleared, gap.after)
  require every i, stroke in lesson.strokes {
    if cleared.has(stroke.id) {
      identical((under + over)[i], stroke)
    } else {
      is_delayed(stroke, gap, (under + over)[i])
    }
  }

  require every stroke in between { not lesson.has_stroke(stroke.id) }
  claim lesson.shows_around(
    gap,
    cleared,
    time,
    marks_at(under + between + over, time).filter(mark => lesson.has_stroke(mark.id)),
  )

  delayed = under + over
  hidden: [Int] = if gap.has(time) { cleared } else { [] }
  prove every i, stroke in lesson.strokes {
    shows_unless(hidden, stroke, delayed[i], gap.old_time(time), time)
  } by {
    if not cleared.has(stroke.id) { waits_out(stroke, gap, delayed[i], time) }
  }

  prove lesson.shows_around(gap, cleared, time, marks_at(delayed, time)) by {
    if gap.has(time) {
      same_marks_but(cleared, lesson.strokes, delayed, gap.old_time(time), time)
      prove identical(
        marks_at(delayed, time),
        apart_from(lesson.board_at(gap.old_time(time)), cleared),
      )
    } else {
      same_marks_but([], lesson.strokes, delayed, gap.old_time(time), time)
    }
  }

  prove every stroke in delayed { lesson.has_stroke(stroke.id) }
  boards_join(under, over, time)
  boards_join(under, between, time)
  boards_join(under + between, over, time)
  prove marks_at(under, time).filter(mark => lesson.has_stroke(mark.id)) == marks_at(under, time)
  prove marks_at(over, time).filter(mark => lesson.has_stroke(mark.id)) == marks_at(over, time)
  prove marks_at(between, time).filter(mark => lesson.has_stroke(mark.id)).is_empty()
}

spec fn shows_unless(hidden: [Int], a: Stroke, b: Stroke, a_time: Int, b_time: Int) -> Bool {
  b.shows_at(b_time) == (a.shows_at(a_time) and not hidden.has(a.id))
    and if b.shows_at(b_time) { identical(b.mark_at(b_time), a.mark_at(a_time)) }
}

proof fn same_marks_but(hidden: [Int], a: [Stroke], b: [Stroke], a_time: Int, b_time: Int) {
  require a.size == b.size
  require every i, stroke in a { shows_unless(hidden, stroke, b[i], a_time, b_time) }
  claim identical(marks_at(b, b_time), apart_from(marks_at(a, a_time), hidden))
  claim if hidden.is_empty() { identical(marks_at(b, b_time), marks_at(a, a_time)) }

  if a.size > 0 {
    same_marks_but(hidden, a[1..], b[1..], a_time, b_time)
    boards_join([b[0]], b[1..], b_time)
  }
}
