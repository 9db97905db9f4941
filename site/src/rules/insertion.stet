// Putting new writing and questions into the middle of a lesson. What was there only waits for it.
// `left_out` isn't delayed, so the longer lesson has to go through `with_same_pages_out`.
part of lesson

// The new strokes lie over those that were begun before the gap, and under the rest. `erased_first`
// names old strokes that were erased on the very next tick. They alone don't wait for the gap, and
// so go as it begins.
pub fn Lesson.with_inserted(
  self,
  gap: Gap,
  strokes: [Stroke],
  questions: [Question],
  erased_first: [Int] = [],
) -> Lesson {
  proved require gap.after <= @length <= Int.max_value() - gap.ticks and have_own_ids(strokes)
  proved require every stroke in strokes {
    not @has_stroke(stroke.id) and stroke.is_settled_by(@length + gap.ticks)
  }

  proved require is_rising(questions.map(question => question.at))
  proved require every question in questions { gap.has(question.at) }
  proved require are_erased_next(self, erased_first, gap.after)
  claim result.length == @length + gap.ticks and result.title == @title
  claim result.left_out == @left_out

  // Apart from the new strokes, each moment has the board of the old moment that it stands for.
  claim every time: Time {
    @shows_around(
      gap,
      erased_first,
      time,
      result.board_at(time).filter(mark => @has_stroke(mark.id)),
    )
  }

  claim every stroke in strokes {
    any made in result.strokes { identical(made, stroke) }
  }

  claim every stroke in result.strokes { strokes.has(stroke) or @has_stroke(stroke.id) }
  claim result.strokes.size == @strokes.size + strokes.size
  claim are_layered(self, gap.after, result)

  claim result.questions.size == @questions.size + questions.size
  claim every question in questions { result.questions.has(question) }
  claim every question in @questions {
    any asked in result.questions {
      asked.text == question.text and gap.delays(question.at, asked.at)
    }
  }

  delayed =
    @strokes.map(stroke => if erased_first.has(stroke.id) { stroke } else { stroke.delayed(gap) })
  under = @strokes.find_where(stroke => stroke.begun_at() > gap.after) else @strokes.size
  earlier = @questions.filter(question => question.at <= gap.after)
  later = @questions
    .filter(question => question.at > gap.after)
    .map(question => Question { ..question, at: question.at + gap.ticks })
  all_strokes = delayed[..under] + strokes + delayed[under..]
  prove earlier.size + later.size == @questions.size
  prove every time: Time {
    @shows_around(
      gap,
      erased_first,
      time,
      marks_at(all_strokes, time).filter(mark => @has_stroke(mark.id)),
    )
  } by {
    old_board_stays(self, gap, erased_first, delayed[..under], strokes, delayed[under..], time)
  }

  Lesson {
    ..self,
    length: @length + gap.ticks,
    strokes: all_strokes,
    questions: earlier + questions + later,
  }
}

pub spec fn Lesson.has_stroke(self, id: Int) -> Bool {
  any stroke in @strokes { stroke.id == id }
}

spec fn are_erased_next(lesson: Lesson, ids: [Int], moment: Int) -> Bool {
  every stroke in lesson.strokes {
    if ids.has(stroke.id) { stroke.erased_at is some(at) and at == moment + 1 }
  }
}

// These marks are the old writing that shows at a moment, once the gap is there.
pub spec fn Lesson.shows_around(
  self,
  gap: Gap,
  erased_first: [Int],
  time: Time,
  marks: [Mark],
) -> Bool {
  before = @board_at(gap.old_time(time))
  if gap.has(time) { marks == apart_from(before, erased_first) } else { marks == before }
}

pub spec fn apart_from(marks: [Mark], ids: [Int]) -> [Mark] {
  marks.filter(mark => not ids.has(mark.id))
}

// No new stroke lies over one that was begun after the moment. Nor does it lie under an earlier
// one, if the old strokes lie in the order of writing, as those of any recorded lesson do.
pub spec fn are_layered(before: Lesson, moment: Int, after: Lesson) -> Bool {
  every i, lower in after.strokes {
    every j, upper in after.strokes {
      if i < j and before.has_stroke(lower.id) != before.has_stroke(upper.id) {
        if before.has_stroke(lower.id) {
          lower.begun_at() <= moment
        } else {
          if is_in_order(before.strokes) { upper.begun_at() > moment }
        }
      }
    }
  }
}

pub spec fn is_in_order(strokes: [Stroke]) -> Bool {
  every i, a in strokes {
    every j, b in strokes {
      if i < j { a.begun_at() <= b.begun_at() }
    }
  }
}
