// Putting new writing and questions into the middle of a lesson. What was there only waits for it.
part of lesson

// The new strokes lie over those that were begun before the gap, and under the rest.
pub fn Lesson.with_inserted(self, gap: Gap, strokes: [Stroke], questions: [Question]) -> Lesson {
  proved require gap.after <= @length <= Int.max_value() - gap.ticks and have_own_ids(strokes)
  proved require every stroke in strokes {
    not @has_stroke(stroke.id) and stroke.is_settled_by(@length + gap.ticks)
  }

  proved require is_rising(questions.map(question => question.at))
  proved require every question in questions { gap.has(question.at) }
  claim result.length == @length + gap.ticks and result.title == @title

  // Apart from the new strokes, each moment has the board of the old moment that it stands for.
  claim every time: Time {
    result.board_at(time).filter(mark => @has_stroke(mark.id)) == @board_at(gap.old_time(time))
  }

  claim every stroke in strokes {
    any made in result.strokes { identical(made, stroke) }
  }

  claim every stroke in result.strokes { strokes.has(stroke) or @has_stroke(stroke.id) }
  claim result.strokes.size == @strokes.size + strokes.size
  claim are_layered(self, gap.after, result)

  claim result.questions.size == @questions.size + questions.size
  claim every question in questions { result.questions.has(question) }
  claim every question in @questions {
    any asked in result.questions {
      asked.text == question.text and gap.delays(question.at, asked.at)
    }
  }

  delayed = @strokes.map(stroke => stroke.delayed(gap))
  under = @strokes.find_where(stroke => stroke.begun_at() > gap.after) else @strokes.size
  earlier = @questions.filter(question => question.at <= gap.after)
  later = @questions
    .filter(question => question.at > gap.after)
    .map(question => Question { ..question, at: question.at + gap.ticks })
  all_strokes = delayed[..under] + strokes + delayed[under..]
  prove earlier.size + later.size == @questions.size
  prove every time: Time {
    marks_at(all_strokes, time).filter(mark => @has_stroke(mark.id))
      == @board_at(gap.old_time(time))
  } by {
    old_board_stays(self, gap, delayed[..under], strokes, delayed[under..], time)
  }

  Lesson {
    title: @title,
    length: @length + gap.ticks,
    strokes: all_strokes,
    questions: earlier + questions + later,
  }
}

pub spec fn Lesson.has_stroke(self, id: Int) -> Bool {
  any stroke in @strokes { stroke.id == id }
}

// No new stroke lies over one that was begun after the moment. Nor does it lie under an earlier
// one, if the old strokes lie in the order of writing, as those of any recorded lesson do.
pub spec fn are_layered(before: Lesson, moment: Int, after: Lesson) -> Bool {
  every i, lower in after.strokes {
    every j, upper in after.strokes {
      if i < j and before.has_stroke(lower.id) != before.has_stroke(upper.id) {
        if before.has_stroke(lower.id) {
          lower.begun_at() <= moment
        } else {
          if is_in_order(before.strokes) { upper.begun_at() > moment }
        }
      }
    }
  }
}

pub spec fn is_in_order(strokes: [Stroke]) -> Bool {
  every i, a in strokes {
    every j, b in strokes {
      if i < j { a.begun_at() <= b.begun_at() }
    }
  }
}

proof fn old_board_stays(
  lesson: Lesson,
  gap: Gap,
  under: [Stroke],
  between: [Stroke],
  over: [Stroke],
  time: Time,
) {
  require under.size + over.size == lesson.strokes.size
  require under.size + between.size + over.size <= Size.max_items()
  require every i, stroke in lesson.strokes { is_delayed(stroke, gap, (under + over)[i]) }
  require every stroke in between { not lesson.has_stroke(stroke.id) }
  claim marks_at(under + between + over, time).filter(mark => lesson.has_stroke(mark.id))
    == lesson.board_at(gap.old_time(time))

  delayed = under + over
  prove every i, stroke in lesson.strokes {
    delayed[i].shows_at(time) == stroke.shows_at(gap.old_time(time))
      and identical(delayed[i].mark_at(time), stroke.mark_at(gap.old_time(time)))
  } by {
    waits_out(stroke, gap, delayed[i], time)
  }

  same_marks(delayed, lesson.strokes, time, gap.old_time(time))
  boards_join(under, over, time)
  boards_join(under, between, time)
  boards_join(under + between, over, time)
  prove every mark in marks_at(delayed, time) { lesson.has_stroke(mark.id) }
  prove marks_at(under, time).filter(mark => lesson.has_stroke(mark.id)) == marks_at(under, time)
  prove marks_at(over, time).filter(mark => lesson.has_stroke(mark.id)) == marks_at(over, time)
  prove marks_at(between, time).filter(mark => lesson.has_stroke(mark.id)).is_empty()
}
