// Putting new writing and questions into the middle of a lesson. What was there only waits for it.
part of lesson

// The new strokes lie over those that were begun before the gap, and under the rest.
pub fn Lesson.with_inserted(self, gap: Gap, strokes: [Stroke], questions: [Question]) -> Lesson {
  proved require gap.after <= @length and have_own_ids(strokes)
  proved require every stroke in strokes {
    not @has_stroke(stroke.id) and stroke.is_settled_by(@length + gap.ticks)
  }

  proved require is_rising(questions.map(question => question.at))
  proved require every question in questions { gap.has(question.at) }

  delayed = @strokes.map(stroke => stroke.delayed(gap))
  under = @strokes.find_where(stroke => stroke.begun_at() > gap.after) else @strokes.size
  earlier = @questions.filter(question => question.at <= gap.after)
  later = @questions
    .filter(question => question.at > gap.after)
    .map(question => Question { ..question, at: question.at + gap.ticks })
  Lesson {
    title: @title,
    length: @length + gap.ticks,
    strokes: delayed[..under] + strokes + delayed[under..],
    questions: earlier + questions + later,
  }
}

pub spec fn Lesson.has_stroke(self, id: Int) -> Bool {
  any stroke in @strokes { stroke.id == id }
}
