part of lesson

// Adds a question pause, or rewords the one that's already at that moment.
pub fn Lesson.with_question(self, question: Question) -> Lesson {
  require question.at <= @length
  claim result.questions.has(question)
  claim every other in @questions { result.questions.has(other) }
  claim every other in result.questions { other == question or @questions.has(other) }
  claim identical(result.strokes, @strokes) and result.length == @length

  earlier = @questions.filter(other => other.at < question.at)
  later = @questions.filter(other => other.at > question.at)
  Lesson { ..self, questions: earlier + [question] + later }
}

pub fn Lesson.without_question(self, at: Time) -> Lesson {
  claim result.questions == @questions.filter(question => question.at != at)
  claim identical(result.strokes, @strokes) and result.length == @length

  Lesson { ..self, questions: @questions.filter(question => question.at != at) }
}

pub fn Lesson.question_at(self, time: Int) -> Question? {
  @questions.first_where(question => question.at == time)
}

pub fn Lesson.is_asked_about(self, stroke: Stroke) -> Bool {
  @questions.any(question => stroke.shows_at(question.at))
}

// The first question that a replay meets as it goes on from one moment to another.
pub fn Lesson.question_between(self, after: Int, until: Int) -> Question? {
  // A pause is never skipped, however far the replay jumps in one frame.
  claim every question in @questions {
    if after < question.at <= until { result is some(first) and after < first.at <= question.at }
  }

  claim if result is some(first) { @questions.has(first) and after < first.at <= until }

  @questions.first_where(question => after < question.at <= until)
}

// The moment at which the stroke that's being written is finished, so that a question needn't
// interrupt it. If the pen is up, that's the moment itself.
pub fn Lesson.pen_lift_from(self, time: Time) -> Time {
  writing: read Stroke? =
    @strokes.last_where(stroke => stroke.begun_at() <= time < stroke.finished_at())
  writing?.finished_at() else time
}
