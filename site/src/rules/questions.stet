part of lesson

// Adds a question pause. If its moment already has one, it takes the next tick that's free. That
// can put the last page a tick later, so the result has to go through `with_same_pages_out`.
pub fn Lesson.with_question(self, question: Question) -> Lesson {
  require question.at <= @length
  claim every other in @questions { result.questions.has(other) }
  claim result.questions.size == @questions.size + 1
  claim any asked in result.questions {
    asked.text == question.text
      and is_next_free_tick(@questions, question.at, asked.at)
      and result.length == max(@length, asked.at)
  }

  claim if @question_at(question.at) is none {
    result.questions.has(question) and result.length == @length
  }

  claim identical(result.strokes, @strokes) and result.title == @title
  claim result.left_out == @left_out
  claim @length <= result.length <= @length + 1

  var at = question.at
  for i, other in @questions {
    invariant question.at <= at and every tick in question.at..at { is_taken(@questions, tick) }
    invariant every j in 0..i { @questions[j].at != at }

    if other.at == at { at += 1 }
  }

  earlier = @questions.filter(other => other.at < at)
  later = @questions.filter(other => other.at > at)
  questions = earlier + [Question { ..question, at }] + later
  prove questions.has(Question { ..question, at })
    and not @questions.has(Question { ..question, at })
  Lesson { ..self, length: max(@length, at), questions }
}

// It's the first tick at or after `from` that has no question.
spec fn is_next_free_tick(questions: [Question], from: Int, tick: Int) -> Bool {
  from <= tick
    and not is_taken(questions, tick)
    and every earlier in from..tick { is_taken(questions, earlier) }
}

spec fn is_taken(questions: [Question], tick: Int) -> Bool {
  any question in questions { question.at == tick }
}

pub fn Lesson.without_question(self, at: Time) -> Lesson {
  claim result.questions == @questions.filter(question => question.at != at)
  claim identical(result.strokes, @strokes) and result.length == @length and result.title == @title

  Lesson { ..copy self, questions: @questions.filter(question => question.at != at) }
}

pub fn Lesson.question_at(self, time: Int) -> Question? {
  @questions.first_where(question => question.at == time)
}

pub fn Lesson.is_asked_about(self, stroke: Stroke) -> Bool {
  @questions.any(question => stroke.shows_at(question.at))
}

// The first question that a replay meets as it goes on from one moment to another.
pub fn Lesson.question_between(self, after: Int, until: Int) -> Question? {
  // A pause is never skipped, however far the replay jumps in one frame.
  claim every question in @questions {
    if after < question.at <= until { result is some(first) and after < first.at <= question.at }
  }

  claim if result is some(first) { @questions.has(first) and after < first.at <= until }

  @questions.first_where(question => after < question.at <= until)
}

// The moment at which the stroke that's being written is finished, so that a question needn't
// interrupt it. If the pen is up, that's the moment itself.
pub fn Lesson.pen_lift_from(self, time: Time) -> Time {
  writing: read Stroke? =
    @strokes.last_where(stroke => stroke.begun_at() <= time < stroke.finished_at())
  writing?.finished_at() else time
}
