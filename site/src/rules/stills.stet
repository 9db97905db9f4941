// Still pages are the lesson's notes, for a pupil who can't play the replay or wants to look back.
import ./erasures { erasures_of }
import ./lesson { Lesson, Question }
import ./stroke { Mark, Stroke }
import ./timing { Time }

pub type Reason = big_erasure | question | ending

pub data Still { key at: Time, reason: Reason, marks: List<Mark> }

// There's a page from just before each big erasure, and one of the last board. A question gets a
// page of its own only if some of its writing is gone by the next of those.
pub fn stills_of(lesson: Lesson) -> List<Still> {
  // Every stroke that stays through a question pause is on a page, with all that was written of it.
  claim every question in lesson.questions {
    any still in result { is_within(lesson.board_at(question.at), still.marks) }
  }

  claim every erasure in erasures_of(lesson) {
    if erasure.is_big() {
      any still in result { still.at == erasure.before }
    }
  }

  // A page shows the board as it really was.
  claim every still in result { still.marks == lesson.board_at(still.at) }

  big = erasures_of(lesson).filter(erasure => erasure.is_big()).map(erasure => erasure.before)
  ending: List<Time> = if lesson.board_at(lesson.length).is_empty() { [] } else { [lesson.length] }
  moments = with_questions(lesson, big + ending).sorted()
  stills =
    moments.map(at => Still { at, reason: reason_for(at, big, ending), marks: lesson.board_at(at) })

  prove every at in moments {
    any still in stills { still.at == at }
  }

  prove every at in big { moments.has(at) }
  prove every question in lesson.questions {
    any still in stills { has_all_of(lesson.strokes, still.at, question.at) }
  }

  prove every question in lesson.questions {
    every still in stills {
      if has_all_of(lesson.strokes, still.at, question.at) {
        is_within(lesson.board_at(question.at), still.marks)
      }
    }
  } by {
    shows_all_of(lesson, still.at, question.at)
  }

  stills
}

fn reason_for(at: Time, big: [Time], ending: [Time]) -> Reason {
  if big.has(at) { :big_erasure } else if ending.has(at) { :ending } else { :question }
}

// The last question goes first, since its page may do for earlier ones too.
fn with_questions(lesson: Lesson, take moments: List<Time>) -> List<Time> {
  claim every at in old moments { result.has(at) }
  claim every question in lesson.questions {
    any at in result { has_all_of(lesson.strokes, at, question.at) }
  }

  for question in reverse lesson.questions {
    if not moments.any(at => has_all_of(lesson.strokes, at, question.at)) {
      moments.push(question.at)
    }
  }

  moments
}

fn has_all_of(strokes: [Stroke], page_at: Time, asked_at: Time) -> Bool {
  page_at >= asked_at
    and strokes.all(stroke => stroke.shows_at(page_at) or not stroke.shows_at(asked_at))
}

// Each question is printed under the first page that has its writing.
pub fn questions_under(lesson: Lesson, stills: [Still], index: Size) -> List<Question> {
  previous = if index == 0 { -1 } else { stills[index - 1].at }
  lesson.questions.filter(question => previous < question.at <= stills[index].at)
}

// Whether each of these marks is on the page, with at least as much of it written.
spec fn is_within(marks: [Mark], page: [Mark]) -> Bool {
  every mark in marks {
    any shown in page { shown.id == mark.id and shown.line.size >= mark.line.size }
  }
}

proof fn shows_all_of(lesson: Lesson, page_at: Time, asked_at: Time) {
  require has_all_of(lesson.strokes, page_at, asked_at)
  claim is_within(lesson.board_at(asked_at), lesson.board_at(page_at))

  prove every stroke in lesson.strokes {
    if stroke.shows_at(page_at) { lesson.board_at(page_at).has(stroke.mark_at(page_at)) }
  }

  prove every mark in lesson.board_at(asked_at) {
    any stroke in lesson.strokes {
      stroke.shows_at(asked_at) and mark == stroke.mark_at(asked_at)
    }
  }
}
