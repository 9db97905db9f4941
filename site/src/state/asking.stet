// Adding, rewording and deleting question pauses.
import ../rules/lesson { Question }
import ../rules/timing { Time }
import ../words { say }
import ./document
import ./playback

// The question whose dialog is open.
pub var draft: Question? = none

// If there's a question at that moment already, this rewords it.
pub fn begin(time: Time) {
  lesson = document.open.lesson
  at = if lesson.question_at(time) is none { lesson.pen_lift_from(time) } else { time }
  playback.seek(at)
  @draft = lesson.question_at(at) else Question { at, text: "" }
}

// While she's recording, each question is a new one, even straight after another.
pub fn begin_at_end() {
  @draft = Question { at: document.recording.length, text: "" }
}

pub fn cancel() { @draft = none }

pub fn finish(text: Str) {
  question = @draft.take() else return
  wording = if text.is_blank() { say(:usual_question) } else { text.trim() }
  if document.splice is some(splice) {
    return document.extend_recording(splice.with_question(document.recording, wording))
  }

  // Only the question that the dialog showed is replaced. Another tab may have changed the
  // questions since then, or shortened the lesson.
  var lesson = document.open.lesson
  if lesson.questions.has(question) { lesson = lesson.without_question(question.at) }
  at = min(question.at, lesson.length)
  document.edit_lesson(lesson.with_question(Question { at, text: wording }))
}

pub fn delete(at: Time) {
  document.edit_lesson(document.open.lesson.without_question(at))
}
