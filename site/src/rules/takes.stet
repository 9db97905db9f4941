// A take is a recording that goes into the middle of a lesson. What she records is a small lesson
// of its own, on the same clock, so nothing that she does in it can touch the old writing.
import ./erasures { erasures_of }
import ./lesson { Lesson, Question }
import ./stroke { Mark, Stroke }
import ./timing { Gap, Time }

// It goes into `lesson` just after `moment`. What it leaves on the board is erased at `erased_at`,
// by that lesson's clock.
pub type Take { pub readonly lesson: Lesson, pub readonly moment: Int, erased_at: Time? }
  claim -1 <= @moment <= @lesson.length
  claim if @erased_at is some(at) { at <= @lesson.length }

// Record here. A cut can join one stroke to the next, so the pen may not lift until after several.
pub fn Take.here(lesson: Lesson, playhead: Time) -> Take {
  require playhead <= lesson.length

  var moment = playhead
  while lesson.pen_lift_from(moment) > moment { moment = lesson.pen_lift_from(moment) }
  wipes = erasures_of(lesson).filter(erasure => erasure.is_wipe()).map(erasure => erasure.ended_at)
  Take { lesson, moment, erased_at: wipes.first_where(at => at > moment) }
}

// The old writing that she records among.
pub fn Take.board(self) -> List<Mark> { @lesson.board_at(@moment) }

// What she has recorded before her first action.
pub fn Take.blank(self) -> Lesson {
  var recording = Lesson()
  recording.wait_until(max(@moment, 0))
  recording
}

// A question follows the last action, as in Record. If it's the first, it takes a tick, since the
// take's moment belongs to the old lesson.
pub fn Take.with_question(self, take recording: Lesson, text: Str) -> Lesson {
  recording.wait_until(@moment + 1)
  recording.with_question(Question { at: recording.length, text })
}

// Whether all of a recording comes after the take's moment.
pub fn Take.admits(self, recording: Lesson) -> Bool {
  @moment <= recording.length
    and recording.strokes.all(stroke => stroke.id > 0 and stroke.begun_at() > @moment)
    and recording.questions.all(question => question.at > @moment)
}

// A take lasts from its moment to its last action.
fn Take.gap(self, recording: Lesson) -> Gap {
  Gap { after: @moment, ticks: if recording.is_empty() { 0 } else { recording.length - @moment } }
}

// When the writing that's left on the board will be erased, once the take is in.
pub fn Take.erasure_time(self, recording: Lesson) -> Time? {
  @erased_at.map(at => at + @gap(recording).ticks)
}

// The lesson with the recording in it.
pub fn Take.kept(self, recording: Lesson) -> Lesson {
  require @admits(recording)

  if recording.is_empty() { return @lesson }
  (top_id, erased_at) = (@lesson.top_id(), @erasure_time(recording))
  strokes = recording.strokes.map(stroke => ended(stroke, erased_at).renumbered(top_id + stroke.id))
  @lesson.with_inserted(@gap(recording), strokes, recording.questions)
}

fn ended(stroke: Stroke, erased_at: Time?) -> Stroke {
  if erased_at is some(at) { stroke.erased(at) } else { stroke }
}
