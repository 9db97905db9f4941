// A take is a recording that goes into the middle of a lesson. What she records is a small lesson
// of its own, on the same clock, so nothing that she does in it can touch the old writing.
import ./erasures { erasures_of }
import ./geometry { Area }
import ./lesson { Lesson, Question }
import ./stroke { Mark, Shift, Stroke }
import ./timing { Gap, Time }

// It goes into `lesson` just after `moment`, in place of the `rewritten` strokes. What it leaves on
// the board follows `moves`, and is erased at `erased_at`, both by that lesson's clock.
pub type Take {
  pub readonly lesson: Lesson,
  pub readonly moment: Int,
  pub readonly rewritten: List<Int> = [],
  moves: List<Shift> = [],
  erased_at: Time?,
}
  claim -1 <= @moment <= @lesson.length
  claim every move in @moves { move.at <= @lesson.length }
  claim if @erased_at is some(at) { at <= @lesson.length }

// Record here. A cut can join one stroke to the next, so the pen may not lift until after several.
pub fn Take.here(lesson: Lesson, playhead: Time) -> Take {
  require playhead <= lesson.length

  var moment = playhead
  while lesson.pen_lift_from(moment) > moment { moment = lesson.pen_lift_from(moment) }
  wipes = erasures_of(lesson).filter(erasure => erasure.is_wipe()).map(erasure => erasure.ended_at)
  Take { lesson, moment, erased_at: wipes.first_where(at => at > moment) }
}

// Rewrite. Returns none if the lesson has none of these strokes.
pub fn Take.rewriting(lesson: Lesson, ids: [Int]) -> Take? {
  chosen = lesson.strokes.filter(stroke => ids.has(stroke.id))
  begun_at = try chosen.map(stroke => stroke.begun_at()).min()
  leader =
    try chosen.min_by(stroke => (-(stroke.erased_at else lesson.length + 1), stroke.begun_at()))
  Take {
    lesson,
    moment: begun_at - 1,
    rewritten: ids,
    moves: leader.shifts,
    erased_at: leader.erased_at,
  }
}

// The old writing that she records among.
pub fn Take.board(self) -> List<Mark> { @lesson.board_at(@moment) }

// The old writing that's still to come while hers is there, so that she can leave room for it.
pub fn Take.upcoming(self) -> List<Mark> {
  @lesson.strokes
    .filter(stroke => stroke.finished_at() > @moment and not @rewritten.has(stroke.id))
    .filter(stroke => not (@erased_at is some(at) and at <= stroke.begun_at()))
    .map(stroke => stroke.as_written())
}

pub fn Take.replaced(self) -> List<Mark> {
  @lesson.strokes.filter(stroke => @rewritten.has(stroke.id)).map(stroke => stroke.as_written())
}

// What she has recorded before her first action.
pub fn Take.blank(self) -> Lesson {
  var recording = Lesson()
  recording.wait_until(max(@moment, 0))
  recording
}

// A question follows the last action, as in Record. If it's the first, it takes a tick, since the
// take's moment belongs to the old lesson.
pub fn Take.with_question(self, take recording: Lesson, text: Str) -> Lesson {
  recording.wait_until(@moment + 1)
  recording.with_question(Question { at: recording.length, text })
}

// Whether all of a recording comes after the take's moment.
pub fn Take.admits(self, recording: Lesson) -> Bool {
  @moment <= recording.length
    and recording.strokes.all(stroke => stroke.id > 0 and stroke.begun_at() > @moment)
    and recording.questions.all(question => question.at > @moment)
}

// A take lasts from its moment to its last action.
fn Take.gap(self, recording: Lesson) -> Gap {
  Gap { after: @moment, ticks: if recording.is_empty() { 0 } else { recording.length - @moment } }
}

// When the writing that's left on the board will be erased, once the take is in.
pub fn Take.erasure_time(self, recording: Lesson) -> Time? {
  @erased_at.map(at => at + @gap(recording).ticks)
}

// The lesson with the recording in it.
pub fn Take.kept(self, recording: Lesson) -> Lesson {
  require @admits(recording)

  if recording.is_empty() { return @lesson }
  (top_id, moves) = (@lesson.top_id(), @fitted_moves(recording))
  strokes = recording.strokes.map(stroke => {
    is_left = stroke.shows_at(recording.length)
    whole = if is_left {
      stroke.continued(recording.length, moves, @erasure_time(recording))
    } else {
      stroke
    }

    whole.renumbered(top_id + stroke.id)
  })

  @lesson.without(@rewritten).with_inserted(@gap(recording), strokes, recording.questions)
}

// The moves that the new writing follows, once the take is in. It stops at the board's edge as one.
fn Take.fitted_moves(self, recording: Lesson) -> List<Shift> {
  left = recording.board_at(recording.length).flat_map(mark => mark.line)
  area = Area.around(left) else return []
  gap = @gap(recording)
  @moves.map(move => Shift { offset: area.fitted(move.offset), at: move.at + gap.ticks })
}
