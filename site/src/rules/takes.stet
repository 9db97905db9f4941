// A take is a recording that goes into the middle of a lesson. What she records is a small lesson
// of its own, on the same clock, so nothing that she does in it can touch the old writing.
import ./erasures { Erasure, erasures_of }
import ./geometry { Area, Offset, Spot, board_height, board_width }
import ./lesson { Lesson, Question, apart_from, are_layered, is_in_order }
import ./stroke { Mark, Shift, Stroke, fits_board, latest_offset }
import ./timing { Gap, Time, second }

part proofs/takes

// What a take leaves on the board stays for at least this long after its last action.
const reading_time = 2 * second

// It goes into `lesson` just after `moment`, in place of the `rewritten` strokes. What it leaves on
// the board follows `moves`, and is erased at `erased_at`, both by that lesson's clock. A cut
// can make an erasure happen just as the first rewritten stroke appears. What that takes is
// `cleared`, and goes as the take begins, while the rest of the lesson waits.
pub type Take {
  pub readonly lesson: Lesson,
  pub readonly moment: Int,
  pub readonly rewritten: List<Int> = [],
  cleared: List<Int> = [],
  moves: List<Shift> = [],
  erased_at: Time?,
}
  claim -1 <= @moment <= @lesson.length
  claim every move in @moves { move.at <= @lesson.length }
  claim if @erased_at is some(at) { at <= @lesson.length }
  // The new writing is there for as long as any stroke that it replaces was.
  claim every stroke in @lesson.strokes {
    if @rewritten.has(stroke.id) {
      stroke.begun_at() > @moment and not is_later(stroke.erased_at, @erased_at)
    }
  }
  // Rewrite starts just before the first of them.
  claim @rewritten.is_empty()
    or any first in @lesson.strokes { @rewritten.has(first.id) and first.begun_at() == @moment + 1 }
  claim every stroke in @lesson.strokes {
    @cleared.has(stroke.id)
      == (not @rewritten.is_empty() and stroke.erased_at is some(at) and at == @moment + 1)
  }

// Record here. A cut can join one stroke to the next, so the pen may not lift until after several.
pub fn Take.here(lesson: Lesson, playhead: Time) -> Take {
  require playhead <= lesson.length
  claim result.lesson == lesson and result.rewritten.is_empty() and result.moves.is_empty()

  // It starts at the first moment, from the playhead on, at which the pen is up.
  claim result.moment >= playhead and not is_writing_at(lesson, result.moment)
  claim every time in playhead..result.moment { is_writing_at(lesson, time) }

  // Its writing goes at the end of the next wipe, if there is one.
  claim every erasure in erasures_of(lesson) {
    if is_wipe_after(erasure, result.moment) {
      result.erased_at is some(at) and at <= erasure.ended_at
    }
  }

  claim if result.erased_at is some(at) {
    any erasure in erasures_of(lesson) {
      is_wipe_after(erasure, result.moment) and erasure.ended_at == at
    }
  }

  var moment = playhead
  while lesson.pen_lift_from(moment) > moment { moment = lesson.pen_lift_from(moment) }

  wipes = erasures_of(lesson).filter(erasure => erasure.is_wipe() and erasure.ended_at > moment)
  Take { lesson, moment, erased_at: wipes.map(wipe => wipe.ended_at).min() }
}

// Rewrite. Returns none if the lesson has none of these strokes.
pub fn Take.rewriting(lesson: Lesson, ids: [Int]) -> Take? {
  spec named = lesson.strokes.filter(stroke => ids.has(stroke.id))
  claim (result is none) == named.is_empty()
  claim if result is some(made) {
    made.lesson == lesson
      and made.rewritten == ids
      and (any first in named { first.begun_at() == made.moment + 1 })
      and any leader in named {
        made.moves == leader.shifts
          and made.erased_at == leader.erased_at
          and every other in named {
            if other.erased_at == leader.erased_at { leader.begun_at() <= other.begun_at() }
          }
      }
  }

  chosen = lesson.strokes.filter(stroke => ids.has(stroke.id))
  begun_at = try chosen.map(stroke => stroke.begun_at()).min()
  leader =
    try chosen.min_by(stroke => (-(stroke.erased_at else lesson.length + 1), stroke.begun_at()))
  Take {
    lesson,
    moment: begun_at - 1,
    rewritten: ids,
    cleared: lesson.strokes.filter(stroke => stroke.erased_at == begun_at).map(stroke => stroke.id),
    moves: leader.shifts,
    erased_at: leader.erased_at,
  }
}

// The old writing that she records among.
pub fn Take.board(self) -> List<Mark> {
  claim every mark in result { not was_gone_first(self, mark.id) }

  @lesson.board_at(@moment).filter(mark => not @cleared.has(mark.id))
}

// The old writing that's still to come while hers is there, so that she can leave room for it.
pub fn Take.upcoming(self) -> List<Mark> {
  claim every mark in result { not was_gone_first(self, mark.id) }

  @lesson.strokes
    .filter(stroke => stroke.finished_at() > @moment and not @rewritten.has(stroke.id))
    .filter(stroke => not stroke.is_erased_by(@moment) and not @cleared.has(stroke.id))
    .filter(stroke => not (@erased_at is some(at) and at <= stroke.begun_at()))
    .map(stroke => stroke.as_written())
}

pub fn Take.replaced(self) -> List<Mark> {
  @lesson.strokes.filter(stroke => @rewritten.has(stroke.id)).map(stroke => stroke.as_written())
}

// What she has recorded before her first action.
pub fn Take.blank(self) -> Lesson {
  var recording = Lesson()
  recording.wait_until(max(@moment, 0))
  recording
}

// A question follows the last action, as in Record. If it's the first, it takes a tick, since the
// take's moment belongs to the old lesson.
pub fn Take.with_question(self, take recording: Lesson, text: Str) -> Lesson {
  recording.wait_until(@moment + 1)
  recording.with_question(Question { at: recording.length, text })
}

// Whether all of a recording comes after the take's moment.
pub fn Take.admits(self, recording: Lesson) -> Bool {
  @moment <= recording.length
    and recording.strokes.all(stroke => stroke.id > 0 and stroke.begun_at() > @moment)
    and recording.questions.all(question => question.at > @moment)
}

// A take lasts from its moment to its last action, and then stands still if its writing would be
// erased before it could be read.
fn Take.gap(self, recording: Lesson) -> Gap {
  claim result.after == @moment and result.ticks == length_of(self, recording)

  if recording.is_empty() { return Gap { after: @moment, ticks: 0 } }
  var ticks = recording.length - @moment
  if @erased_at is some(at)
      and at - @moment < reading_time
      and recording.strokes.any(stroke => stroke.shows_at(recording.length)) {
    ticks += reading_time - (at - @moment)
  }

  Gap { after: @moment, ticks }
}

// When the writing that's left on the board will be erased, once the take is in.
pub fn Take.erasure_time(self, recording: Lesson) -> Time? {
  @erased_at.map(at => at + @gap(recording).ticks)
}

// The lesson with the recording in it.
pub fn Take.kept(self, recording: Lesson) -> Lesson {
  require @admits(recording) and @lesson.length <= Int.max_value() - @gap(recording).ticks
  claim if recording.is_empty() { result == @lesson }

  spec gap = @gap(recording)
  claim result.length == @lesson.length + gap.ticks and result.title == @lesson.title

  // Every old moment's board is still shown, in order, but for the new and the rewritten strokes.
  // During the take, the old writing that isn't cleared stands still.
  claim recording.is_empty() or keeps_old_boards(self, gap, result)

  // Every question keeps its words and its place among the old writing, and the take's are added.
  claim result.questions.size == @lesson.questions.size + recording.questions.size
  claim every question in recording.questions { result.questions.has(question) }
  claim every question in @lesson.questions {
    any asked in result.questions {
      asked.text == question.text and gap.delays(question.at, asked.at)
    }
  }

  // Her strokes are there, over the earlier writing and under the later.
  claim has_her_strokes(self, recording, result)
  claim are_layered(@lesson, @moment, result)

  // Pupils get two seconds to read all that she left on the board.
  claim every time in recording.length..recording.length + 2 * second {
    shows_all_left(self, recording, result, time)
  }

  // No question is left without the writing that replaced what it asked about.
  claim every question in @lesson.questions {
    if shows_rewritten(self, question.at) {
      shows_all_left(self, recording, result, question.at + gap.ticks)
    }
  }

  // A correction is never seen with writing that had gone when what it replaces appeared.
  claim every time: Time { has_one_topic(self, result.board_at(time)) }

  if recording.is_empty() { return @lesson }
  (top_id, moves) = (@lesson.top_id(), @fitted_moves(recording))
  strokes = recording.strokes.map(stroke => @placed(recording, stroke, moves, top_id + stroke.id))
  remaining = @lesson.without(@rewritten)
  whole = remaining.with_inserted(@gap(recording), strokes, recording.questions, cleared: @cleared)
  proof same_old_strokes(@lesson, @rewritten, remaining, strokes, whole)
  proof same_old_boards(self, gap, remaining, whole)
  proof pupils_see_it(self, recording, whole)
  prove every time: Time { has_one_topic(self, whole.board_at(time)) } by {
    keeps_topics_apart(self, gap, whole, time)
  }

  whole
}

// The moves that the new writing follows, once the take is in. It stops at the board's edge as one.
fn Take.fitted_moves(self, recording: Lesson) -> List<Shift> {
  proved require @moment <= recording.length and not recording.is_empty()
  claim are_fitted(self, recording, result)

  spots = recording.board_at(recording.length).flat_map(mark => mark.line)
  area = Area.around(spots) else return []
  ticks = @gap(recording).ticks
  fitted = @moves.map(move => Shift { offset: area.fitted(move.offset), at: move.at + ticks })

  prove every time in @moment..=@lesson.length {
    follows_at(spots, @moves, fitted, ticks, time)
  } by {
    fitted_follow(spots, @moves, fitted, ticks, time)
  }

  fitted
}

fn Take.placed(self, recording: Lesson, stroke: Stroke, moves: [Shift], id: Int) -> Stroke {
  proved require @admits(recording)
    and recording.strokes.has(stroke)
    and are_fitted(self, recording, moves)
  proved require @lesson.length <= Int.max_value() - length_of(self, recording)
  claim result.id == id and is_made_of(self, recording, stroke, result)
  claim result.is_settled_by(@lesson.length + length_of(self, recording))

  if not stroke.shows_at(recording.length) { return stroke.renumbered(id) }
  prove recording.board_at(recording.length).has(stroke.mark_at(recording.length))
  prove every spot in stroke.mark_at(recording.length).line { spots_left(recording).has(spot) }
  stroke.continued(recording.length, moves, @erasure_time(recording)).renumbered(id)
}

// It's the least that reaches the last action, and leaves two seconds from there until the writing
// that's on the board then is erased.
spec fn length_of(place: Take, recording: Lesson) -> Int {
  if recording.is_empty() { return 0 }
  recorded = recording.length - place.moment
  leaves_writing = any stroke in recording.strokes { stroke.is_on_board(recording.length) }
  at = place.erased_at else return recorded
  if leaves_writing { max(recorded, recording.length + 2 * second - at) } else { recorded }
}

// Never is later than any time.
spec fn is_later(a: Time?, b: Time?) -> Bool {
  b is some(other) and if a is some(at) { at > other }
}

spec fn is_writing_at(lesson: Lesson, time: Int) -> Bool {
  any stroke in lesson.strokes { stroke.begun_at() <= time < stroke.finished_at() }
}

spec fn is_wipe_after(erasure: Erasure, moment: Int) -> Bool {
  erasure.ended_at > moment and erasure.ids.size >= 3 and 2 * erasure.ids.size >= erasure.board_size
}

// This old stroke had been erased by the time that any of the rewritten ones appeared.
spec fn was_gone_first(place: Take, id: Int) -> Bool {
  not place.rewritten.is_empty() and any stroke in place.lesson.strokes {
    stroke.id == id and every chosen in place.lesson.strokes {
      if place.rewritten.has(chosen.id) { stroke.is_erased_by(chosen.begun_at()) }
    }
  }
}

spec fn has_one_topic(place: Take, board: [Mark]) -> Bool {
  if any mark in board { not place.lesson.has_stroke(mark.id) } {
    every mark in board { not was_gone_first(place, mark.id) }
  }
}

spec fn keeps_old_boards(place: Take, gap: Gap, kept: Lesson) -> Bool {
  every time: Time {
    is_old_writing(
      place,
      gap,
      time,
      kept.board_at(time).filter(mark => place.lesson.has_stroke(mark.id)),
    )
  }
}

spec fn is_old_writing(place: Take, gap: Gap, time: Time, marks: [Mark]) -> Bool {
  before =
    place.lesson.board_at(gap.old_time(time)).filter(mark => not place.rewritten.has(mark.id))
  if gap.has(time) { marks == apart_from(before, place.cleared) } else { marks == before }
}

spec fn has_her_strokes(place: Take, recording: Lesson, kept: Lesson) -> Bool {
  every stroke in recording.strokes {
    any made in kept.strokes {
      not place.lesson.has_stroke(made.id) and is_made_of(place, recording, stroke, made)
    }
  }
}

// It's written just as she wrote it. If she left it on the board, it then follows the take's moves
// from where she left it, and is erased when the take says.
spec fn is_made_of(place: Take, recording: Lesson, stroke: Stroke, made: Stroke) -> Bool {
  if made.ink != stroke.ink or made.points != stroke.points { return false }
  if not stroke.is_on_board(recording.length) {
    return made.shifts == stroke.shifts and made.erased_at == stroke.erased_at
  }

  ticks = length_of(place, recording)
  left = latest_offset(stroke.shifts, recording.length)
  (if place.erased_at is some(at) {
    made.erased_at is some(later) and later == at + ticks
  } else {
    made.erased_at is none
  })
    and every time in place.moment..=place.lesson.length {
      now = latest_offset(made.shifts, time + ticks)
      is_as_far_as_fits(
        spots_left(recording),
        latest_offset(place.moves, time),
        now.dx - left.dx,
        now.dy - left.dy,
      )
    }
}

spec fn spots_left(recording: Lesson) -> [Spot] {
  recording.board_at(recording.length).flat_map(mark => mark.line)
}

spec fn is_as_far_as_fits(spots: [Spot], wanted: Offset, dx: Int, dy: Int) -> Bool {
  goes_as_far(spots.map(spot => spot.x), board_width, wanted.dx, dx)
    and goes_as_far(spots.map(spot => spot.y), board_height, wanted.dy, dy)
}

// They're all still on the board, and have gone the whole way unless one has met its edge.
spec fn goes_as_far(places: [Int], edge: Int, wanted: Int, went: Int) -> Bool {
  (every place in places { 0 <= place + went <= edge })
    and (went == wanted
      or (0 <= went < wanted and any place in places { place + went == edge })
      or (wanted < went <= 0 and any place in places { place + went == 0 }))
}

spec fn shows_rewritten(place: Take, time: Int) -> Bool {
  any stroke in place.lesson.strokes { place.rewritten.has(stroke.id) and stroke.is_on_board(time) }
}

// Each stroke that she left on the board is there, whole.
spec fn shows_all_left(place: Take, recording: Lesson, kept: Lesson, time: Int) -> Bool {
  every stroke in recording.strokes {
    if stroke.is_on_board(recording.length) {
      any made in kept.strokes {
        not place.lesson.has_stroke(made.id)
          and made.points == stroke.points
          and made.is_on_board(time)
          and every point in made.points { point.at <= time }
      }
    }
  }
}
