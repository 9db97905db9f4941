// A take is a recording that goes into the middle of a lesson. It has two parts: a Splice, which
// says where and how it goes in, and what she records. That's a small Lesson of its own, on the
// same clock, so nothing that she does in it can touch the old writing. A take goes like this:
//
// 1. `Splice.here` or `Splice.rewriting` makes the splice, which never changes afterward.
// 2. `blank` gives the empty recording. She adds to it as she does to a lesson in Record, apart
//    from questions, which go through `with_question`.
// 3. Meanwhile, `board`, `upcoming` and `replaced` give the old writing to draw around hers.
// 4. `kept` gives the lesson with the recording in it. It removes the rewritten strokes, opens a
//    gap in the lesson's time, and puts her strokes there, with their later moves and erasure.
import ./erasures { Erasure, erasures_of }
import ./geometry { Area, Offset, Spot, board_height, board_width }
import ./lesson { Lesson, Question, apart_from, are_layered, is_in_order }
import ./stroke { Mark, Shift, Stroke, fits_board, latest_offset }
import ./timing { Gap, Time, second }

part proofs/takes

// What a take leaves on the board stays for at least this long after its last action.
const reading_time = 2 * second

// Where a take goes, and what becomes of the writing that it leaves on the board. All its times are
// by the clock of `lesson`, which doesn't have the take.
pub type Splice {
  pub readonly lesson: Lesson,
  // The take begins just after this moment.
  pub readonly moment: Int,
  // The old strokes that it replaces.
  pub readonly rewritten: List<Int> = [],
  // The old strokes that are erased just as the first rewritten one appears, as a cut can make
  // happen. They go as the take begins, while the rest of the lesson waits for its end.
  erased_first: List<Int> = [],
  // The new writing follows these moves, and is erased at this time.
  moves: List<Shift> = [],
  erased_at: Time?,
}
  claim -1 <= @moment <= @lesson.length
  claim every move in @moves { move.at <= @lesson.length }
  claim if @erased_at is some(at) { at <= @lesson.length }
  // The new writing is there for as long as any stroke that it replaces was.
  claim every stroke in @lesson.strokes {
    if @rewritten.has(stroke.id) {
      stroke.begun_at() > @moment and not is_later(stroke.erased_at, @erased_at)
    }
  }
  // Rewrite starts just before the first of them.
  claim @rewritten.is_empty()
    or any first in @lesson.strokes { @rewritten.has(first.id) and first.begun_at() == @moment + 1 }
  claim every stroke in @lesson.strokes {
    @erased_first.has(stroke.id)
      == (not @rewritten.is_empty() and stroke.erased_at is some(at) and at == @moment + 1)
  }

// Record here. A cut can join one stroke to the next, so the pen may not lift until after several.
pub fn Splice.here(lesson: Lesson, playhead: Time) -> Splice {
  require playhead <= lesson.length
  claim result.lesson == lesson and result.rewritten.is_empty() and result.moves.is_empty()

  // It starts at the first moment, from the playhead on, at which the pen is up.
  claim result.moment >= playhead and not is_writing_at(lesson, result.moment)
  claim every time in playhead..result.moment { is_writing_at(lesson, time) }

  // Its writing goes at the end of the next wipe, if there is one.
  claim every erasure in erasures_of(lesson) {
    if is_wipe_after(erasure, result.moment) {
      result.erased_at is some(at) and at <= erasure.ended_at
    }
  }

  claim if result.erased_at is some(at) {
    any erasure in erasures_of(lesson) {
      is_wipe_after(erasure, result.moment) and erasure.ended_at == at
    }
  }

  var moment = playhead
  while lesson.pen_lift_from(moment) > moment { moment = lesson.pen_lift_from(moment) }

  wipes = erasures_of(lesson).filter(erasure => erasure.is_wipe() and erasure.ended_at > moment)
  Splice { lesson, moment, erased_at: wipes.map(wipe => wipe.ended_at).min() }
}

// Rewrite. Returns none if the lesson has none of these strokes.
pub fn Splice.rewriting(lesson: Lesson, ids: [Int]) -> Splice? {
  spec named = lesson.strokes.filter(stroke => ids.has(stroke.id))
  claim (result is none) == named.is_empty()
  claim if result is some(splice) {
    splice.lesson == lesson
      and splice.rewritten == ids
      and (any first in named { first.begun_at() == splice.moment + 1 })
      and any leader in named {
        splice.moves == leader.shifts
          and splice.erased_at == leader.erased_at
          and every other in named {
            if other.erased_at == leader.erased_at { leader.begun_at() <= other.begun_at() }
          }
      }
  }

  chosen = lesson.strokes.filter(stroke => ids.has(stroke.id))
  begun_at = try chosen.map(stroke => stroke.begun_at()).min()
  leader =
    try chosen.min_by(stroke => (-(stroke.erased_at else lesson.length + 1), stroke.begun_at()))
  Splice {
    lesson,
    moment: begun_at - 1,
    rewritten: ids,
    erased_first: lesson.strokes
      .filter(stroke => stroke.erased_at == begun_at)
      .map(stroke => stroke.id),
    moves: leader.shifts,
    erased_at: leader.erased_at,
  }
}

// The old writing that she records among.
pub fn Splice.board(self) -> List<Mark> {
  claim every mark in result { not was_gone_first(self, mark.id) }

  @lesson.board_at(@moment).filter(mark => not @erased_first.has(mark.id))
}

// The old writing that's still to come while hers is there, so that she can leave room for it.
pub fn Splice.upcoming(self) -> List<Mark> {
  claim every mark in result { not was_gone_first(self, mark.id) }

  @lesson.strokes
    .filter(stroke => stroke.finished_at() > @moment and not @rewritten.has(stroke.id))
    .filter(stroke => not stroke.is_erased_by(@moment) and not @erased_first.has(stroke.id))
    .filter(stroke => not (@erased_at is some(at) and at <= stroke.begun_at()))
    .map(stroke => stroke.as_written())
}

pub fn Splice.replaced(self) -> List<Mark> {
  @lesson.strokes.filter(stroke => @rewritten.has(stroke.id)).map(stroke => stroke.as_written())
}

// What she has recorded before her first action.
pub fn Splice.blank(self) -> Lesson {
  var recording = Lesson()
  recording.wait_until(max(@moment, 0))
  recording
}

// A question follows the last action, as in Record. If it's the first, it takes a tick, since the
// take's moment belongs to the old lesson.
pub fn Splice.with_question(self, take recording: Lesson, text: Str) -> Lesson {
  recording.wait_until(@moment + 1)
  recording.with_question(Question { at: recording.length, text })
}

// Whether all of a recording comes after the take's moment.
pub fn Splice.admits(self, recording: Lesson) -> Bool {
  @moment <= recording.length
    and recording.strokes.all(stroke => stroke.id > 0 and stroke.begun_at() > @moment)
    and recording.questions.all(question => question.at > @moment)
}

// A take lasts from its moment to its last action, and then stands still if its writing would be
// erased before it could be read.
fn Splice.gap(self, recording: Lesson) -> Gap {
  claim result.after == @moment and result.ticks == length_of(self, recording)

  if recording.is_empty() { return Gap { after: @moment, ticks: 0 } }
  var ticks = recording.length - @moment
  if @erased_at is some(at) and recording.strokes.any(stroke => stroke.shows_at(recording.length)) {
    // When the take ends, the old lesson goes on from its moment. So the finished writing is seen
    // for as long as that lesson takes to get from there to the erasure.
    seen_for = at - @moment
    if seen_for < reading_time { ticks += reading_time - seen_for }
  }

  Gap { after: @moment, ticks }
}

// When the writing that's left on the board will be erased, once the take is in.
pub fn Splice.erasure_time(self, recording: Lesson) -> Time? {
  @erased_at.map(at => at + @gap(recording).ticks)
}

// The lesson with the recording in it.
pub fn Splice.kept(self, recording: Lesson) -> Lesson {
  require @admits(recording) and @lesson.length <= Int.max_value() - @gap(recording).ticks
  claim if recording.is_empty() { result == @lesson }

  spec gap = @gap(recording)
  claim result.length == @lesson.length + gap.ticks and result.title == @lesson.title

  // Every old moment's board is still shown, in order, but for the new and the rewritten strokes.
  // During the take, the old writing stands still, once what's erased first has gone.
  claim recording.is_empty() or keeps_old_boards(self, gap, result)

  // Every question keeps its words and its place among the old writing, and the take's are added.
  claim result.questions.size == @lesson.questions.size + recording.questions.size
  claim every question in recording.questions { result.questions.has(question) }
  claim every question in @lesson.questions {
    any asked in result.questions {
      asked.text == question.text and gap.delays(question.at, asked.at)
    }
  }

  // Her strokes are there, over the earlier writing and under the later.
  claim has_her_strokes(self, recording, result)
  claim are_layered(@lesson, @moment, result)

  // Pupils get two seconds to read all that she left on the board.
  claim every time in recording.length..recording.length + 2 * second {
    shows_all_left(self, recording, result, time)
  }

  // No question is left without the writing that replaced what it asked about.
  claim every question in @lesson.questions {
    if shows_rewritten(self, question.at) {
      shows_all_left(self, recording, result, question.at + gap.ticks)
    }
  }

  // A correction is never seen with writing that had gone when what it replaces appeared.
  claim every time: Time { has_one_topic(self, result.board_at(time)) }

  if recording.is_empty() { return @lesson }
  (top_id, moves) = (@lesson.top_id(), @fitted_moves(recording))
  strokes = recording.strokes.map(stroke => @placed(recording, stroke, moves, top_id + stroke.id))
  remaining = @lesson.without(@rewritten)
  whole = remaining.with_inserted(
    @gap(recording),
    strokes,
    recording.questions,
    erased_first: @erased_first,
  )
  proof same_old_strokes(@lesson, @rewritten, remaining, strokes, whole)
  proof same_old_boards(self, gap, remaining, whole)
  proof pupils_see_it(self, recording, whole)
  prove every time: Time { has_one_topic(self, whole.board_at(time)) } by {
    keeps_topics_apart(self, gap, whole, time)
  }

  whole
}

// The moves that the new writing follows, once the take is in. It stops at the board's edge as one.
fn Splice.fitted_moves(self, recording: Lesson) -> List<Shift> {
  proved require @moment <= recording.length and not recording.is_empty()
  claim are_fitted(self, recording, result)

  spots = recording.board_at(recording.length).flat_map(mark => mark.line)
  area = Area.around(spots) else return []
  ticks = @gap(recording).ticks
  fitted = @moves.map(move => Shift { offset: area.fitted(move.offset), at: move.at + ticks })

  prove every time in @moment..=@lesson.length {
    follows_at(spots, @moves, fitted, ticks, time)
  } by {
    fitted_follow(spots, @moves, fitted, ticks, time)
  }

  fitted
}

fn Splice.placed(self, recording: Lesson, stroke: Stroke, moves: [Shift], id: Int) -> Stroke {
  proved require @admits(recording)
    and recording.strokes.has(stroke)
    and are_fitted(self, recording, moves)
  proved require @lesson.length <= Int.max_value() - length_of(self, recording)
  claim result.id == id and is_made_of(self, recording, stroke, result)
  claim result.is_settled_by(@lesson.length + length_of(self, recording))

  if not stroke.shows_at(recording.length) { return stroke.renumbered(id) }
  prove recording.board_at(recording.length).has(stroke.mark_at(recording.length))
  prove every spot in stroke.mark_at(recording.length).line { spots_left(recording).has(spot) }
  stroke.continued(recording.length, moves, @erasure_time(recording)).renumbered(id)
}

// It's the least that reaches the last action, and leaves two seconds from there until the writing
// that's on the board then is erased.
spec fn length_of(splice: Splice, recording: Lesson) -> Int {
  if recording.is_empty() { return 0 }
  recorded = recording.length - splice.moment
  leaves_writing = any stroke in recording.strokes { stroke.is_on_board(recording.length) }
  at = splice.erased_at else return recorded
  if leaves_writing { max(recorded, recording.length + 2 * second - at) } else { recorded }
}

// Never is later than any time.
spec fn is_later(a: Time?, b: Time?) -> Bool {
  b is some(other) and if a is some(at) { at > other }
}

spec fn is_writing_at(lesson: Lesson, time: Int) -> Bool {
  any stroke in lesson.strokes { stroke.begun_at() <= time < stroke.finished_at() }
}

spec fn is_wipe_after(erasure: Erasure, moment: Int) -> Bool {
  erasure.ended_at > moment and erasure.ids.size >= 3 and 2 * erasure.ids.size >= erasure.board_size
}

// This old stroke had been erased by the time that any of the rewritten ones appeared.
spec fn was_gone_first(splice: Splice, id: Int) -> Bool {
  not splice.rewritten.is_empty() and any stroke in splice.lesson.strokes {
    stroke.id == id and every chosen in splice.lesson.strokes {
      if splice.rewritten.has(chosen.id) { stroke.is_erased_by(chosen.begun_at()) }
    }
  }
}

spec fn has_one_topic(splice: Splice, board: [Mark]) -> Bool {
  if any mark in board { not splice.lesson.has_stroke(mark.id) } {
    every mark in board { not was_gone_first(splice, mark.id) }
  }
}

spec fn keeps_old_boards(splice: Splice, gap: Gap, kept: Lesson) -> Bool {
  every time: Time {
    is_old_writing(
      splice,
      gap,
      time,
      kept.board_at(time).filter(mark => splice.lesson.has_stroke(mark.id)),
    )
  }
}

spec fn is_old_writing(splice: Splice, gap: Gap, time: Time, marks: [Mark]) -> Bool {
  before =
    splice.lesson.board_at(gap.old_time(time)).filter(mark => not splice.rewritten.has(mark.id))
  if gap.has(time) { marks == apart_from(before, splice.erased_first) } else { marks == before }
}

spec fn has_her_strokes(splice: Splice, recording: Lesson, kept: Lesson) -> Bool {
  every stroke in recording.strokes {
    any made in kept.strokes {
      not splice.lesson.has_stroke(made.id) and is_made_of(splice, recording, stroke, made)
    }
  }
}

// It's written just as she wrote it. If she left it on the board, it then follows the take's moves
// from where she left it, and is erased when the take says.
spec fn is_made_of(splice: Splice, recording: Lesson, stroke: Stroke, made: Stroke) -> Bool {
  if made.ink != stroke.ink or made.points != stroke.points { return false }
  if not stroke.is_on_board(recording.length) {
    return made.shifts == stroke.shifts and made.erased_at == stroke.erased_at
  }

  ticks = length_of(splice, recording)
  left = latest_offset(stroke.shifts, recording.length)
  (if splice.erased_at is some(at) {
    made.erased_at is some(later) and later == at + ticks
  } else {
    made.erased_at is none
  })
    and every time in splice.moment..=splice.lesson.length {
      now = latest_offset(made.shifts, time + ticks)
      is_as_far_as_fits(
        spots_left(recording),
        latest_offset(splice.moves, time),
        now.dx - left.dx,
        now.dy - left.dy,
      )
    }
}

spec fn spots_left(recording: Lesson) -> [Spot] {
  recording.board_at(recording.length).flat_map(mark => mark.line)
}

spec fn is_as_far_as_fits(spots: [Spot], wanted: Offset, dx: Int, dy: Int) -> Bool {
  goes_as_far(spots.map(spot => spot.x), board_width, wanted.dx, dx)
    and goes_as_far(spots.map(spot => spot.y), board_height, wanted.dy, dy)
}

// They're all still on the board, and have gone the whole way unless one has met its edge.
spec fn goes_as_far(places: [Int], edge: Int, wanted: Int, went: Int) -> Bool {
  (every place in places { 0 <= place + went <= edge })
    and (went == wanted
      or (0 <= went < wanted and any place in places { place + went == edge })
      or (wanted < went <= 0 and any place in places { place + went == 0 }))
}

spec fn shows_rewritten(splice: Splice, time: Int) -> Bool {
  any stroke in splice.lesson.strokes {
    splice.rewritten.has(stroke.id) and stroke.is_on_board(time)
  }
}

// Each stroke that she left on the board is there, whole.
spec fn shows_all_left(splice: Splice, recording: Lesson, kept: Lesson, time: Int) -> Bool {
  every stroke in recording.strokes {
    if stroke.is_on_board(recording.length) {
      any made in kept.strokes {
        not splice.lesson.has_stroke(made.id)
          and made.points == stroke.points
          and made.is_on_board(time)
          and every point in made.points { point.at <= time }
      }
    }
  }
}
