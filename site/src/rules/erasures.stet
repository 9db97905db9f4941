// An eraser takes strokes one at a time. This groups them into what a person would call one
// erasure.
import ./lesson { Lesson }
import ./stroke { Stroke }
import ./timing { Passage, Time, second }

part proofs/erasures

// The eraser can rest this long, and still be on the same erasure.
pub const longest_rest = 5 * second

// `board_size` is how many strokes were on the board at `before`, the last moment before it began.
pub data Erasure { key before: Time, ended_at: Time, ids: List<Int>, board_size: Int }

// An erasure is big if it takes a line of writing, or half of the board unless that's nearly bare.
pub fn Erasure.is_big(self) -> Bool { @ids.size >= 12 or @is_wipe() }

// A wipe clears the way for the next topic. Not every big erasure is one.
pub fn Erasure.is_wipe(self) -> Bool { @ids.size >= 3 and @ids.size * 2 >= @board_size }

// Writing anything ends an erasure, so all that one takes was on the board just before it.
pub fn erasures_of(lesson: Lesson) -> List<Erasure> {
  // Every stroke that's seen and then erased is in an erasure, and no two erasures overlap.
  claim every stroke in lesson.strokes {
    if is_rubbed_out(stroke) {
      any erasure in result { goes_during(stroke, erasure) }
    }
  }

  claim are_in_order(result)
  claim every erasure in result { is_true_of(erasure, lesson) }
  claim every erasure in result {
    any stroke in lesson.strokes { stroke.erased_at == erasure.ended_at }
  }

  // Only a long rest or more writing parts one erasure from the next.
  claim every i in 1..result.size {
    result[i].before + 1 - result[i - 1].ended_at > longest_rest or any stroke in lesson.strokes {
      result[i - 1].before < stroke.begun_at() <= result[i].before
    }
  }

  beginnings = lesson.strokes.map(stroke => stroke.begun_at()).sorted()
  erasings = lesson.strokes.filter_map(erasing_of).sorted()
  erasures = grouped(erasings, beginnings, lesson.strokes)

  prove every erasure in erasures { is_true_of(erasure, lesson) } by {
    true_of_lesson(erasure, lesson, erasings, beginnings)
  }

  erasures
}

// The rests that are all that parts one erasure from the next, since nothing is written in them.
pub fn parting_rests(lesson: Lesson) -> List<Passage> {
  erasures = erasures_of(lesson)
  var rests = List<Passage>()
  for i in 1..erasures.size {
    (earlier, later) = (erasures[i - 1], erasures[i])
    if not lesson.strokes.any(stroke => earlier.before < stroke.begun_at() <= later.before) {
      rests.push(Passage { from: earlier.ended_at, to: later.before + 1 })
    }
  }

  rests
}

// The earliest time for more erasing, if the clock last stopped at `stopped_at`. A lesson has no
// record of that, so where no writing has ended the erasure before the stop, a long rest has to.
pub fn earliest_erasing(lesson: Lesson, stopped_at: Time) -> Time {
  (last, _) = lesson.strokes.filter_map(erasing_of).max() else return 0
  if last > stopped_at or lesson.strokes.any(stroke => stroke.begun_at() >= last) { return 0 }
  last + longest_rest + 1
}

fn grouped(erasings: [(Time, Int)], beginnings: [Time], strokes: [Stroke]) -> List<Erasure> {
  proved require every i, a in erasings {
    every j, b in erasings {
      if i < j { a.0 <= b.0 }
    }
  }

  proved require every erasing in erasings { erasing.0 > 0 }
  proved require is_sorted(beginnings)
  claim is_grouping(result, erasings, beginnings, strokes)
  claim every erasure in result {
    any erasing in erasings { erasing.0 == erasure.ended_at }
  }

  var erasures = List<Erasure>()
  for i, (at, id) in erasings {
    // The erasings so far are grouped. The next either grows the last erasure or begins another.
    invariant is_grouping(erasures, erasings[..i], beginnings, strokes)

    spec so_far = erasures
    if edit erasures.last() is some(latest) and goes_on(latest, at, beginnings) {
      latest.ended_at = at
      latest.ids.push(id)
      proof grows_the_last(so_far, erasures, erasings[..i], at, id, beginnings, strokes)
    } else {
      board_size = strokes.count(stroke => stroke.shows_at(at - 1))
      erasures.push(Erasure { before: at - 1, ended_at: at, ids: [id], board_size })
      proof begins_another(so_far, erasures, erasings[..i], at, id, beginnings, strokes)
    }
  }

  erasures
}

fn erasing_of(stroke: Stroke) -> (Time, Int)? {
  at = try stroke.erased_at
  if at <= stroke.begun_at() { return none }
  (at, stroke.id)
}

fn goes_on(erasure: Erasure, at: Time, beginnings: [Time]) -> Bool {
  proved require is_sorted(beginnings)
  claim result == can_go_on(erasure, at, beginnings)

  next_writing = beginnings.get(beginnings.partition_point(begun => begun <= erasure.before))
  at - erasure.ended_at <= longest_rest and (next_writing else at) >= at
}

pub spec fn is_rubbed_out(stroke: Stroke) -> Bool {
  stroke.erased_at is some(at) and stroke.points[0].at < at
}

pub spec fn goes_during(stroke: Stroke, erasure: Erasure) -> Bool {
  is_rubbed_out(stroke) and stroke.erased_at is some(at) and erasure.before < at <= erasure.ended_at
}

pub spec fn are_in_order(erasures: [Erasure]) -> Bool {
  every i, a in erasures {
    every j, b in erasures {
      if i < j { a.ended_at <= b.before }
    }
  }
}

// It names just the strokes that go during it, the first of them at once, and has no writing in it.
pub spec fn is_true_of(erasure: Erasure, lesson: Lesson) -> Bool {
  erasure.ids.size == lesson.strokes.count(stroke => goes_during(stroke, erasure))
    and erasure.board_size == lesson.strokes.count(stroke => stroke.is_on_board(erasure.before))
    and (any stroke in lesson.strokes {
      goes_during(stroke, erasure) and stroke.erased_at == erasure.before + 1
    })
    and every stroke in lesson.strokes {
      erasure.ids.has(stroke.id) == goes_during(stroke, erasure)
        and not (erasure.before < stroke.begun_at() < erasure.ended_at)
    }
}
