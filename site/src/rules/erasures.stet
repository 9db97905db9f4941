// An eraser takes strokes one at a time. This groups them into what a person would call one
// erasure.
import ./lesson { Lesson }
import ./stroke { Stroke }
import ./timing { Time, second }

// The eraser can rest this long, and still be on the same erasure.
const longest_rest = 5 * second

// `board_size` is how many strokes were on the board at `before`, the last moment before it began.
pub data Erasure { key before: Time, ended_at: Time, ids: List<Int>, board_size: Int }

// An erasure is big if it takes a line of writing, or half of the board unless that's nearly bare.
pub fn Erasure.is_big(self) -> Bool {
  @ids.size >= 12 or (@ids.size >= 3 and @ids.size * 2 >= @board_size)
}

// Writing anything ends an erasure, so all that one takes was on the board just before it.
pub fn erasures_of(lesson: Lesson) -> List<Erasure> {
  beginnings = lesson.strokes.map(stroke => stroke.begun_at()).sorted()
  var erasures = List<Erasure>()
  for (at, id) in lesson.strokes.filter_map(erasing_of).sorted() {
    if edit erasures.last() is some(latest) and goes_on(latest, at, beginnings) {
      latest.ended_at = at
      latest.ids.push(id)
    } else {
      board_size = lesson.strokes.count(stroke => stroke.shows_at(at - 1))
      erasures.push(Erasure { before: at - 1, ended_at: at, ids: [id], board_size })
    }
  }

  erasures
}

fn erasing_of(stroke: Stroke) -> (Time, Int)? {
  at = try stroke.erased_at
  if at <= stroke.begun_at() { return none }
  (at, stroke.id)
}

fn goes_on(erasure: Erasure, at: Time, beginnings: [Time]) -> Bool {
  next_writing = beginnings.get(beginnings.partition_point(begun => begun <= erasure.before))
  at - erasure.ended_at <= longest_rest and (next_writing else at) >= at
}
