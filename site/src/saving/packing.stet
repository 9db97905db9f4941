// The form in which a lesson is saved, both in the browser and inside a replay.
//
// `strokes` is a run of numbers (digits.stet). The first is the lesson's length, and then each
// stroke has these:
// - its ink
// - when it's erased, or -1 for never, as a difference from the previous stroke's
// - a count of points, and for each a step in x, y and time from the pen's previous point
// - a count of shifts, and a step for each, or just -1 if they're the previous stroke's shifts
import json { Json }
import ../rules/geometry { Offset, Spot, board_height, board_width }
import ../rules/lesson { Lesson, Question }
import ../rules/stroke { Ink, Point, Shift, Stroke }
import ../rules/timing { Time }
import ./digits { Damaged, Reader }

pub data PackedQuestion { at: Time, text: Text }
pub data Packed { title: Text, strokes: Text, questions: List<PackedQuestion> }
PackedQuestion is Json
pub Packed is Json

const never_erased = -1
const same_shifts = -1

// The last place and time that was written or read, from which the next is a small step.
data Trail { x: Int = 0, y: Int = 0, at: Int = 0 }

pub fn pack(lesson: Lesson) -> Packed {
  var text = "", pen = Trail {}, last_erased = 0
  digits.write(edit text, lesson.length)
  for i, stroke in lesson.strokes {
    erased = stroke.erased_at else never_erased
    for number in [Int(stroke.ink), erased - last_erased, stroke.points.size] {
      digits.write(edit text, number)
    }

    last_erased = erased
    for point in stroke.points { pen.write(edit text, point.spot.x, point.spot.y, point.at) }
    if i > 0 and stroke.shifts == lesson.strokes[i - 1].shifts {
      digits.write(edit text, same_shifts)
    } else {
      write_shifts(edit text, stroke.shifts)
    }
  }

  questions =
    lesson.questions.map(question => PackedQuestion { at: question.at, text: question.text })
  Packed { title: lesson.title, strokes: text, questions }
}

fn write_shifts(edit text: Text, shifts: [Shift]) {
  var trail = Trail {}
  digits.write(edit text, shifts.size)
  for shift in shifts {
    trail.write(edit text, shift.offset.dx, shift.offset.dy, shift.at)
  }
}

fn Trail.write(edit self, edit text: Text, x: Int, y: Int, at: Int) {
  for step in [x - @x, y - @y, at - @at] { digits.write(edit text, step) }
  self = Trail { x, y, at }
}

// The strokes are numbered afresh, since their ids aren't saved.
pub fn unpack(packed: Packed) -> Lesson fails Damaged {
  var reader = Reader(packed.strokes), pen = Trail {}, erased = 0, strokes = List<Stroke>()
  length = Time.of(reader.next()) else fail Damaged {}
  while not reader.is_done() {
    ink = Ink.all.get(reader.next()) else fail Damaged {}
    erased += reader.next()
    points = read_points(edit reader, edit pen)
    shifts = read_shifts(edit reader) else (strokes.last()?.shifts else [])
    stroke = Stroke.of(strokes.size + 1, ink, points, shifts: shifts, erased_at: Time.of(erased))
    strokes.push(stroke else fail Damaged {})
  }

  questions = packed.questions.map(question => Question { at: question.at, text: question.text })
  Lesson.of(packed.title, length, strokes, questions) else fail Damaged {}
}

fn read_points(edit reader: Reader, edit pen: Trail) -> List<Point> {
  var points = List<Point>()
  for _ in 0..reader.next() {
    at = pen.read(edit reader)
    if not (0 <= pen.x <= board_width and 0 <= pen.y <= board_height) { fail Damaged {} }
    points.push(Point { spot: Spot { x: pen.x, y: pen.y }, at })
  }

  points
}

// Returns none if they're the previous stroke's.
fn read_shifts(edit reader: Reader) -> List<Shift>? {
  count = reader.next()
  if count == same_shifts { return none }
  var trail = Trail {}, shifts = List<Shift>()
  for _ in 0..count {
    at = trail.read(edit reader)
    shifts.push(Shift { offset: Offset { dx: trail.x, dy: trail.y }, at })
  }

  shifts
}

fn Trail.read(edit self, edit reader: Reader) -> Time {
  @x += reader.next()
  @y += reader.next()
  @at += reader.next()
  Time.of(@at) else fail Damaged {}
}
