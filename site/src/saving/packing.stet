// The form in which a lesson is saved, both in the browser and inside a replay.
//
// `strokes` is a run of numbers (digits.stet). The first is the lesson's length, and then each
// stroke has these:
// - its ink
// - when it's erased, or -1 for never, as a difference from the previous stroke's
// - a count of points, and for each a step in x, y and time from the pen's previous point
// - a count of shifts, and a step for each, or just -1 if they're the previous stroke's shifts
import json { Json }
import ../rules/geometry { Offset, Spot, board_height, board_width }
import ../rules/lesson { Lesson, Question }
import ../rules/stroke { Ink, Point, Shift, Stroke }
import ../rules/timing { Time }
import ./digits { Damaged, Reader, spelling }

part format

pub data PackedQuestion { at: Time, text: Text }
pub data Packed { title: Text, strokes: Text, questions: List<PackedQuestion> }
PackedQuestion is Json
pub Packed is Json

const never_erased = -1
const same_shifts = -1

// The last place and time that was written or read, from which the next is a small step.
data Trail { x: Int = 0, y: Int = 0, at: Int = 0 }

pub fn pack(lesson: Lesson) -> Packed {
  claim is_packing_of(result, lesson)

  var text = "", pen = Trail {}, erased = 0
  digits.write(edit text, lesson.length)
  for i, stroke in lesson.strokes {
    invariant pen == pen_before(lesson.strokes, i) and erased == erased_before(lesson.strokes, i)
    invariant text.bytes + text_from(lesson.strokes, i) == lesson_text(lesson)

    is_repeat = i > 0 and stroke.shifts == lesson.strokes[i - 1].shifts
    write_stroke(edit text, edit pen, edit erased, stroke, is_repeat)
  }

  questions =
    lesson.questions.map(question => PackedQuestion { at: question.at, text: question.text })
  Packed { title: lesson.title, strokes: text, questions }
}

// `is_repeat` says that the stroke's shifts are the previous stroke's.
fn write_stroke(
  edit text: Text,
  edit pen: Trail,
  edit last_erased: Int,
  stroke: Stroke,
  is_repeat: Bool,
) {
  claim text.bytes == (old text).bytes + stroke_text(old pen, old last_erased, stroke, is_repeat)
  claim pen == pen_after(stroke) and last_erased == erased_number(stroke)

  erased = stroke.erased_at else never_erased
  digits.write(edit text, Int(stroke.ink))
  digits.write(edit text, erased - last_erased)
  last_erased = erased
  write_points(edit text, edit pen, stroke.points)
  if is_repeat {
    digits.write(edit text, same_shifts)
  } else {
    write_shifts(edit text, stroke.shifts)
  }
}

fn write_points(edit text: Text, edit pen: Trail, points: [Point]) {
  claim text.bytes == (old text).bytes + run_text(old pen, points.map(point_trail))
  claim if points.last() is some(last) { pen == point_trail(last) }

  digits.write(edit text, points.size)
  for i, point in points {
    invariant pen == trail_before(old pen, points.map(point_trail), i)
    invariant text.bytes + steps_from(old pen, points.map(point_trail), i)
      == (old text).bytes + run_text(old pen, points.map(point_trail))

    pen.write(edit text, point.spot.x, point.spot.y, point.at)
  }
}

fn write_shifts(edit text: Text, shifts: [Shift]) {
  claim text.bytes == (old text).bytes + run_text(Trail {}, shifts.map(shift_trail))

  var trail = Trail {}
  digits.write(edit text, shifts.size)
  for i, shift in shifts {
    invariant trail == trail_before(Trail {}, shifts.map(shift_trail), i)
    invariant text.bytes + steps_from(Trail {}, shifts.map(shift_trail), i)
      == (old text).bytes + run_text(Trail {}, shifts.map(shift_trail))

    trail.write(edit text, shift.offset.dx, shift.offset.dy, shift.at)
  }
}

fn Trail.write(edit self, edit text: Text, x: Int, y: Int, at: Int) {
  claim self == Trail { x, y, at } and text.bytes == (old text).bytes + step_text(old self, self)

  digits.write(edit text, x - @x)
  digits.write(edit text, y - @y)
  digits.write(edit text, at - @at)
  self = Trail { x, y, at }
}

// The strokes are numbered afresh, since their ids aren't saved.
pub fn unpack(packed: Packed) -> Lesson fails Damaged {
  var reader = Reader(packed.strokes), pen = Trail {}, erased = 0, strokes = List<Stroke>()
  length = Time.of(reader.next()) else fail Damaged {}
  while not reader.is_done() {
    ink = Ink.all.get(reader.next()) else fail Damaged {}
    erased += reader.next()
    points = read_points(edit reader, edit pen)
    shifts = read_shifts(edit reader) else (strokes.last()?.shifts else [])
    stroke = Stroke.of(strokes.size + 1, ink, points, shifts: shifts, erased_at: Time.of(erased))
    strokes.push(stroke else fail Damaged {})
  }

  questions = packed.questions.map(question => Question { at: question.at, text: question.text })
  Lesson.of(packed.title, length, strokes, questions) else fail Damaged {}
}

fn read_points(edit reader: Reader, edit pen: Trail) -> List<Point> {
  var points = List<Point>()
  for _ in 0..reader.next() {
    at = pen.read(edit reader)
    if not (0 <= pen.x <= board_width and 0 <= pen.y <= board_height) { fail Damaged {} }
    points.push(Point { spot: Spot { x: pen.x, y: pen.y }, at })
  }

  points
}

// Returns none if they're the previous stroke's.
fn read_shifts(edit reader: Reader) -> List<Shift>? {
  count = reader.next()
  if count == same_shifts { return none }
  var trail = Trail {}, shifts = List<Shift>()
  for _ in 0..count {
    at = trail.read(edit reader)
    shifts.push(Shift { offset: Offset { dx: trail.x, dy: trail.y }, at })
  }

  shifts
}

fn Trail.read(edit self, edit reader: Reader) -> Time {
  @x += reader.next()
  @y += reader.next()
  @at += reader.next()
  Time.of(@at) else fail Damaged {}
}
