// The form in which a lesson is saved, both in the browser and inside a replay.
//
// `strokes` is a run of numbers (digits.stet). The first is the lesson's length, and then each
// stroke has these:
// - its ink
// - when it's erased, or -1 for never, as a difference from the previous stroke's
// - a count of points, and for each a step in x, y and time from the pen's previous point
// - a count of shifts, and a step for each, or just -1 if they're the previous stroke's shifts
import json { Json }
import ../rules/geometry { Offset, Spot, board_height, board_width }
import ../rules/lesson { Lesson, Question }
import ../rules/stroke { Ink, Mark, Point, Shift, Stroke }
import ../rules/timing { Time, second }
import ./digits { Damaged, Reader, fits, spelling }

part format, proofs/packing

pub data PackedQuestion { at: Time, text: Text }

pub data Packed {
  title: Text,
  strokes: Text,
  questions: List<PackedQuestion>,
  left_out: List<Time> = [],
}

PackedQuestion is Json
pub Packed is Json { omits_defaults = true }

const never_erased = -1
const same_shifts = -1

// The last place and time that was written or read, from which the next is a small step.
data Trail { x: Int = 0, y: Int = 0, at: Int = 0 }

pub fn pack(lesson: Lesson) -> Packed {
  claim is_packing_of(result, lesson)

  var text = "", pen = Trail {}, erased = 0
  digits.write(edit text, lesson.length)
  for i, stroke in lesson.strokes {
    invariant pen == pen_before(lesson.strokes, i) and erased == erased_before(lesson.strokes, i)
    invariant text.bytes + text_from(lesson.strokes, i) == lesson_text(lesson)

    is_repeat = i > 0 and stroke.shifts == lesson.strokes[i - 1].shifts
    write_stroke(edit text, edit pen, edit erased, stroke, is_repeat)
  }

  questions =
    lesson.questions.map(question => PackedQuestion { at: question.at, text: question.text })
  Packed { title: lesson.title, strokes: text, questions, left_out: lesson.left_out }
}

// `is_repeat` says that the stroke's shifts are the previous stroke's.
fn write_stroke(
  edit text: Text,
  edit pen: Trail,
  edit last_erased: Int,
  stroke: Stroke,
  is_repeat: Bool,
) {
  claim text.bytes == (old text).bytes + stroke_text(old pen, old last_erased, stroke, is_repeat)
  claim pen == pen_after(stroke) and last_erased == erased_number(stroke)

  erased = stroke.erased_at else never_erased
  digits.write(edit text, Int(stroke.ink))
  digits.write(edit text, erased - last_erased)
  last_erased = erased
  write_points(edit text, edit pen, stroke.points)
  if is_repeat {
    digits.write(edit text, same_shifts)
  } else {
    write_shifts(edit text, stroke.shifts)
  }
}

fn write_points(edit text: Text, edit pen: Trail, points: [Point]) {
  claim text.bytes == (old text).bytes + run_text(old pen, points.map(point_trail))
  claim if points.last() is some(last) { pen == point_trail(last) }

  digits.write(edit text, points.size)
  for i, point in points {
    invariant pen == trail_before(old pen, points.map(point_trail), i)
    invariant text.bytes + steps_from(old pen, points.map(point_trail), i)
      == (old text).bytes + run_text(old pen, points.map(point_trail))

    pen.write(edit text, point.spot.x, point.spot.y, point.at)
  }
}

fn write_shifts(edit text: Text, shifts: [Shift]) {
  claim text.bytes == (old text).bytes + run_text(Trail {}, shifts.map(shift_trail))

  var trail = Trail {}
  digits.write(edit text, shifts.size)
  for i, shift in shifts {
    invariant trail == trail_before(Trail {}, shifts.map(shift_trail), i)
    invariant text.bytes + steps_from(Trail {}, shifts.map(shift_trail), i)
      == (old text).bytes + run_text(Trail {}, shifts.map(shift_trail))

    trail.write(edit text, shift.offset.dx, shift.offset.dy, shift.at)
  }
}

fn Trail.write(edit self, edit text: Text, x: Int, y: Int, at: Int) {
  claim self == Trail { x, y, at } and text.bytes == (old text).bytes + step_text(old self, self)

  digits.write(edit text, x - @x)
  digits.write(edit text, y - @y)
  digits.write(edit text, at - @at)
  self = Trail { x, y, at }
}

// The strokes are numbered afresh, since their ids aren't saved.
pub fn unpack(packed: Packed) -> Lesson fails Damaged {
  claim every lesson: Lesson {
    if is_savable(lesson) and is_packing_of(packed, lesson) { succeeds and is_copy(result, lesson) }
  }

  var reader = Reader(packed.strokes), pen = Trail {}, erased = 0, strokes = List<Stroke>()
  length = Time.of(reader.next()) else fail Damaged {}
  while not reader.is_done() {
    invariant every i, stroke in strokes { stroke.id == i + 1 }
    invariant every lesson: Lesson {
      if is_savable(lesson) and is_packing_of(packed, lesson) {
        length == lesson.length and has_read(strokes, lesson.strokes, pen, erased, reader.rest())
      }
    }

    prove every lesson: Lesson {
      if is_savable(lesson) and is_packing_of(packed, lesson) {
        strokes.size < lesson.strokes.size
          and comes_next(
            lesson.strokes[strokes.size],
            repeats(lesson.strokes, strokes.size),
            strokes,
            pen,
            erased,
            reader.rest(),
          )
      }
    } by {
      next_stroke_comes(strokes, lesson, pen, erased, reader.rest())
    }

    stroke = read_stroke(edit reader, edit pen, edit erased, strokes)
    strokes.push(stroke)
  }

  questions = packed.questions.map(question => Question { at: question.at, text: question.text })
  prove every lesson: Lesson {
    if is_savable(lesson) and is_packing_of(packed, lesson) {
      are_copies(strokes, lesson.strokes)
        and questions == lesson.questions
        and every stroke in strokes { stroke.is_settled_by(length) }
    }
  }

  Lesson.of(packed.title, length, strokes, questions, packed.left_out) else fail Damaged {}
}

fn read_stroke(
  edit reader: Reader,
  edit pen: Trail,
  edit erased: Int,
  earlier: [Stroke],
) -> Stroke {
  claim if succeeds { result.id == earlier.size + 1 }
  claim every stroke: Stroke {
    every is_repeat: Bool {
      if comes_next(stroke, is_repeat, earlier, old pen, old erased, (old reader).rest()) {
        succeeds
          and has_same_history(result, stroke)
          and pen == pen_after(stroke)
          and erased == erased_number(stroke)
          and (old reader).rest()
            == stroke_text(old pen, old erased, stroke, is_repeat) + reader.rest()
      }
    }
  }

  ink = Ink.all.get(reader.next()) else fail Damaged {}
  erased += reader.next()
  points = read_points(edit reader, edit pen)
  shifts = read_shifts(edit reader) else (copy earlier.last()?.shifts else [])
  Stroke.of(earlier.size + 1, ink, points, shifts: shifts, erased_at: Time.of(erased))
    else fail Damaged {}
}

fn read_points(edit reader: Reader, edit pen: Trail) -> List<Point> {
  claim every points: List<Point> {
    if is_next_run(old pen, points.map(point_trail), (old reader).rest()) {
      succeeds
        and result == points
        and pen == trail_before(old pen, points.map(point_trail), points.size)
        and (old reader).rest() == run_text(old pen, points.map(point_trail)) + reader.rest()
    }
  }

  var found = List<Point>()
  count = reader.next()
  for i in 0..count {
    invariant every points: List<Point> {
      if is_next_run(old pen, points.map(point_trail), (old reader).rest()) {
        count == points.size
          and found == points[..i]
          and is_in_run(
            old pen,
            points.map(point_trail),
            (old reader).rest(),
            i,
            pen,
            reader.rest(),
          )
      }
    }

    at = pen.read(edit reader)
    if not (0 <= pen.x <= board_width and 0 <= pen.y <= board_height) { fail Damaged {} }
    found.push(Point { spot: Spot { x: pen.x, y: pen.y }, at })
  }

  found
}

// Returns none if they're the previous stroke's.
fn read_shifts(edit reader: Reader) -> List<Shift>? {
  claim if (old reader).rest().starts_with(spelling(-1)) {
    succeeds and result is none and (old reader).rest() == spelling(-1) + reader.rest()
  }

  claim every shifts: List<Shift> {
    if is_next_run(Trail {}, shifts.map(shift_trail), (old reader).rest()) {
      succeeds
        and result == shifts
        and (old reader).rest() == run_text(Trail {}, shifts.map(shift_trail)) + reader.rest()
    }
  }

  count = reader.next()
  if count == same_shifts { return none }
  var trail = Trail {}, found = List<Shift>()
  for i in 0..count {
    invariant every shifts: List<Shift> {
      if is_next_run(Trail {}, shifts.map(shift_trail), (old reader).rest()) {
        count == shifts.size
          and found == shifts[..i]
          and is_in_run(
            Trail {},
            shifts.map(shift_trail),
            (old reader).rest(),
            i,
            trail,
            reader.rest(),
          )
      }
    }

    at = trail.read(edit reader)
    found.push(Shift { offset: Offset { dx: trail.x, dy: trail.y }, at })
  }

  found
}

fn Trail.read(edit self, edit reader: Reader) -> Time {
  claim every to: Trail {
    if is_in_range(old self)
        and is_in_range(to)
        and (old reader).rest().starts_with(step_text(old self, to)) {
      succeeds
        and self == to
        and result == to.at
        and (old reader).rest() == step_text(old self, to) + reader.rest()
    }
  }

  @x += reader.next()
  @y += reader.next()
  @at += reader.next()
  Time.of(@at) else fail Damaged {}
}

// What's saved, in the browser or in a replay, reads back with the same board at every moment.
pub proof fn reads_back(lesson: Lesson) {
  require is_savable(lesson)
  claim json.try_decode<Packed>(json.encode(pack(lesson))) == pack(lesson)
  claim is_copy(unpack(pack(lesson)), lesson)
  claim every time: Time {
    are_alike(unpack(pack(lesson)).board_at(time), lesson.board_at(time))
  } by {
    copies_look_alike(unpack(pack(lesson)).strokes, lesson.strokes, time)
  }
}

spec fn are_alike(a: [Mark], b: [Mark]) -> Bool {
  a.size == b.size and every i, mark in a { mark.ink == b[i].ink and mark.line == b[i].line }
}

// A saved number has at most 40 bits. This lesson lasts under a century, and its counts fit too.
pub spec fn is_savable(lesson: Lesson) -> Bool {
  lesson.length < 36_525 * 24 * 3600 * second
    and every stroke in lesson.strokes { fits(stroke.points.size) and fits(stroke.shifts.size) }
}

// Everything is the same, apart from the strokes' ids.
pub spec fn is_copy(loaded: Lesson, lesson: Lesson) -> Bool {
  loaded.title == lesson.title
    and loaded.length == lesson.length
    and loaded.questions == lesson.questions
    and loaded.left_out == lesson.left_out
    and are_copies(loaded.strokes, lesson.strokes)
}

spec fn are_copies(a: [Stroke], b: [Stroke]) -> Bool {
  a.size == b.size and every i, stroke in a { has_same_history(stroke, b[i]) }
}

spec fn has_same_history(a: Stroke, b: Stroke) -> Bool {
  a.ink == b.ink and a.points == b.points and a.shifts == b.shifts and a.erased_at == b.erased_at
}
