// Small strokes and lessons for the tests of the rules.
import ./geometry { Offset, Spot }
import ./lesson { Lesson, Question }
import ./stroke { Ink, Point, Shift, Stroke }
import ./takes { Splice }
import ./timing { Passage, Time }

// A short line that takes 10 ticks to write. Each id has a row of its own.
pub fn dash(id: Int, at: Time, erased_at: Time? = none, moves: [(Time, Int)] = []) -> Stroke {
  points = [
    Point { spot: Spot { x: 100, y: id * 10 }, at },
    Point { spot: Spot { x: 150, y: id * 10 }, at: at + 10 },
  ]
  shifts = moves.map(((time, dx)) => Shift { offset: Offset { dx }, at: time })
  Stroke.of(id, :blue, points, shifts, erased_at) else panic("the dash is off the board")
}

pub fn lesson_of(strokes: [Stroke], questions: [Time] = [], length: Time = 1000) -> Lesson {
  asked = questions.map(at => Question { at, text: "Why {at}?" })
  Lesson.of("Dashes", length, strokes, asked) else panic("that isn't a lesson")
}

pub fn ids_at(lesson: Lesson, time: Int) -> List<Int> { lesson.board_at(time).map(mark => mark.id) }

// Generated tests build a lesson from these, as a teacher would. There are few strokes to choose
// from, so that actions often meet.
pub type Pick = Int where 1 <= it <= 8

pub type Act =
  | write(ink: Ink, steps: List<(u8, u8)>)
  | move(ids: List<Pick>, dx: i8, dy: i8)
  | erase(ids: List<Pick>)
  | wipe
  | ask
  | rest(ticks: u8)
  | cut(from: u8, length: u8)
  | record_here(at: u8, ticks: u8)
  | rewrite(ids: List<Pick>, ticks: u8)

pub fn acted_out(acts: [Act]) -> Lesson {
  var lesson = Lesson("Generated")
  for act in acts { perform(edit lesson, act) }
  lesson
}

pub fn perform(edit lesson: Lesson, act: Act) {
  now = lesson.length + 1
  match act {
    :write(ink, steps) => {
      var points = [Point { spot: Spot { x: 200, y: 200 }, at: now }].list()
      for i, (x, y) in steps { points.push(Point { spot: Spot { x, y }, at: now + i + 1 }) }
      lesson.write(ink, points)
    }
    :move(ids, dx, dy) => lesson.move(ids.map(id => Int(id)), Offset { dx, dy }, now)
    :erase(ids) => lesson.erase(ids.map(id => Int(id)), now)
    :wipe => lesson.erase(ids_at(lesson, now), now)
    :ask => lesson = lesson.with_question(Question { at: lesson.length, text: "Why?" })
    :rest(ticks) => lesson.wait_until(now + 3 * Int(ticks))
    :cut(from, length) => {
      start = lesson.length * Int(from) / 255
      lesson = lesson.cut(Passage { from: start, to: min(start + length, lesson.length) })
    }
    :record_here(at, ticks) =>
      lesson = with_a_dot(Splice.here(lesson, lesson.length * Int(at) / 255), ticks)
    :rewrite(ids, ticks) => if Splice.rewriting(lesson, ids.map(id => Int(id))) is some(splice) {
      lesson = with_a_dot(splice, ticks)
    }
  }
}

fn with_a_dot(splice: Splice, ticks: u8) -> Lesson {
  var recording = splice.blank()
  recording.write(:red, [Point { spot: Spot { x: 30, y: 40 }, at: recording.length + 1 + ticks }])
  splice.kept(recording)
}

// A line from x = 100 to 200 in one row, which takes a second to write.
pub fn line(id: Int, at: Time, erased_at: Time? = none, shifts: [Shift] = []) -> Stroke {
  points = [
    Point { spot: Spot { x: 100, y: id * 100 }, at },
    Point { spot: Spot { x: 200, y: id * 100 }, at: at + 100 },
  ]
  Stroke.of(id, :blue, points, shifts, erased_at) else panic("the line is off the board")
}

// A, B, C and D are begun at 1, 3, 5 and 7 s, in the rows at 100 to 400. There's a question at 10
// s, and they're moved 100 to the right at 12 s, and wiped at 20 s. E is written from 22 to 23 s,
// in the row at 500. If `b_is_a_slip`, B is erased at 9 s instead, and so is never moved.
pub fn five_lines(b_is_a_slip: Bool = false) -> Lesson {
  moves = [Shift { offset: Offset { dx: 100 }, at: 1200 }]
  first = List.filled_by(4, i => line(i + 1, 100 + 200 * i, erased_at: 2000, shifts: moves))
  b = if b_is_a_slip { line(2, 300, erased_at: 900) } else { first[1] }
  lesson_of([first[0], b, first[2], first[3], line(5, 2200)], [1000], length: 2300)
}

// A, B and C are begun at 1, 3 and 5 s, in the rows at 100 to 300, and wiped at 9.5 s. D to G are
// begun at 11 to 17 s, in the next four rows, and wiped at 19.5 s. H is written from 22 to 23 s. So
// the pages are at 949, 1949 and 2300.
pub fn three_boards(left_out: [Time] = [], questions: [Time] = []) -> Lesson {
  first = List.filled_by(3, i => line(i + 1, 100 + 200 * i, erased_at: 950))
  second = List.filled_by(4, i => line(i + 4, 1100 + 200 * i, erased_at: 1950))
  var lesson = lesson_of(first + second + [line(8, 2200)], questions, length: 2300)
  lesson.left_out = left_out
  lesson
}

// Thirty dashes are written by 28 s. Each of these gives how many more are then erased, and when.
pub fn thirty_dashes(erasures: [(Size, Time)]) -> Lesson {
  times = erasures.flat_map(((count, at)) => List.filled(count, at))
  strokes = List.filled_by(30, i => dash(i + 1, 90 * (i + 1), erased_at: times.get(i)))
  lesson_of(strokes, length: times.max() else 2800)
}
