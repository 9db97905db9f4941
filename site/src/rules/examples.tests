// Small strokes and lessons for the tests of the rules.
import ./geometry { Offset, Spot }
import ./lesson { Lesson, Question }
import ./stroke { Point, Shift, Stroke }
import ./timing { Time }

// A short line that takes 10 ticks to write. Each id has a row of its own.
pub fn dash(id: Int, at: Time, erased_at: Time? = none, moves: [(Time, Int)] = []) -> Stroke {
  points = [
    Point { spot: Spot { x: 100, y: id * 10 }, at },
    Point { spot: Spot { x: 150, y: id * 10 }, at: at + 10 },
  ]
  shifts = moves.map(((time, dx)) => Shift { offset: Offset { dx }, at: time })
  Stroke.of(id, :blue, points, shifts, erased_at) else panic("the dash is off the board")
}

pub fn lesson_of(strokes: [Stroke], questions: [Time] = [], length: Time = 1000) -> Lesson {
  asked = questions.map(at => Question { at, text: "Why {at}?" })
  Lesson.of("Dashes", length, strokes, asked) else panic("that isn't a lesson")
}

pub fn ids_at(lesson: Lesson, time: Int) -> List<Int> { lesson.board_at(time).map(mark => mark.id) }
