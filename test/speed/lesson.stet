// Prints saved lessons of 45 minutes, for test/speed.mjs. Each has 3,000 strokes of 16 points
// and 125 waits. The first is on 12 boards, each of which has a question and a slip. The second is
// never wiped, but cleared a row at a time, so a take has all the rest of it to show faintly. Each
// is followed by a copy with every page left out that can be.
import json
import /site/src/rules/geometry { Spot }
import /site/src/rules/lesson { Lesson, Question }
import /site/src/rules/stills { stills_of }
import /site/src/rules/stroke { Point, Stroke }
import /site/src/rules/timing { Time }
import /site/src/saving/packing { pack }

fn start_of(n: Int) -> Int { n * 60 + n / 24 * 720 }

fn stroke_of(n: Int, erased_at: Time?) -> Stroke {
  points = List.filled_by(16, i => Point {
    spot: Spot { x: 50 + n % 25 * 60 + 3 * i, y: 50 + n % 250 / 25 * 80 + i * n % 11 },
    at: start_of(n) + 3 * i,
  })

  Stroke.of(n + 1, :blue, points, erased_at: erased_at) else panic("it's on the board")
}

fn wiped_at(n: Int) -> Time? {
  if n % 250 == 100 { start_of(n) + 55 } else { start_of((n / 250 + 1) * 250) - 1 }
}

fn cleared_at(n: Int) -> Time? {
  if n < 2750 { start_of(n / 25 * 25 + 250) - 1 } else { none }
}

fn print(erased_at: fn(Int) -> Time?) {
  questions =
    List.filled_by(12, board => Question { at: start_of(board * 250 + 9) + 50, text: "Why?" })
  strokes = List.filled_by(3000, n => stroke_of(n, erased_at(n)))
  var lesson =
    Lesson.of("Long", start_of(3000), strokes, questions) else panic("that isn't a lesson")
  Console.print(json.encode(pack(lesson)))
  lesson.left_out =
    stills_of(lesson).filter(still => still.reason != :question).map(still => still.at)
  Console.print(json.encode(pack(lesson)))
}

fn main() {
  print(wiped_at)
  print(cleared_at)
}
