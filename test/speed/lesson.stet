// Prints a saved lesson of 45 minutes, for test/speed.mjs. It has 3,000 strokes of 16 points and
// 125 waits, on 12 boards, each of which has a question and a slip.
import json
import /site/src/rules/geometry { Spot }
import /site/src/rules/lesson { Lesson, Question }
import /site/src/rules/stroke { Point, Stroke }
import /site/src/saving/packing { pack }

fn start_of(n: Int) -> Int { n * 60 + n / 24 * 720 }

fn stroke_of(n: Int) -> Stroke {
  points = List.filled_by(16, i => Point {
    spot: Spot { x: 50 + n % 25 * 60 + 3 * i, y: 50 + n % 250 / 25 * 80 + i * n % 11 },
    at: start_of(n) + 3 * i,
  })

  erased_at = if n % 250 == 100 { start_of(n) + 55 } else { start_of((n / 250 + 1) * 250) - 1 }
  Stroke.of(n + 1, :blue, points, erased_at: erased_at) else panic("it's on the board")
}

fn main() {
  questions =
    List.filled_by(12, board => Question { at: start_of(board * 250 + 9) + 50, text: "Why?" })
  lesson = Lesson.of("Long", start_of(3000), List.filled_by(3000, n => stroke_of(n)), questions)
    else panic("that isn't a lesson")
  Console.print(json.encode(pack(lesson)))
}
