// Prints a saved lesson of about 46 minutes, for test/memory.mjs and test/many_cuts.mjs. It has
// 3,000 strokes of 20 points, a wipe after every 150, and a wait of 5.2 s after every 15. On each
// board, the first 131 strokes are moved together twice, in drags of 60 steps.
import json
import /site/src/rules/geometry { Offset, Spot }
import /site/src/rules/lesson { Lesson }
import /site/src/rules/stroke { Point, Shift, Stroke }
import /site/src/saving/packing { pack }

const board_size = 150
const moved_count = 131
const drags_ticks = 400

fn start_of(n: Int) -> Int {
  n * 55 + n / 15 * 503 + (n + board_size - moved_count) / board_size * drags_ticks
}

fn stroke_of(n: Int) -> Stroke {
  (first, place) = (n / board_size * board_size, n % board_size)
  points = List.filled_by(20, i => Point {
    spot: Spot { x: 50 + place % 15 * 90 + 3 * i, y: 50 + place / 15 * 70 + i * n % 11 },
    at: start_of(n) + 2 * i,
  })

  shifts = List.filled_by(if place < moved_count { 120 } else { 0 }, step => Shift {
    offset: Offset { dx: min(step + 1, 60), dy: max(step - 59, 0) },
    at: start_of(first + moved_count) - drags_ticks + step * drags_ticks / 120,
  })

  Stroke.of(n + 1, :blue, points, shifts, start_of(first + board_size - 1) + 45)
    else panic("it's on the board")
}

fn main() {
  lesson = Lesson.of("Long", start_of(2999) + 45, List.filled_by(3000, stroke_of), [])
    else panic("that isn't a lesson")
  Console.print(json.encode(pack(lesson)))
}
