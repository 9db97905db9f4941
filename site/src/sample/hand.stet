// An imaginary teacher's hand, which records a lesson by the same rules as a real one.
import random
import ../rules/geometry { Offset, Spot }
import ../rules/lesson { Lesson, Question }
import ../rules/stroke { Ink, Point }
import ../rules/timing { second }
import ./glyphs { Place, glyph, strokes_of }

const slant = 0.14
const pen_step = 11.0
const ticks_a_step = 2

pub type Hand { pub readonly lesson: Lesson, tremor: random.Rng }

pub fn Hand.new() -> Hand { Hand { lesson: Lesson(), tremor: random.new(7) } }

pub fn Hand.rest(edit self, ticks: Int) { @lesson.wait_until(@lesson.length + ticks) }

// `y` is the baseline, and a small letter is ten times `scale` high. Returns the strokes' ids.
pub fn Hand.write(
  edit self,
  text: Str,
  x: F64,
  y: F64,
  ink: Ink = :blue,
  scale: F64 = 4.0,
) -> ignorable List<Int> {
  first = @lesson.strokes.size
  var left = x
  for letter in text.chars {
    strokes = strokes_of(glyph(letter))
    baseline = y + @tremor.float() * 4.0 - 2.0
    for curves in strokes {
      @trace(ink, curves.map(curve => curve.map(place => Place {
        x: left + (place.x + place.y * slant) * scale,
        y: baseline - place.y * scale,
      })))
    }

    width = strokes.flat_map(curves => curves.flat_map(curve => curve.map(place => place.x))).max()
      else 2.0
    left += (width + 3.5) * scale
  }

  @rest(second / 2)
  @lesson.strokes[first..].map(stroke => stroke.id)
}

// Draws a shape that's given in the board's own coordinates.
pub fn Hand.sketch(edit self, shape: Str, ink: Ink = :black) {
  for curves in strokes_of(shape) { @trace(ink, curves) }
  @rest(second / 2)
}

pub fn Hand.slide(edit self, ids: [Int], step: Offset, steps: Int) {
  for _ in 0..steps { @lesson.move(ids, step, @lesson.length + 4) }
  @rest(second)
}

pub fn Hand.erase(edit self, ids: [Int]) {
  @lesson.erase(ids, @lesson.length + second)
  @rest(second / 2)
}

pub fn Hand.wipe(edit self) { @erase(@lesson.strokes.map(stroke => stroke.id)) }

pub fn Hand.ask(edit self) {
  @lesson = @lesson.with_question(Question { at: @lesson.length, text: "" })
  @rest(second)
}

fn Hand.trace(edit self, ink: Ink, curves: [List<Place>]) {
  start = @lesson.length + 12
  var points = List<Point>()
  for i, place in curves.flat_map(curve => along(curve)) {
    points.push(Point { spot: Spot.near(place.x, place.y), at: start + i * ticks_a_step })
  }

  @lesson.write(ink, points)
}

// Places about a pen's step apart, on a Catmull-Rom spline through the given ones.
fn along(curve: [Place]) -> List<Place> {
  var places = [curve[0]].list()
  for i in 1..curve.size {
    (a, b, c, d) = (curve[max(i - 2, 0)], curve[i - 1], curve[i], curve[min(i + 1, curve.size - 1)])
    steps = ((c.x - b.x).hypot(c.y - b.y) / pen_step).round().to_int_clamped(1, 40)
    for step in 1..=steps {
      t = F64(step) / F64(steps)
      places.push(Place { x: spline(a.x, b.x, c.x, d.x, t), y: spline(a.y, b.y, c.y, d.y, t) })
    }
  }

  places
}

fn spline(a: F64, b: F64, c: F64, d: F64, t: F64) -> F64 {
  b + 0.5 * t * (c - a + t * (2.0 * a - 5.0 * b + 4.0 * c - d + t * (3.0 * (b - c) + d - a)))
}
