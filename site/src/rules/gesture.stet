// One press of the pointer while recording, from when it goes down until it lifts. A gesture works
// on its own copy of the lesson, so it can be kept as one step or dropped without a trace.
import ./geometry { Area, Offset, Spot }
import ./lesson { Lesson }
import ./picking { area_of, picked_by, swept_by }
import ./stroke { Ink, Mark, Point }
import ./thinning { thinned }
import ./timing { Time }

// A move is recorded at most this often, in ticks.
const move_interval = 3

// Chosen strokes can be grabbed by the paper this far around them.
pub const handle_margin = 16

pub type Tool = pen(Ink) | mover | eraser

// `area` is where the strokes were when they were grabbed, and `moved` is how far they've gone.
data Grip { grabbed_at: Spot, area: Area, moved: Offset = Offset {} }

type Motion =
  | writing(ink: Ink, points: List<Point>)
  | erasing(earliest: Time)
  | boxing(from: Spot)
  | moving(Grip)

pub type Gesture { lesson: Lesson, motion: Motion, spot: Spot, pub readonly chosen: List<Int> }

// `chosen` has the strokes that the mover already holds. Nothing is erased before `erases_from`.
pub fn Gesture.new(
  lesson: Lesson,
  tool: Tool,
  chosen: [Int],
  spot: Spot,
  now: Time,
  erases_from: Time = 0,
) -> Gesture {
  held = if tool == :mover { grabbed(last_board(lesson), chosen, spot) } else { [] }
  motion: Motion = match tool {
    :pen(ink) => :writing(ink, [])
    :eraser => :erasing(erases_from)
    :mover => match area_of(last_board(lesson), held) {
      some(area) => :moving(Grip { grabbed_at: spot, area })
      none => :boxing(spot)
    }
  }

  var gesture = Gesture { lesson, motion, spot, chosen: held }
  gesture.follow(spot, now)
  gesture
}

fn grabbed(marks: [Mark], chosen: [Int], spot: Spot) -> List<Int> {
  if area_of(marks, chosen) is some(area) and area.grown(handle_margin).has(spot) { return chosen }
  picked_by(marks, spot, spot)
}

pub fn Gesture.follow(edit self, spot: Spot, now: Time) {
  at = max(now, @lesson.length + 1)
  from = replace(edit @spot, spot)
  match edit @motion {
    :writing(_, points) => if points.last()?.spot != spot { points.push(Point { spot, at }) }
    :erasing(earliest) => {
      ids = swept_by(last_board(@lesson), from, spot)
      if not ids.is_empty() { @lesson.erase(ids, max(at, earliest)) }
    }
    :boxing(corner) => @chosen = picked_by(last_board(@lesson), corner, spot)
    :moving(grip) => if at - @lesson.length >= move_interval {
      grip.drag(edit @lesson, @chosen, spot, at)
    }
  }
}

// Returns the lesson with the gesture recorded in it.
pub fn Gesture.finish(take self, now: Time) -> Lesson {
  match edit @motion {
    // allow(slow-guard): It looks once at the points of one stroke.
    :writing(ink, points) => @lesson.write(ink, thinned(points))
    :moving(grip) => grip.drag(edit @lesson, @chosen, @spot, max(now, @lesson.length + 1))
    :erasing(_) | :boxing(_) => {}
  }

  @lesson
}

// The strokes stop together at the board's edge, so that they keep their shape.
fn Grip.drag(edit self, edit lesson: Lesson, ids: [Int], spot: Spot, at: Time) {
  wanted = @area.fitted(Offset { dx: spot.x - @grabbed_at.x, dy: spot.y - @grabbed_at.y })
  if wanted == @moved { return }
  step = Offset { dx: wanted.dx - @moved.dx, dy: wanted.dy - @moved.dy }
  @moved = wanted
  lesson.move(ids, step, at)
}

// The board as the gesture has left it so far, without any stroke that's still being written.
pub fn Gesture.board(self) -> List<Mark> { last_board(@lesson) }

// The time of that board.
pub fn Gesture.time(self) -> Time { @lesson.length }

pub fn Gesture.wet_ink(self) -> Mark? {
  :writing(ink, points) = @motion else return none
  Mark { id: 0, ink, line: points.map(point => point.spot) }
}

pub fn Gesture.box(self) -> Area? {
  :boxing(corner) = @motion else return none
  Area.between(corner, @spot)
}

fn last_board(lesson: Lesson) -> List<Mark> { lesson.board_at(lesson.length) }
