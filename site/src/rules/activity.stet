// How busy the teacher is at each stage of a lesson, for the timeline.
import ./lesson { Lesson }
import ./stroke { Ink }
import ./timing { Time, second }

// What happened in one stretch of the lesson. `ink` is the last one that was used in it.
pub data Stretch { points: Int = 0, ink: Ink = :blue, has_move: Bool = false, erased: Int = 0 }

pub fn stretches_of(lesson: Lesson, count: Size) -> List<Stretch> {
  require count > 0

  var stretches = List.filled(count, Stretch {})
  for stroke in lesson.strokes {
    for point in stroke.points {
      edit stretch = stretches[stretch_at(point.at, lesson.length, count)]
      stretch.points += 1
      stretch.ink = stroke.ink
    }

    for shift in stroke.shifts {
      stretches[stretch_at(shift.at, lesson.length, count)].has_move = true
    }

    if stroke.erased_at is some(at) { stretches[stretch_at(at, lesson.length, count)].erased += 1 }
  }

  stretches
}

fn stretch_at(time: Time, length: Time, count: Size) -> Int { time * count / (length + 1) }

// Round times to label a ruler with, of which there are never more than eight.
pub fn ruler_times(length: Time) -> List<Time> {
  round_steps = [1, 2, 5, 10, 15, 30, 60, 120, 300, 600].map(seconds => seconds * second)
  step = round_steps.first_where(step => length / step < 8)
    else (length / (600 * second * 8) + 1) * 600 * second
  List.filled_by(length / step + 1, i => i * step)
}
