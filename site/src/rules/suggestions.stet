// Finds what's probably worth tidying. The teacher decides.
import ./erasures { erasures_of }
import ./lesson { Lesson }
import ./stroke { Mark, Stroke }
import ./timing { Passage, Time, second }

const shortest_silence = 4 * second

// This much is left at each end of a silence, so that the lesson still breathes.
const breath = second / 2

// A stroke that's erased within this time was probably a mistake.
const longest_slip = 15 * second

// Writing that was soon rubbed out. `seen_at` is the last moment before it was.
pub data Slip { key seen_at: Time, marks: List<Mark> }

pub fn Slip.ids(self) -> List<Int> { @marks.map(mark => mark.id) }

// The passages in which nothing happens, in order.
pub fn silences_of(lesson: Lesson) -> List<Passage> {
  var times: List<Time> = [0, lesson.length]
  for question in lesson.questions { times.push(question.at) }
  for stroke in lesson.strokes {
    for point in stroke.points { times.push(point.at) }
    for shift in stroke.shifts { times.push(shift.at) }
    if stroke.erased_at is some(at) { times.push(at) }
  }

  times.sort()
  var silences = List<Passage>()
  for i in 1..times.size {
    if times[i] - times[i - 1] >= shortest_silence {
      silences.push(Passage { from: times[i - 1] + breath, to: times[i] - breath })
    }
  }

  silences
}

// The last silence goes first, so that the others stay where they were found.
pub fn without_silences(lesson: Lesson) -> Lesson {
  var shorter = lesson
  for silence in reverse silences_of(lesson) { shorter = shorter.cut(silence) }
  shorter
}

// Writing that a question asks about is never a slip, and nor is any that a big erasure takes.
pub fn slips_of(lesson: Lesson) -> List<Slip> {
  brief = lesson.strokes.filter(stroke => is_brief(stroke) and not lesson.is_asked_about(stroke))
  var slips = List<Slip>()
  for erasure in erasures_of(lesson) {
    if erasure.is_big() { continue }
    marks = brief
      .filter(stroke => erasure.ids.has(stroke.id))
      .map(stroke => stroke.mark_at(erasure.before))
    if not marks.is_empty() { slips.push(Slip { seen_at: erasure.before, marks }) }
  }

  slips
}

fn is_brief(stroke: Stroke) -> Bool { stroke.is_erased_by(stroke.begun_at() + longest_slip) }
