// Finds what's probably worth tidying. The teacher decides.
import ./erasures { erasures_of, longest_rest, parting_rests }
import ./lesson { Lesson, board_stands_still }
import ./stroke { Mark, Stroke }
import ./timing { Passage, Time, are_apart, cut_before, second }

part proofs/suggestions

// A wait is only worth a look if this much of it can go.
const shortest_cut = 3 * second

// This much is left at each end of a silence, so that the lesson still breathes.
const breath = second / 2

// A stroke that's erased within this time was probably a mistake.
const longest_slip = 15 * second

// Writing that was soon rubbed out. `seen_at` is the last moment before it was.
pub data Slip { key seen_at: Time, marks: List<Mark> }

pub fn Slip.ids(self) -> List<Int> { @marks.map(mark => mark.id) }

// The passages in which nothing happens, in order.
pub fn silences_of(lesson: Lesson) -> List<Passage> {
  claim are_apart(result)
  claim every silence in result { is_silent(lesson, silence) }

  times = busy_times(lesson).sorted()
  prove every at in times { at <= lesson.length }
  rests = parting_rests(lesson)
  var silences = List<Passage>()
  for i in 1..times.size {
    invariant every silence in silences { silence.to < times[i - 1] and misses(silence, times) }

    if times[i] - times[i - 1] < shortest_cut { continue }

    // Two erasures that came any closer would become one, and share the first one's page.
    kept = if rests.any(rest => rest.has(times[i - 1])) { longest_rest + 1 } else { 2 * breath }
    (from, to) = (times[i - 1] + kept - breath, times[i] - breath)
    if to - from >= shortest_cut { silences.push(Passage { from, to }) }
  }

  prove every silence in silences { is_silent(lesson, silence) } by {
    is_silent_between(lesson, silence, times)
  }

  silences
}

// The moments at which something happens, and the lesson's two ends, in no order.
fn busy_times(lesson: Lesson) -> List<Time> {
  claim every at in result { at <= lesson.length }
  claim every question in lesson.questions { result.has(question.at) }
  claim every stroke in lesson.strokes { has_times_of(result, stroke) }

  var times: List<Time> = [0, lesson.length]
  for question in lesson.questions { times.push(question.at) }
  for stroke in lesson.strokes { add_times(edit times, stroke) }

  times
}

fn add_times(edit times: List<Time>, stroke: Stroke) {
  claim has_times_of(times, stroke) and every at in old times { times.has(at) }
  claim every last: Time {
    if stroke.is_settled_by(last) and (every at in old times { at <= last }) {
      every at in times { at <= last }
    }
  }

  for point in stroke.points { times.push(point.at) }
  for shift in stroke.shifts { times.push(shift.at) }
  if stroke.erased_at is some(at) { times.push(at) }
}

pub fn without_silences(lesson: Lesson) -> Lesson {
  // The lesson is shorter by just those silences. Every board that it had is still shown, earlier
  // by the time that was cut before it, and every question is still asked about its own.
  claim is_shortened(lesson, silences_of(lesson), result)
  claim every i, question in lesson.questions {
    result.board_at(result.questions[i].at) == lesson.board_at(question.at)
  }

  silences = silences_of(lesson)
  shorter = lesson.cut_all(silences)
  proof cuts_only_time(lesson, silences, shorter)
  shorter
}

// Writing that a question asks about is never a slip, and nor is any that a big erasure takes.
pub fn slips_of(lesson: Lesson) -> List<Slip> {
  // One press removes a slip, so it never has writing that a question or the last board shows.
  claim every slip in result { are_spare(lesson, slip.marks) }

  brief = lesson.strokes.filter(stroke => is_brief(stroke) and not lesson.is_asked_about(stroke))
  prove every stroke in brief { lesson.strokes.has(stroke) and is_spare(lesson, stroke) }
  var slips = List<Slip>()
  for erasure in erasures_of(lesson) {
    if erasure.is_big() { continue }
    marks = brief
      .filter(stroke => erasure.ids.has(stroke.id))
      .map(stroke => stroke.mark_at(erasure.before))
    prove every mark in marks {
      any stroke in brief { stroke.id == mark.id }
    }

    prove are_spare(lesson, marks)
    if not marks.is_empty() { slips.push(Slip { seen_at: erasure.before, marks }) }
  }

  slips
}

fn is_brief(stroke: Stroke) -> Bool { stroke.is_erased_by(stroke.begun_at() + longest_slip) }

spec fn are_spare(lesson: Lesson, marks: [Mark]) -> Bool {
  every mark in marks {
    any stroke in lesson.strokes { stroke.id == mark.id and is_spare(lesson, stroke) }
  }
}

spec fn is_spare(lesson: Lesson, stroke: Stroke) -> Bool {
  not stroke.is_on_board(lesson.length)
    and every question in lesson.questions { not stroke.is_on_board(question.at) }
}

// Nothing is written, moved, erased or asked in it, even at its ends.
spec fn is_silent(lesson: Lesson, passage: Passage) -> Bool {
  passage.to <= lesson.length
    and (every stroke in lesson.strokes {
      not stroke.changes_between(passage.from - 1, passage.to)
    })
    and every question in lesson.questions { not (passage.from <= question.at <= passage.to) }
}

spec fn is_shortened(lesson: Lesson, cuts: [Passage], shorter: Lesson) -> Bool {
  shorter.title == lesson.title
    and shorter.length == lesson.length - cuts.sum(cut => cut.to - cut.from)
    and (every time: Time {
      shorter.board_at(time - cut_before(cuts, time)) == lesson.board_at(time)
    })
    and shorter.questions.size == lesson.questions.size
    and every i, question in lesson.questions {
      shorter.questions[i].text == question.text
        and shorter.questions[i].at == question.at - cut_before(cuts, question.at)
    }
}
