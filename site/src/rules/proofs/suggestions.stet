// The steps by which suggestions.stet's claims are proved.
part of suggestions

spec fn has_times_of(times: [Time], stroke: Stroke) -> Bool {
  (every point in stroke.points { times.has(point.at) })
    and (every shift in stroke.shifts { times.has(shift.at) })
    and if stroke.erased_at is some(at) { times.has(at) }
}

spec fn misses(passage: Passage, times: [Time]) -> Bool {
  every at in times { at < passage.from or passage.to < at }
}

proof fn is_silent_between(lesson: Lesson, passage: Passage, times: [Time]) {
  require misses(passage, times) and passage.to <= lesson.length
  require every question in lesson.questions { times.has(question.at) }
  require every stroke in lesson.strokes { has_times_of(times, stroke) }
  claim is_silent(lesson, passage)
}

// Cuts that come after a moment don't move it, and never pull a later moment back past it.
proof fn stays_after(cuts: [Passage], moment: Int, time: Int) {
  require are_apart(cuts) and every cut in cuts { moment <= cut.from }
  claim 0 <= cut_before(cuts, time) <= max(time - moment, 0)

  if cuts.size > 0 { stays_after(cuts[1..], cuts[0].to, time) }
}

proof fn cuts_one_more(
  lesson: Lesson,
  silence: Passage,
  later: [Passage],
  longer: Lesson,
  shorter: Lesson,
) {
  require is_silent(lesson, silence) and are_apart(later)
  require every cut in later { silence.to <= cut.from }
  require is_shortened(lesson, later, longer)
  require silence.to <= longer.length and shorter == longer.cut(silence)
  claim is_shortened(lesson, [silence] + later, shorter)

  prove every i, question in lesson.questions {
    if question.at < silence.from {
      longer.questions[i].at == question.at
    } else {
      longer.questions[i].at >= silence.to
    }
  } by {
    stays_after(later, silence.to, question.at)
  }

  prove longer.questions.count(question => silence.has(question.at)) == 0
  prove every time: Time {
    shorter.board_at(time - cut_before([silence] + later, time)) == lesson.board_at(time)
  } by {
    stays_after(later, silence.to, time)
    stays_after(later, silence.to, silence.to)
    if silence.has(time) { board_stands_still(lesson, time, silence.to) }
  }
}
