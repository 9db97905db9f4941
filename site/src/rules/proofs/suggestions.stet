// The steps by which suggestions.stet's claims are proved.
part of suggestions

spec fn has_times_of(times: [Time], stroke: Stroke) -> Bool {
  (every point in stroke.points { times.has(point.at) })
    and (every shift in stroke.shifts { times.has(shift.at) })
    and if stroke.erased_at is some(at) { times.has(at) }
}

spec fn misses(passage: Passage, times: [Time]) -> Bool {
  every at in times { at < passage.from or passage.to < at }
}

proof fn is_silent_between(lesson: Lesson, passage: Passage, times: [Time]) {
  require misses(passage, times) and passage.to <= lesson.length
  require every question in lesson.questions { times.has(question.at) }
  require every stroke in lesson.strokes { has_times_of(times, stroke) }
  claim is_silent(lesson, passage)
}

proof fn cuts_only_time(lesson: Lesson, silences: [Passage], shorter: Lesson) {
  require are_apart(silences) and every silence in silences { is_silent(lesson, silence) }
  require shorter == lesson.cut_all(silences)
  claim is_shortened(lesson, silences, shorter)

  squeeze = lesson.squeeze_of(silences)
  prove squeeze.spared.size == 0
  prove every time: Time {
    shorter.board_at(time - cut_before(silences, time)) == lesson.board_at(time)
  } by {
    // A moment inside a silence has the board of its end, and comes at the same new time.
    if silences.first_where(silence => silence.has(time)) is some(silence) {
      board_stands_still(lesson, time, silence.to)
      prove squeeze.keeps(silence.to)
      prove cut_before(silences, silence.to) == cut_before(silences, time) + silence.to - time by {
        cuts_the_rest(silences, silence, time)
      }

      prove squeeze.new_time(silence.to) == time - cut_before(silences, time)
    } else {
      prove squeeze.keeps(time) and squeeze.new_time(time) == time - cut_before(silences, time)
    }
  }
}

proof fn cuts_the_rest(cuts: [Passage], cut: Passage, time: Time) {
  require are_apart(cuts) and cuts.has(cut) and cut.from <= time <= cut.to
  require cuts.size <= Size.max_items()
  decreases cut.to - time
  claim cut_before(cuts, cut.to) == cut_before(cuts, time) + cut.to - time

  if time < cut.to { cuts_the_rest(cuts, cut, time + 1) }
}
