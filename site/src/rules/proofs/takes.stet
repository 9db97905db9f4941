// The steps by which takes.stet's claims are proved.
part of takes

spec fn are_fitted(place: Take, recording: Lesson, fitted: [Shift]) -> Bool {
  (spots, ticks) = (spots_left(recording), length_of(place, recording))
  (every move in fitted {
    move.at <= place.lesson.length + ticks and every spot in spots { spot.can_shift(move.offset) }
  })
    and if not spots.is_empty() {
      every time in place.moment..=place.lesson.length {
        follows_at(spots, place.moves, fitted, ticks, time)
      }
    }
}

spec fn follows_at(spots: [Spot], moves: [Shift], fitted: [Shift], ticks: Int, time: Int) -> Bool {
  now = latest_offset(fitted, time + ticks)
  is_as_far_as_fits(spots, latest_offset(moves, time), now.dx, now.dy)
}

proof fn fitted_follow(spots: [Spot], moves: [Shift], fitted: [Shift], ticks: Int, time: Int) {
  require fitted.size == moves.size and every i, move in moves {
    fitted[i].at == move.at + ticks
      and is_as_far_as_fits(spots, move.offset, fitted[i].offset.dx, fitted[i].offset.dy)
  }

  claim follows_at(spots, moves, fitted, ticks, time)

  if moves.size > 0 {
    fitted_follow(spots, moves[..moves.size - 1], fitted[..fitted.size - 1], ticks, time)
  }
}

// A stroke of the whole is old in both senses or in neither, since no new one has a removed one's
// id.
spec fn agree_on_old(lesson: Lesson, remaining: Lesson, whole: Lesson) -> Bool {
  every stroke in whole.strokes {
    lesson.has_stroke(stroke.id) == remaining.has_stroke(stroke.id)
  }
}

proof fn same_old_strokes(
  lesson: Lesson,
  ids: [Int],
  remaining: Lesson,
  strokes: [Stroke],
  whole: Lesson,
) {
  require identical(remaining, lesson.without(ids))
  require every stroke in strokes { not lesson.has_stroke(stroke.id) }
  require every stroke in whole.strokes { strokes.has(stroke) or remaining.has_stroke(stroke.id) }
  claim agree_on_old(lesson, remaining, whole)
  claim if is_in_order(lesson.strokes) { is_in_order(remaining.strokes) }
}

proof fn same_old_boards(place: Take, gap: Gap, remaining: Lesson, whole: Lesson) {
  require identical(remaining, place.lesson.without(place.rewritten))
    and agree_on_old(place.lesson, remaining, whole)
  require every time: Time {
    remaining.shows_around(
      gap,
      place.cleared,
      time,
      whole.board_at(time).filter(mark => remaining.has_stroke(mark.id)),
    )
  }

  claim keeps_old_boards(place, gap, whole)

  prove every time: Time {
    is_old_writing(
      place,
      gap,
      time,
      whole.board_at(time).filter(mark => place.lesson.has_stroke(mark.id)),
    )
  } by {
    same_old_marks(whole.board_at(time), place.lesson, remaining, whole)
  }
}

proof fn same_old_marks(marks: [Mark], lesson: Lesson, remaining: Lesson, whole: Lesson) {
  require agree_on_old(lesson, remaining, whole)
    and every mark in marks { whole.has_stroke(mark.id) }
  claim marks.filter(mark => lesson.has_stroke(mark.id))
    == marks.filter(mark => remaining.has_stroke(mark.id))

  if marks.size > 0 { same_old_marks(marks[1..], lesson, remaining, whole) }
}

proof fn keeps_topics_apart(place: Take, gap: Gap, whole: Lesson, time: Time) {
  require gap.after == place.moment and keeps_old_boards(place, gap, whole)
  require every stroke in whole.strokes {
    place.lesson.has_stroke(stroke.id) or stroke.begun_at() > place.moment
  }

  claim has_one_topic(place, whole.board_at(time))

  // Until the take begins, there's no new writing.
  if time > place.moment {
    shown = whole.board_at(time).filter(mark => place.lesson.has_stroke(mark.id))
    none_gone_first(place, gap, time, shown)
  }
}

proof fn none_gone_first(place: Take, gap: Gap, time: Time, marks: [Mark]) {
  require gap.after == place.moment
    and time > place.moment
    and is_old_writing(place, gap, time, marks)
  claim every mark in marks { not was_gone_first(place, mark.id) }

  board = place.lesson.board_at(gap.old_time(time))
  before = board.filter(mark => not place.rewritten.has(mark.id))
  prove every mark in before {
    (gap.has(time) and place.cleared.has(mark.id)) or not was_gone_first(place, mark.id)
  }
}

proof fn pupils_see_it(place: Take, recording: Lesson, whole: Lesson) {
  require has_her_strokes(place, recording, whole)
  claim every time in recording.length..recording.length + 2 * second {
    shows_all_left(place, recording, whole, time)
  }

  claim every question in place.lesson.questions {
    if shows_rewritten(place, question.at) {
      shows_all_left(place, recording, whole, question.at + length_of(place, recording))
    }
  }
}
