// The steps by which takes.stet's claims are proved.
part of takes

spec fn are_fitted(splice: Splice, recording: Lesson, fitted: [Shift]) -> Bool {
  (spots, ticks) = (spots_left(recording), length_of(splice, recording))
  (every move in fitted {
    move.at <= splice.lesson.length + ticks and every spot in spots { spot.can_shift(move.offset) }
  })
    and if not spots.is_empty() {
      every time in splice.moment..=splice.lesson.length {
        follows_at(spots, splice.moves, fitted, ticks, time)
      }
    }
}

spec fn follows_at(spots: [Spot], moves: [Shift], fitted: [Shift], ticks: Int, time: Int) -> Bool {
  now = latest_offset(fitted, time + ticks)
  is_as_far_as_fits(spots, latest_offset(moves, time), now.dx, now.dy)
}

proof fn fitted_follow(spots: [Spot], moves: [Shift], fitted: [Shift], ticks: Int, time: Int) {
  require fitted.size == moves.size and every i, move in moves {
    fitted[i].at == move.at + ticks
      and is_as_far_as_fits(spots, move.offset, fitted[i].offset.dx, fitted[i].offset.dy)
  }

  claim follows_at(spots, moves, fitted, ticks, time)

  if moves.size > 0 {
    fitted_follow(spots, moves[..moves.size - 1], fitted[..fitted.size - 1], ticks, time)
  }
}

// A stroke of the whole is old in both senses or in neither, since no new one has a removed one's
// id.
spec fn agree_on_old(lesson: Lesson, remaining: Lesson, whole: Lesson) -> Bool {
  every stroke in whole.strokes {
    lesson.has_stroke(stroke.id) == remaining.has_stroke(stroke.id)
  }
}

proof fn same_old_strokes(
  lesson: Lesson,
  ids: [Int],
  remaining: Lesson,
  strokes: [Stroke],
  whole: Lesson,
) {
  require identical(remaining, lesson.without(ids))
  require every stroke in strokes { not lesson.has_stroke(stroke.id) }
  require every stroke in whole.strokes { strokes.has(stroke) or remaining.has_stroke(stroke.id) }
  claim agree_on_old(lesson, remaining, whole)
  claim if is_in_order(lesson.strokes) { is_in_order(remaining.strokes) }
}

proof fn same_old_boards(splice: Splice, gap: Gap, remaining: Lesson, whole: Lesson) {
  require identical(remaining, splice.lesson.without(splice.rewritten))
    and agree_on_old(splice.lesson, remaining, whole)
  require every time: Time {
    remaining.shows_around(
      gap,
      splice.erased_first,
      time,
      whole.board_at(time).filter(mark => remaining.has_stroke(mark.id)),
    )
  }

  claim keeps_old_boards(splice, gap, whole)

  prove every time: Time {
    is_old_writing(
      splice,
      gap,
      time,
      whole.board_at(time).filter(mark => splice.lesson.has_stroke(mark.id)),
    )
  } by {
    same_old_marks(whole.board_at(time), splice.lesson, remaining, whole)
  }
}

proof fn same_old_marks(marks: [Mark], lesson: Lesson, remaining: Lesson, whole: Lesson) {
  require agree_on_old(lesson, remaining, whole)
    and every mark in marks { whole.has_stroke(mark.id) }
  claim marks.filter(mark => lesson.has_stroke(mark.id))
    == marks.filter(mark => remaining.has_stroke(mark.id))

  if marks.size > 0 { same_old_marks(marks[1..], lesson, remaining, whole) }
}

proof fn keeps_topics_apart(splice: Splice, gap: Gap, whole: Lesson, time: Time) {
  require gap.after == splice.moment and keeps_old_boards(splice, gap, whole)
  require every stroke in whole.strokes {
    splice.lesson.has_stroke(stroke.id) or stroke.begun_at() > splice.moment
  }

  claim has_one_topic(splice, whole.board_at(time))

  // Until the take begins, there's no new writing.
  if time > splice.moment {
    shown = whole.board_at(time).filter(mark => splice.lesson.has_stroke(mark.id))
    none_gone_first(splice, gap, time, shown)
  }
}

proof fn none_gone_first(splice: Splice, gap: Gap, time: Time, marks: [Mark]) {
  require gap.after == splice.moment
    and time > splice.moment
    and is_old_writing(splice, gap, time, marks)
  claim every mark in marks { not was_gone_first(splice, mark.id) }

  board = splice.lesson.board_at(gap.old_time(time))
  before = board.filter(mark => not splice.rewritten.has(mark.id))
  prove every mark in before {
    (gap.has(time) and splice.erased_first.has(mark.id)) or not was_gone_first(splice, mark.id)
  }
}

proof fn pupils_see_it(splice: Splice, recording: Lesson, whole: Lesson) {
  require has_her_strokes(splice, recording, whole)
  claim every time in recording.length..recording.length + 2 * second {
    shows_all_left(splice, recording, whole, time)
  }

  claim every question in splice.lesson.questions {
    if shows_rewritten(splice, question.at) {
      shows_all_left(splice, recording, whole, question.at + length_of(splice, recording))
    }
  }
}
