// The steps by which stills.stet's claims are proved.
part of stills

spec fn is_first_from(moments: [Time], time: Int, at: Int) -> Bool {
  time <= at and every other in moments { not (time <= other < at) }
}

spec fn is_board_of_next(lesson: Lesson, moments: [Time], time: Time) -> Bool {
  any at in moments {
    is_first_from(moments, time, at) and lesson.board_at(at) == lesson.board_at(time)
  }
}

// A question is asked at this time, and the page after it wouldn't do.
spec fn is_needed(lesson: Lesson, moments: [Time], time: Time) -> Bool {
  is_asked_at(lesson, time) and every at in moments {
    if is_first_from(moments, time + 1, at) { lesson.board_at(at) != lesson.board_at(time) }
  }
}

spec fn are_stills_at(lesson: Lesson, moments: [Time], stills: [Still]) -> Bool {
  stills.size == moments.size and every i, still in stills {
    still.at == moments[i] and still.marks == lesson.board_at(still.at)
  }
}

proof fn shows_what_goes(lesson: Lesson, moments: [Time], stills: [Still], erasure: Erasure) {
  require are_stills_at(lesson, moments, stills)
  require is_true_of(erasure, lesson) and moments.has(erasure.before)
  claim has_page_before(lesson, stills, erasure)
}

proof fn keeps_a_great_loss(lesson: Lesson, erasures: [Erasure], stills: [Still], time: Time) {
  require loses_a_lot(lesson.strokes, time)
  require every stroke in lesson.strokes {
    if vanishes_at(stroke, time) {
      any erasure in erasures { goes_during(stroke, erasure) }
    }
  }

  require every erasure in erasures {
    is_true_of(erasure, lesson)
      and if erasure.is_big() {
        any still in stills { has_all_taken(still, erasure, lesson) }
      }
  }

  claim every stroke in lesson.strokes {
    if vanishes_at(stroke, time) {
      any still in stills { is_shown(stroke, still) }
    }
  }

  prove every erasure in erasures {
    if erasure.before < time <= erasure.ended_at { erasure.is_big() }
  } by {
    takes_as_much(lesson.strokes, erasure, time)
  }
}

// An erasure takes at least as many as vanish at one moment of it, and as large a share of the
// board.
proof fn takes_as_much(strokes: [Stroke], erasure: Erasure, time: Time) {
  require erasure.before < time <= erasure.ended_at
  require every stroke in strokes { not (erasure.before < stroke.begun_at() < erasure.ended_at) }

  spec taken = strokes.count(stroke => goes_during(stroke, erasure))
  spec lost = strokes.count(stroke => vanishes_at(stroke, time))
  claim taken >= lost
  claim 2 * taken - strokes.count(stroke => stroke.is_on_board(erasure.before))
    >= 2 * lost - strokes.count(stroke => stroke.is_on_board(time - 1))

  if strokes.size > 0 { takes_as_much(strokes[..strokes.size - 1], erasure, time) }
}

proof fn sorting_keeps_next(lesson: Lesson, unsorted: [Time], moments: [Time], time: Time) {
  require is_permutation(moments, unsorted) and is_board_of_next(lesson, unsorted, time)
  claim is_board_of_next(lesson, moments, time)
}

proof fn next_page_will_do(lesson: Lesson, moments: [Time], stills: [Still], question: Question) {
  require are_in_order(stills) and are_stills_at(lesson, moments, stills)
  require is_board_of_next(lesson, moments, question.at)
  claim has_next_page(lesson, stills, question)
}

proof fn needed_page_differs(
  lesson: Lesson,
  unsorted: [Time],
  moments: [Time],
  stills: [Still],
  index: Size,
) {
  require is_permutation(moments, unsorted) and index < stills.size
  require are_in_order(stills) and are_stills_at(lesson, moments, stills)
  claim if is_needed(lesson, unsorted, stills[index].at) {
    is_for_a_question(lesson, stills, index)
  }
}
