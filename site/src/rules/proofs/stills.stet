// The steps by which stills.stet's claims are proved.
part of stills

spec fn are_distinct(times: [Time]) -> Bool {
  every i, a in times {
    every j, b in times {
      if i < j { a != b }
    }
  }
}

proof fn shows_all_of(lesson: Lesson, page_at: Time, asked_at: Time) {
  require has_all_of(lesson.strokes, page_at, asked_at)
  claim is_within(lesson.board_at(asked_at), lesson.board_at(page_at))

  prove every stroke in lesson.strokes {
    if stroke.shows_at(page_at) { lesson.board_at(page_at).has(stroke.mark_at(page_at)) }
  }

  prove every mark in lesson.board_at(asked_at) {
    any stroke in lesson.strokes {
      stroke.shows_at(asked_at) and mark == stroke.mark_at(asked_at)
    }
  }
}

proof fn shows_what_goes(lesson: Lesson, erasure: Erasure, still: Still) {
  require is_true_of(erasure, lesson)
  require still.at == erasure.before and still.marks == lesson.board_at(still.at)
  claim has_all_taken(still, erasure, lesson)
}

proof fn keeps_a_great_loss(lesson: Lesson, erasures: [Erasure], stills: [Still], time: Time) {
  require loses_a_lot(lesson.strokes, time)
  require every stroke in lesson.strokes {
    if vanishes_at(stroke, time) {
      any erasure in erasures { goes_during(stroke, erasure) }
    }
  }

  require every erasure in erasures {
    is_true_of(erasure, lesson)
      and if erasure.is_big() {
        any still in stills { has_all_taken(still, erasure, lesson) }
      }
  }

  claim every stroke in lesson.strokes {
    if vanishes_at(stroke, time) {
      any still in stills { is_shown(stroke, still) }
    }
  }

  prove every erasure in erasures {
    if erasure.before < time <= erasure.ended_at { erasure.is_big() }
  } by {
    takes_as_much(lesson.strokes, erasure, time)
  }
}

// An erasure takes at least as many as vanish at one moment of it, and as large a share of the
// board.
proof fn takes_as_much(strokes: [Stroke], erasure: Erasure, time: Time) {
  require erasure.before < time <= erasure.ended_at
  require every stroke in strokes { not (erasure.before < stroke.begun_at() < erasure.ended_at) }

  spec taken = strokes.count(stroke => goes_during(stroke, erasure))
  spec lost = strokes.count(stroke => vanishes_at(stroke, time))
  claim taken >= lost
  claim 2 * taken - strokes.count(stroke => stroke.is_on_board(erasure.before))
    >= 2 * lost - strokes.count(stroke => stroke.is_on_board(time - 1))

  if strokes.size > 0 { takes_as_much(strokes[..strokes.size - 1], erasure, time) }
}

// What's on the board at two moments is on it between them.
proof fn next_page_will_do(lesson: Lesson, stills: [Still], question: Question) {
  require are_in_order(stills)
  require every still in stills { still.marks == lesson.board_at(still.at) }
  require any still in stills { has_all_of(lesson.strokes, still.at, question.at) }
  claim has_next_page(lesson, stills, question)

  if stills.find_where(still => question.at <= still.at) is some(index) {
    shows_all_of(lesson, stills[index].at, question.at)
  }
}
