// Still pages are the lesson's notes, for a pupil to print or to look back at. This finds them all.
// pages.stet says which of them pupils get, and so has the claim for SPEC.md's rule on questions.
import ./erasures { Erasure, erasures_of, goes_during, is_true_of }
import ./lesson { Lesson, Question }
import ./stroke { Mark, Stroke }
import ./timing { Time, are_distinct, is_rising }

part proofs/stills

pub type Reason = big_erasure | question | ending

pub data Still { key at: Time, reason: Reason, marks: List<Mark> }

// There's a page from just before each big erasure, and one of the last board. A question gets a
// page of its own unless the next page is exactly its board.
pub fn stills_of(lesson: Lesson) -> List<Still> {
  // Each question has a page to be printed under, and that page is exactly the board of its pause.
  claim every question in lesson.questions { has_next_page(lesson, result, question) }

  // There's no page but those of big erasures, of the last board, and of questions that need one.
  claim every i, still in result {
    (any erasure in erasures_of(lesson) { erasure.is_big() and erasure.before == still.at })
      or (still.at == lesson.length and still.marks.size > 0)
      or is_for_a_question(lesson, result, i)
  }

  // A big erasure has a page from just before it, with every stroke that it takes.
  claim every erasure in erasures_of(lesson) {
    if erasure.is_big() { has_page_before(lesson, result, erasure) }
  }

  // However erasures are grouped and judged, a lot of writing never vanishes without a page.
  claim every time: Time {
    if loses_a_lot(lesson.strokes, time) {
      every stroke in lesson.strokes {
        if vanishes_at(stroke, time) {
          any still in result { is_shown(stroke, still) }
        }
      }
    }
  }

  // The last board has the last page, unless it's blank.
  claim if not lesson.board_at(lesson.length).is_empty() {
    result.last() is some(still) and still.at == lesson.length and still.reason == :ending
  }

  // A page shows the board as it really was. The pages are in order, and no moment has two.
  claim every still in result { still.marks == lesson.board_at(still.at) }
  claim are_in_order(result)

  own = own_moments(lesson)
  var moments = with_questions(lesson, own)
  spec unsorted = moments
  moments.sort()
  stills =
    moments.map(at => Still { at, reason: reason_for(lesson, own, at), marks: lesson.board_at(at) })

  prove every erasure in erasures_of(lesson) {
    if erasure.is_big() { has_page_before(lesson, stills, erasure) }
  } by {
    shows_what_goes(lesson, moments, stills, erasure)
  }

  prove every time: Time {
    if loses_a_lot(lesson.strokes, time) {
      every stroke in lesson.strokes {
        if vanishes_at(stroke, time) {
          any still in stills { is_shown(stroke, still) }
        }
      }
    }
  } by {
    keeps_a_great_loss(lesson, erasures_of(lesson), stills, time)
  }

  prove every at in moments { at <= lesson.length }
  prove is_rising(moments)

  prove every question in lesson.questions { has_next_page(lesson, stills, question) } by {
    sorting_keeps_next(lesson, unsorted, moments, question.at)
    next_page_will_do(lesson, moments, stills, question)
  }

  prove every i, still in stills { own.has(still.at) or is_for_a_question(lesson, stills, i) } by {
    needed_page_differs(lesson, unsorted, moments, stills, i)
  }

  stills
}

// The moments that have a page whether or not there's a question. Only these pages can be left out.
pub fn own_moments(lesson: Lesson) -> List<Time> {
  claim every erasure in erasures_of(lesson) {
    if erasure.is_big() { result.has(erasure.before) }
  }

  claim result.has(lesson.length) != lesson.board_at(lesson.length).is_empty()
  claim every at in result {
    at == lesson.length
      or any erasure in erasures_of(lesson) { erasure.is_big() and erasure.before == at }
  }

  claim are_distinct(result) and every at in result { at <= lesson.length }

  erasures = erasures_of(lesson)
  prove every i, a in erasures {
    every j, b in erasures {
      if i < j { a.before < b.before }
    }
  }

  var moments = erasures.filter(erasure => erasure.is_big()).map(erasure => erasure.before)

  // This draws no board, since it runs after each stroke of a take.
  if lesson.strokes.any(stroke => stroke.shows_at(lesson.length)) { moments.push(lesson.length) }
  moments
}

fn reason_for(lesson: Lesson, own: [Time], at: Time) -> Reason {
  if not own.has(at) { :question } else if at == lesson.length { :ending } else { :big_erasure }
}

// The last question goes first, since its page may do for earlier ones too.
fn with_questions(lesson: Lesson, take moments: List<Time>) -> List<Time> {
  claim every at in old moments { result.has(at) }
  claim if are_distinct(old moments) { are_distinct(result) }
  claim every at in result { (old moments).has(at) or at <= lesson.length }
  claim every question in lesson.questions { is_board_of_next(lesson, result, question.at) }
  claim every at in result { (old moments).has(at) or is_needed(lesson, result, at) }

  for i, question in reverse lesson.questions {
    invariant every j in i..lesson.questions.size {
      is_board_of_next(lesson, moments, lesson.questions[j].at)
    }

    invariant every at in moments {
      (old moments).has(at)
        or (is_needed(lesson, moments, at) and every j in 0..i { lesson.questions[j].at < at })
    }

    next = moments.filter(at => at >= question.at).min()
    can_share = next is some(at) and lesson.board_at(at) == lesson.board_at(question.at)
    if not can_share { moments.push(question.at) }
  }

  moments
}

// Each question is printed under the first page at or after its moment.
pub fn questions_under(lesson: Lesson, stills: [Still], index: Size) -> List<Question> {
  claim every question in result { lesson.questions.has(question) }
  claim every i in 1..result.size { result[i - 1].at < result[i].at }
  claim if are_in_order(stills) {
    every question in lesson.questions {
      result.has(question) == is_next_page(stills, index, question)
    }
  }

  previous = if index == 0 { -1 } else { stills[index - 1].at }
  lesson.questions.filter(question => previous < question.at <= stills[index].at)
}

pub spec fn has_next_page(lesson: Lesson, stills: [Still], question: Question) -> Bool {
  any index, still in stills {
    is_next_page(stills, index, question) and still.marks == lesson.board_at(question.at)
  }
}

// A question is asked at this page's moment, and the next page wouldn't do for it.
spec fn is_for_a_question(lesson: Lesson, stills: [Still], index: Int) -> Bool {
  0 <= index < stills.size
    and is_asked_at(lesson, stills[index].at)
    and if index + 1 < stills.size { stills[index + 1].marks != stills[index].marks }
}

spec fn is_asked_at(lesson: Lesson, time: Int) -> Bool {
  any question in lesson.questions { question.at == time }
}

pub spec fn is_next_page(stills: [Still], index: Int, question: Question) -> Bool {
  0 <= index < stills.size
    and question.at <= stills[index].at
    and every i in 0..index { stills[i].at < question.at }
}

spec fn is_shown(stroke: Stroke, still: Still) -> Bool {
  any mark in still.marks { mark.id == stroke.id }
}

spec fn has_page_before(lesson: Lesson, stills: [Still], erasure: Erasure) -> Bool {
  any still in stills {
    still.at == erasure.before and has_all_taken(still, erasure, lesson)
  }
}

spec fn has_all_taken(still: Still, erasure: Erasure, lesson: Lesson) -> Bool {
  every stroke in lesson.strokes {
    if goes_during(stroke, erasure) { is_shown(stroke, still) }
  }
}

spec fn vanishes_at(stroke: Stroke, time: Int) -> Bool {
  stroke.is_on_board(time - 1) and not stroke.is_on_board(time)
}

// Twelve strokes vanish at this moment, or three or more that were half of the board.
spec fn loses_a_lot(strokes: [Stroke], time: Int) -> Bool {
  lost = strokes.count(stroke => vanishes_at(stroke, time))
  lost >= 12 or (lost >= 3 and 2 * lost >= strokes.count(stroke => stroke.is_on_board(time - 1)))
}

spec fn are_in_order(stills: [Still]) -> Bool {
  every i, a in stills {
    every j, b in stills {
      if i < j { a.at < b.at }
    }
  }
}
