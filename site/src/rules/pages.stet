// Which of the still pages pupils get. The teacher can leave one out, unless a question needs it.
import ./lesson { Lesson, Question }
import ./stills { Still, has_next_page, is_next_page, own_moments, questions_under, stills_of }
import ./stroke { Mark }
import ./timing { Time }

part proofs/pages

// A page that's left out has no number.
pub data Page { still: Still, questions: List<Question>, number: Int? }

pub fn Page.is_in(self) -> Bool { @number is not none }

// All of the pages, in or out. Share, the printout and the replay are each made from this list.
pub fn pages_of(lesson: Lesson) -> List<Page> {
  // SPEC.md's rule: every stroke that stays through a question pause appears on a still page.
  // Whatever she leaves out, pupils get each question, under exactly the board of its pause.
  claim every question in lesson.questions { is_printed(lesson, result, question) }

  // Every still page is listed, in its place, with its questions.
  spec every_still = stills_of(lesson)
  claim result.size == every_still.size
  claim every i, page in result {
    page.still == every_still[i] and page.questions == questions_under(lesson, every_still, i)
  }

  // A page is out just if she left it out and it has no question.
  claim every page in result {
    page.is_in() != (lesson.left_out.has(page.still.at) and page.questions.is_empty())
  }

  // Those that are in are numbered from 1, with no gaps.
  claim are_numbered(result)

  // Each is there for a question, a big erasure or the last board, and none of those lacks its
  // page.
  claim every page in result {
    page.still.marks == lesson.board_at(page.still.at) and shows_its_questions(lesson, page)
  }

  claim every page in result {
    not page.questions.is_empty() or own_moments(lesson).has(page.still.at)
  }

  claim every at in own_moments(lesson) {
    any page in result { page.still.at == at }
  }

  stills = stills_of(lesson)
  var pages = List<Page>(), pages_in = 0
  for i, still in stills {
    invariant pages_in == pages.count(page => page.is_in()) and are_numbered(pages)

    questions = questions_under(lesson, stills, i)
    is_in = not lesson.left_out.has(still.at) or not questions.is_empty()
    if is_in { pages_in += 1 }
    pages.push(Page { still, questions, number: if is_in { pages_in } else { none } })
  }

  prove every question in lesson.questions { is_printed(lesson, pages, question) } by {
    question_is_printed(lesson, stills, pages, question)
  }

  prove every i, page in pages { shows_its_questions(lesson, page) } by {
    questions_are_shown(lesson, stills, pages, i)
  }

  pages
}

// Leaves out the page of this moment, or puts it back.
pub fn with_page(lesson: Lesson, at: Time, is_in: Bool) -> Lesson {
  claim plays_the_same(result, lesson)
  claim every time: Time {
    result.left_out.has(time) == if time == at { not is_in } else { lesson.left_out.has(time) }
  }

  others = lesson.left_out.filter(other => other != at)
  var chosen = lesson
  chosen.left_out = if is_in { others } else { (others + [at]).sorted() }
  chosen
}

// The last step of every edit, which brings `left_out` up to date so that the pages that were out
// are still out. A page is known by what it shows, wherever that has moved in time. Only a
// question's page can show the same as another, since what's erased never comes back.
pub fn with_same_pages_out(before: Lesson, take edited: Lesson) -> Lesson {
  claim plays_the_same(result, old edited)

  // A page is out just if it shows a board that she had left out, and has no question.
  claim every page in pages_of(result) {
    page.is_in() != (was_left_out(before, page.still.marks) and page.questions.is_empty())
  }

  boards = before.left_out.map(at => before.board_at(at))
  moments = if boards.is_empty() { [] } else { own_moments(edited) }
  edited.left_out = moments.filter(at => boards.has(edited.board_at(at)))
  prove if own_moments(edited) returns own { boards.is_empty() or own == moments }
  prove every marks: List<Mark> { boards.has(marks) == was_left_out(before, marks) }

  edited
}

spec fn is_printed(lesson: Lesson, pages: [Page], question: Question) -> Bool {
  any page in pages {
    page.is_in()
      and page.questions.has(question)
      and page.still.marks == lesson.board_at(question.at)
  }
}

spec fn are_numbered(pages: [Page]) -> Bool {
  every i, page in pages {
    if page.number is some(number) { number == pages[..i].count(earlier => earlier.is_in()) + 1 }
  }
}

spec fn plays_the_same(a: Lesson, b: Lesson) -> Bool {
  a.title == b.title
    and a.length == b.length
    and a.questions == b.questions
    and identical(a.strokes, b.strokes)
    and every time: Time { a.board_at(time) == b.board_at(time) }
}

spec fn was_left_out(lesson: Lesson, marks: [Mark]) -> Bool {
  any at in lesson.left_out { lesson.board_at(at) == marks }
}

spec fn shows_its_questions(lesson: Lesson, page: Page) -> Bool {
  page.questions.is_empty()
    or any question in lesson.questions { page.still.marks == lesson.board_at(question.at) }
}
