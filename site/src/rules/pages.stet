// Which of the still pages pupils get. The teacher can leave one out, unless a question needs it.
import ./lesson { Lesson, Question }
import ./stills { Still, before_big_erasures, questions_under, stills_of }
import ./timing { Time }

// A page that's left out has no number.
pub data Page { still: Still, questions: List<Question>, number: Int? }

pub fn Page.is_in(self) -> Bool { @number is not none }

// All of the pages, in or out. Share, the printout and the replay are each made from this list.
pub fn pages_of(lesson: Lesson) -> List<Page> {
  stills = stills_of(lesson)
  var pages = List<Page>(), pages_in = 0
  for i, still in stills {
    questions = questions_under(lesson, stills, i)
    is_in = not lesson.left_out.has(still.at) or not questions.is_empty()
    if is_in { pages_in += 1 }
    pages.push(Page { still, questions, number: if is_in { pages_in } else { none } })
  }

  pages
}

// Leaves out the page of this moment, or puts it back.
pub fn with_page(lesson: Lesson, at: Time, is_in: Bool) -> Lesson {
  others = lesson.left_out.filter(other => other != at)
  var chosen = lesson
  chosen.left_out = if is_in { others } else { (others + [at]).sorted() }
  chosen
}

// An edited lesson, with the pages that were out before the edit still out. A page is known by what
// it shows, wherever that has moved in time. Only a question's page can show the same as another,
// since what's erased never comes back.
pub fn with_same_pages_out(before: Lesson, take edited: Lesson) -> Lesson {
  boards = before.left_out.map(at => before.board_at(at))
  moments = if boards.is_empty() { [] } else { before_big_erasures(edited) + [edited.length] }
  edited.left_out = moments.filter(at => boards.has(edited.board_at(at)))
  edited
}
