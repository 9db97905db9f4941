// Which of the still pages pupils get. The teacher can leave one out, unless a question needs it.
import ./lesson { Lesson, Question }
import ./stills { Still, questions_under, stills_of }
import ./timing { Time }

// A page that's left out has no number.
pub data Page { still: Still, questions: List<Question>, number: Int? }

pub fn Page.is_in(self) -> Bool { @number is not none }

// All of the pages, in or out. Share, the printout and the replay are each made from this list.
pub fn pages_of(lesson: Lesson) -> List<Page> {
  stills = stills_of(lesson)
  var pages = List<Page>(), pages_in = 0
  for i, still in stills {
    questions = questions_under(lesson, stills, i)
    is_in = not lesson.left_out.has(still.at) or not questions.is_empty()
    if is_in { pages_in += 1 }
    pages.push(Page { still, questions, number: if is_in { pages_in } else { none } })
  }

  pages
}

// Leaves out the page of this moment, or puts it back.
pub fn with_page(lesson: Lesson, at: Time, is_in: Bool) -> Lesson {
  others = lesson.left_out.filter(other => other != at)
  var chosen = lesson
  chosen.left_out = if is_in { others } else { (others + [at]).sorted() }
  chosen
}
