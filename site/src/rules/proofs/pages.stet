// The steps by which pages.stet's claims are proved.
part of pages

spec fn are_pages_of(lesson: Lesson, stills: [Still], pages: [Page]) -> Bool {
  pages.size == stills.size and every i, page in pages {
    page.still == stills[i]
      and (page.is_in() or page.questions.is_empty())
      and (every question in page.questions { lesson.questions.has(question) })
      and every question in lesson.questions {
        page.questions.has(question) == is_next_page(stills, i, question)
      }
  }
}

proof fn question_is_printed(lesson: Lesson, stills: [Still], pages: [Page], question: Question) {
  require are_pages_of(lesson, stills, pages)
  require lesson.questions.has(question) and has_next_page(lesson, stills, question)
  claim is_printed(lesson, pages, question)

  prove every i, still in stills {
    if is_next_page(stills, i, question) {
      pages[i].questions.has(question) and pages[i].is_in() and pages[i].still.marks == still.marks
    }
  }
}

proof fn questions_are_shown(lesson: Lesson, stills: [Still], pages: [Page], index: Size) {
  require are_pages_of(lesson, stills, pages) and index < pages.size
  require every question in lesson.questions { has_next_page(lesson, stills, question) }
  claim shows_its_questions(lesson, pages[index])

  if pages[index].questions.first() is some(question) {
    prove lesson.questions.has(question) and is_next_page(stills, index, question)
    prove has_next_page(lesson, stills, question)
    prove stills[index].marks == lesson.board_at(question.at)
  }
}
