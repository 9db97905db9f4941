// The steps by which pages.stet's claims are proved.
part of pages

spec fn are_pages_of(lesson: Lesson, stills: [Still], pages: [Page]) -> Bool {
  pages.size == stills.size and every i, page in pages {
    page.still == stills[i]
      and (page.is_in() or page.questions.is_empty())
      and (every question in page.questions { lesson.questions.has(question) })
      and every question in lesson.questions {
        page.questions.has(question) == is_next_page(stills, i, question)
      }
  }
}

proof fn question_is_printed(lesson: Lesson, stills: [Still], pages: [Page], question: Question) {
  require are_pages_of(lesson, stills, pages)
  require lesson.questions.has(question) and has_next_page(lesson, stills, question)
  claim is_printed(lesson, pages, question)
}

proof fn questions_are_shown(lesson: Lesson, stills: [Still], pages: [Page], index: Size) {
  require are_pages_of(lesson, stills, pages) and index < pages.size
  require every question in lesson.questions { has_next_page(lesson, stills, question) }
  claim shows_its_questions(lesson, pages[index])
}
