// The steps by which forecast.stet's claims are proved.
part of forecast

spec fn is_shown_at_any(strokes: [Stroke], moments: [Time], id: Int) -> Bool {
  any stroke in strokes {
    stroke.id == id and any at in moments { stroke.shows_at(at) }
  }
}

spec fn is_paged(lesson: Lesson, pages: [Page], at: Time) -> Bool {
  lesson.board_at(at).is_empty()
    or any page in pages { page.is_in() and page.still.marks == lesson.board_at(at) }
}

spec fn is_counted(lesson: Lesson, moments: [Time], page: Page) -> Bool {
  if page.is_in() {
    any at in moments { page.still.marks == lesson.board_at(at) }
  }
}

proof fn pages_show_moments(lesson: Lesson, pages: [Page], moments: [Time], id: Int) {
  require every page in pages { is_counted(lesson, moments, page) }
  require every at in moments { is_paged(lesson, pages, at) }
  claim is_shown_at_any(lesson.strokes, moments, id) == is_on(pages, id)
}
