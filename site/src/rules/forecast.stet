// What a cut, a removal or a take will do, so that the teacher can see it before she commits to it.
import ./lesson { Lesson }
import ./pages { Page, pages_of, with_same_pages_out }
import ./stills { own_moments }
import ./stroke { Mark, Stroke }
import ./timing { Passage, Time, are_distinct }

part proofs/forecast

// `appearing` has the strokes that will appear at once, or whose rest will. `vanishing` counts
// those that come and go inside the passage, and so will never be seen, and `cut_short` those of
// which only the start will be. `questions` counts those that are kept inside it.
pub data Forecast {
  appearing: List<Int> = [],
  vanishing: Int = 0,
  cut_short: Int = 0,
  questions: Int,
}

pub fn forecast_of(lesson: Lesson, passage: Passage) -> Forecast {
  // Any writing that's made in the passage, and outlasts it, is said to appear.
  claim every stroke in lesson.strokes {
    if stroke.is_on_board(passage.to)
        and (any point in stroke.points { passage.from <= point.at < passage.to }) {
      result.appearing.has(stroke.id)
    }
  }

  questions = lesson.questions.filter(question => passage.has(question.at))
  var forecast = Forecast { questions: questions.size }
  for stroke in lesson.strokes {
    if not stroke.points.any(point => passage.has(point.at)) { continue }
    if stroke.shows_at(passage.to) {
      forecast.appearing.push(stroke.id)
      continue
    }

    // It's erased inside the passage, so it's last seen at a question there, or else before the
    // cut.
    last_seen =
      questions.last_where(question => stroke.shows_at(question.at))?.at else (passage.from - 1)
    if last_seen < stroke.begun_at() {
      forecast.vanishing += 1
    } else if stroke.points.any(point => last_seen < point.at and stroke.shows_at(point.at)) {
      forecast.cut_short += 1
    }
  }

  forecast
}

// The history that goes when some strokes are removed. `life` runs from the first one's writing to
// the last one's erasure, and `questions` counts those at which any of them is on the board.
pub data Biography {
  life: Passage,
  is_moved: Bool,
  is_erased: Bool,
  questions: Int,
  marks: List<Mark>,
}

pub fn biography_of(lesson: Lesson, ids: [Int]) -> Biography? {
  strokes = lesson.strokes.filter(stroke => ids.has(stroke.id))
  from = try strokes.map(stroke => stroke.begun_at()).min()
  to = try strokes.map(stroke => stroke.erased_at else lesson.length).max()
  Biography {
    life: Passage { from, to: max(from, to) },
    is_moved: strokes.any(stroke => not stroke.shifts.is_empty()),
    is_erased: strokes.any(stroke => stroke.erased_at is not none),
    questions: lesson.questions.count(
      question => strokes.any(stroke => stroke.shows_at(question.at))
    ),
    marks: strokes.map(stroke => stroke.mark_at(lesson.length)),
  }
}

// What an edit does to the still pages. Joining two erasures puts on a page what the first one
// rubbed out. Splitting a big one, or leaving too little of it, takes off strokes that stay in the
// lesson. A take's own strokes aren't counted, and nor are pages that are left out.
pub data PageChanges { put_on: List<Int> = [], taken_off: List<Int> = [] }

pub fn page_changes(before: Lesson, take after: Lesson) -> PageChanges {
  spec old_pages = pages_of(before)
  spec new_pages = pages_of(with_same_pages_out(before, old after))
  claim every id: Int {
    result.put_on.has(id)
      == (before.has_stroke(id) and not is_on(old_pages, id) and is_on(new_pages, id))
  }

  claim every id: Int {
    result.taken_off.has(id)
      == ((old after).has_stroke(id) and is_on(old_pages, id) and not is_on(new_pages, id))
  }

  // No stroke is counted twice.
  claim are_distinct(result.put_on) and are_distinct(result.taken_off)

  edited = with_same_pages_out(before, take after)
  (had_page, has_page) = (ids_on_pages(before), ids_on_pages(edited))
  (old_ids, new_ids) =
    (before.strokes.map(stroke => stroke.id), edited.strokes.map(stroke => stroke.id))
  PageChanges {
    put_on: old_ids.filter(id => not had_page.has(id) and has_page.has(id)),
    taken_off: new_ids.filter(id => had_page.has(id) and not has_page.has(id)),
  }
}

// This draws no page, since it runs after each stroke of a take. A question that has no page of its
// own shares one with the very same board, which is then in, so it adds nothing to count them all.
fn ids_on_pages(lesson: Lesson) -> Set<Int> {
  claim every id: Int { result.has(id) == is_on(pages_of(lesson), id) }

  chosen = own_moments(lesson).filter(at => not lesson.left_out.has(at))
  moments = chosen + lesson.questions.map(question => question.at)
  var ids = Set<Int>()
  for i, stroke in lesson.strokes {
    invariant every id: Int {
      ids.has(id) == is_shown_at_any(lesson.strokes[..i], moments, id)
    }

    if moments.any(at => stroke.shows_at(at)) { ids.add(stroke.id) }
  }

  prove if pages_of(lesson) returns pages {
    (every page in pages { is_counted(lesson, moments, page) })
      and every at in moments { is_paged(lesson, pages, at) }
  }

  prove every id: Int {
    if pages_of(lesson) returns pages {
      is_shown_at_any(lesson.strokes, moments, id) == is_on(pages, id)
    }
  } by {
    pages_show_moments(lesson, pages_of(lesson), moments, id)
  }

  ids
}

spec fn is_on(pages: [Page], id: Int) -> Bool {
  any page in pages {
    page.is_in() and any mark in page.still.marks { mark.id == id }
  }
}
