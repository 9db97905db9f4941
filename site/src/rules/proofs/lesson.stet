// What the proofs about a lesson's edits need to know of its boards.
part of lesson

// This lets a proof about a board go one stroke at a time.
proof fn boards_join(a: [Stroke], b: [Stroke], time: Int) {
  require a.size + b.size <= Size.max_items()
  claim identical(marks_at(a + b, time), marks_at(a, time) + marks_at(b, time))
}

pub proof fn board_stands_still(lesson: Lesson, after: Int, until: Int) {
  require after <= until
  require every stroke in lesson.strokes { not stroke.changes_between(after, until) }
  claim identical(lesson.board_at(until), lesson.board_at(after))

  prove every stroke in lesson.strokes {
    stroke.shows_at(until) == stroke.shows_at(after)
      and identical(stroke.mark_at(until), stroke.mark_at(after))
  }
}

// Two runs of strokes that look alike, one by one, make the same board but for the hidden ones.
proof fn same_marks_but(hidden: [Int], a: [Stroke], b: [Stroke], a_time: Int, b_time: Int) {
  require a.size == b.size
  require every i, stroke in a { shows_unless(hidden, stroke, b[i], a_time, b_time) }
  claim identical(marks_at(b, b_time), apart_from(marks_at(a, a_time), hidden))
  claim if hidden.is_empty() { identical(marks_at(b, b_time), marks_at(a, a_time)) }

  if a.size > 0 { same_marks_but(hidden, a[1..], b[1..], a_time, b_time) }
}

spec fn shows_unless(hidden: [Int], a: Stroke, b: Stroke, a_time: Int, b_time: Int) -> Bool {
  b.shows_at(b_time) == (a.shows_at(a_time) and not hidden.has(a.id))
    and if b.shows_at(b_time) { identical(b.mark_at(b_time), a.mark_at(a_time)) }
}
