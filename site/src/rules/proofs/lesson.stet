// What the proofs about a lesson's edits need to know of its boards.
part of lesson

// This lets a proof about a board go one stroke at a time.
proof fn boards_join(a: [Stroke], b: [Stroke], time: Int) {
  require a.size + b.size <= Size.max_items()
  claim identical(marks_at(a + b, time), marks_at(a, time) + marks_at(b, time))
}

pub proof fn board_stands_still(lesson: Lesson, after: Int, until: Int) {
  require after <= until
  require every stroke in lesson.strokes { not stroke.changes_between(after, until) }
  claim identical(lesson.board_at(until), lesson.board_at(after))

  prove every stroke in lesson.strokes {
    stroke.shows_at(until) == stroke.shows_at(after)
      and identical(stroke.mark_at(until), stroke.mark_at(after))
  }
}

proof fn same_marks(a: [Stroke], b: [Stroke], a_time: Int, b_time: Int) {
  require a.size == b.size
  require every i in 0..a.size {
    a[i].shows_at(a_time) == b[i].shows_at(b_time)
      and identical(a[i].mark_at(a_time), b[i].mark_at(b_time))
  }

  claim identical(marks_at(a, a_time), marks_at(b, b_time))

  if a.size > 0 {
    same_marks(a[1..], b[1..], a_time, b_time)

    // Each board is its first stroke's mark, if that shows, and then the board of the rest.
    boards_join([a[0]], a[1..], a_time)
  }
}
