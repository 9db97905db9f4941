import ./examples { Act, acted_out, ids_at }
import ./timing { is_rising }

test "each erased stroke is in one erasure, and was on the board just before it" (acts: List<Act>) {
  lesson = acted_out(acts)
  erasures = erasures_of(lesson)
  erased = lesson.strokes.filter(stroke => stroke.erased_at is not none).map(stroke => stroke.id)
  expect erasures.flat_map(erasure => erasure.ids).sorted() == erased.sorted()
  expect is_rising(erasures.map(erasure => erasure.before))
  for erasure in erasures {
    board = ids_at(lesson, erasure.before)
    expect erasure.board_size == board.size and erasure.ids.all(id => board.has(id))
    expect erasure.ids.any(id => not ids_at(lesson, erasure.before + 1).has(id))
  }
}
