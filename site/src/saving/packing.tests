import ../rules/examples { Act, acted_out, dash, lesson_of }

fn without_ids(lesson: Lesson) -> List<(Ink, List<Point>, List<Shift>, Time?)> {
  lesson.strokes.map(stroke => (stroke.ink, stroke.points, stroke.shifts, stroke.erased_at))
}

test "a lesson reads back as it was saved" (acts: List<Act>) {
  lesson = acted_out(acts)
  loaded = unpack(pack(lesson))
  expect without_ids(loaded) == without_ids(lesson)
  expect (loaded.title, loaded.length, loaded.questions)
    == (lesson.title, lesson.length, lesson.questions)
}

test "strokes that were moved together share one record of the move" {
  moves: List<(Time, Int)> = List.filled_by(50, i => (500 + i, i))
  one = pack(lesson_of([dash(1, 100, moves: moves)]))
  two = pack(lesson_of([dash(1, 100, moves: moves), dash(2, 200, moves: moves)]))
  expect two.strokes.size - one.strokes.size < 20
}

test "a stroke that's cut short, or that's off the board, is damage" {
  packed = pack(lesson_of([dash(1, 100)]))
  expect unpack(Packed {
    ..packed,
    strokes: packed.strokes.first_bytes(packed.strokes.size - 1),
  }) fails Damaged {}

  expect unpack(Packed { ..packed, strokes: "KAACBAAA" }) fails Damaged {}
  expect unpack(Packed { ..packed, strokes: "KABCAAAA" }).strokes.size == 1
}

test "any numbers are either read or refused" (numbers: List<i8>, acts: List<Act>) {
  var packed = pack(acted_out(acts))
  for number in numbers { digits.write(edit packed.strokes, number) }
  _ = unpack(packed) catch _ { return }
}
