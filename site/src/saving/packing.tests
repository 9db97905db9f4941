import ../rules/examples { Act, acted_out, dash, lesson_of }

fn without_ids(lesson: Lesson) -> List<(Ink, List<Point>, List<Shift>, Time?)> {
  lesson.strokes.map(stroke => (stroke.ink, stroke.points, stroke.shifts, stroke.erased_at))
}

test "a lesson reads back as it was saved" (acts: List<Act>) {
  lesson = acted_out(acts)
  loaded = unpack(pack(lesson))
  expect without_ids(loaded) == without_ids(lesson)
  expect (loaded.title, loaded.length, loaded.questions)
    == (lesson.title, lesson.length, lesson.questions)
}

// Teachers have lessons and replays in this form, so a change to both the writer and the reader
// mustn't pass unnoticed.
test "the saved form, worked by hand" {
  moves: List<(Time, Int)> = [(300, 40), (400, -20)]
  var lesson = lesson_of(
    [dash(1, 100, erased_at: 500, moves: moves), dash(2, 200, moves: moves)],
    [250],
    length: 900,
  )
  lesson.write(:red, [Point { spot: Spot { x: 5, y: 6 }, at: 1001 }])
  numbers = [
    "y-B",                       // 1001
    "AofEoGUoGkDAUEwCA4S3DAoG",  // 0 500, 2: 100 10 100, 50 0 10, 2: 40 0 300, -60 0 100
    "ApfEjDU0FkDAUB",            // 0 -501, 2: -50 10 90, 50 0 10, -1
    "EAChJbuxBA",                // 2 0, 1: -145 -14 791, 0
  ].join("")
  saved =
    `{"title":"Dashes","strokes":"` + numbers + `","questions":[{"at":250,"text":"Why 250?"}]}`
  expect json.encode(pack(lesson)) == saved
  expect unpack(json.decode<Packed>(saved)) == lesson

  lesson.left_out = [1001]
  with_page_out = saved.replace("]}", `],"left_out":[1001]}`)
  expect json.encode(pack(lesson)) == with_page_out
  expect unpack(json.decode<Packed>(with_page_out)) == lesson
}

test "each ink keeps its number" {
  inks = ["A", "C", "E", "G", "I"].map(
    digit => unpack(Packed { title: "", strokes: "A{digit}BCAAAA", questions: [] }).strokes[0].ink
  )
  expect inks == [:blue, :black, :red, :green, :highlighter]
}

test "strokes that were moved together share one record of the move" {
  moves: List<(Time, Int)> = List.filled_by(50, i => (500 + i, i))
  one = pack(lesson_of([dash(1, 100, moves: moves)]))
  two = pack(lesson_of([dash(1, 100, moves: moves), dash(2, 200, moves: moves)]))
  expect two.strokes.size - one.strokes.size < 20
}

test "a stroke that's cut short, or that's off the board, is damage" {
  packed = pack(lesson_of([dash(1, 100)]))
  expect unpack(Packed {
    ..packed,
    strokes: packed.strokes.first_bytes(packed.strokes.size - 1),
  }) fails Damaged {}

  expect unpack(Packed { ..packed, strokes: "KAACBAAA" }) fails Damaged {}
  expect unpack(Packed { ..packed, strokes: "KABCAAAA" }).strokes.size == 1
}

test "any numbers are either read or refused" (numbers: List<i8>, acts: List<Act>) {
  var packed = pack(acted_out(acts))
  for number in numbers { digits.write(edit packed.strokes, number) }
  _ = unpack(packed) catch _ { return }
}
