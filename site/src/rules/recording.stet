// Recording adds to the end of a lesson, and never changes what has already been recorded.
part of lesson

pub fn Lesson.wait_until(edit self, time: Time) {
  claim identical(@strokes, old @strokes) and @questions == old @questions

  @length = max(@length, time)
}

pub fn Lesson.write(edit self, ink: Ink, points: [Point]) {
  require points.size > 0 and points.all(point => point.at > @length)
  claim keeps_the_past(old self, self)
  claim @strokes.size == (old @strokes).size + 1 and @strokes[@strokes.size - 1].points == points

  id = (@strokes.last()?.id else 0) + 1
  stroke = Stroke.of(id, ink, points) else panic("a stroke that hasn't moved is on the board")
  @length = points.map(point => point.at).max() else @length
  @strokes.push(stroke)
}

pub fn Lesson.move(edit self, ids: [Int], by: Offset, at: Time) {
  require at > @length
  claim keeps_the_past(old self, self)

  strokes = @strokes.map(stroke => if ids.has(stroke.id) { stroke.moved(by, at) } else { stroke })
  prove every time in 0..=@length { marks_at(strokes, time) == @board_at(time) } by {
    same_marks(strokes, @strokes, time)
  }

  @strokes = strokes
  @length = at
}

pub fn Lesson.erase(edit self, ids: [Int], at: Time) {
  require at > @length
  claim keeps_the_past(old self, self)
  claim every mark in @board_at(at) { not ids.has(mark.id) }

  strokes = @strokes.map(stroke => if ids.has(stroke.id) { stroke.erased(at) } else { stroke })
  prove every time in 0..=@length { marks_at(strokes, time) == @board_at(time) } by {
    same_marks(strokes, @strokes, time)
  }

  @strokes = strokes
  @length = at
}

spec fn keeps_the_past(before: Lesson, after: Lesson) -> Bool {
  after.questions == before.questions
    and every time in 0..=before.length { after.board_at(time) == before.board_at(time) }
}

proof fn same_marks(a: [Stroke], b: [Stroke], time: Int) {
  require a.size == b.size
  require every i in 0..a.size {
    a[i].shows_at(time) == b[i].shows_at(time) and identical(a[i].mark_at(time), b[i].mark_at(time))
  }

  claim identical(marks_at(a, time), marks_at(b, time))

  if a.size > 0 {
    same_marks(a[1..], b[1..], time)
    prove identical(a, [a[0]] + a[1..]) and identical(b, [b[0]] + b[1..])

    // Each board is its first stroke's mark, if that shows, and then the board of the rest.
    boards_join([a[0]], a[1..], time)
    boards_join([b[0]], b[1..], time)
  }
}
