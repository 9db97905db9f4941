// Recording adds to the end of a lesson, and never changes what has already been recorded.
part of lesson

pub fn Lesson.wait_until(edit self, time: Time) {
  claim identical(@strokes, old @strokes) and @questions == old @questions
  claim @length == max(old @length, time) and @title == old @title

  @length = max(@length, time)
}

pub fn Lesson.write(edit self, ink: Ink, points: [Point]) {
  require points.size > 0 and points.all(point => point.at > @length)
  claim keeps_the_past(old self, self)
  claim @strokes.size == (old @strokes).size + 1 and @strokes[@strokes.size - 1].points == points
  claim @strokes[..@strokes.size - 1] == old @strokes

  // The board ends up with the whole of the new stroke, on top of what it had.
  spec line = points.map(point => point.spot)
  claim @board_at(@length)
    == (old self).board_at(old @length) + [Mark { id: @strokes[@strokes.size - 1].id, ink, line }]

  id = @top_id() + 1
  stroke = Stroke.of(id, ink, points) else panic("a stroke that hasn't moved is on the board")
  length = points.map(point => point.at).max() else @length
  proof board_stands_still(self, @length, length)
  prove stroke.mark_at(length) == Mark { id, ink, line }
  @length = length
  @strokes.push(stroke)
}

pub fn Lesson.move(edit self, ids: [Int], by: Offset, at: Time) {
  require at > @length
  claim keeps_the_past(old self, self) and @length == at
  claim leaves_the_others(old self, self, ids)

  // A named stroke moves as a whole, unless that would take some of it off the board.
  spec before = (old self).board_at(old @length)
  claim @board_at(at).size == before.size
  claim every i, mark in before { follows_move(mark, @board_at(at)[i], ids, by) }

  strokes = @strokes.map(stroke => if ids.has(stroke.id) { stroke.moved(by, at) } else { stroke })
  prove every time in 0..=@length { marks_at(strokes, time) == @board_at(time) } by {
    same_marks_but([], @strokes, strokes, time, time)
  }

  proof board_stands_still(self, @length, at)
  proof board_after_move(@strokes, strokes, ids, by, at)
  @strokes = strokes
  @length = at
}

pub fn Lesson.erase(edit self, ids: [Int], at: Time) {
  require at > @length
  claim keeps_the_past(old self, self) and @length == at
  claim leaves_the_others(old self, self, ids)
  claim every mark in @board_at(at) { not ids.has(mark.id) }
  claim @board_at(at) == (old self).board_at(old @length).filter(mark => not ids.has(mark.id))

  strokes = @strokes.map(stroke => if ids.has(stroke.id) { stroke.erased(at) } else { stroke })
  prove every time in 0..=@length { marks_at(strokes, time) == @board_at(time) } by {
    same_marks_but([], @strokes, strokes, time, time)
  }

  proof board_stands_still(self, @length, at)
  proof board_after_erasure(@strokes, strokes, ids, at)
  @strokes = strokes
  @length = at
}

spec fn keeps_the_past(before: Lesson, after: Lesson) -> Bool {
  after.questions == before.questions
    and after.title == before.title
    and every time in 0..=before.length { after.board_at(time) == before.board_at(time) }
}

// A stroke that wasn't named keeps its place among the strokes, and all of its history.
spec fn leaves_the_others(before: Lesson, after: Lesson, ids: [Int]) -> Bool {
  after.strokes.size == before.strokes.size
    and every i, stroke in before.strokes { ids.has(stroke.id) or after.strokes[i] == stroke }
}

spec fn follows_move(before: Mark, after: Mark, ids: [Int], by: Offset) -> Bool {
  if ids.has(before.id) { is_moved(before, by, after) } else { after == before }
}
