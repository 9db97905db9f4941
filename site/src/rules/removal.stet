part of lesson

// Takes strokes out of the whole lesson, as if they had never been written. Their moves and their
// erasure go with them, and an action that they shared with other strokes still happens to those.
// That can change a page, so the result has to go through `with_same_pages_out`.
pub fn Lesson.without(self, ids: [Int]) -> Lesson {
  // Nothing is left of the strokes, and every other one keeps all of its history.
  claim every stroke in result.strokes { not ids.has(stroke.id) and @strokes.has(stroke) }
  claim every stroke in @strokes { ids.has(stroke.id) or result.strokes.has(stroke) }

  // At every moment, the board lacks those strokes and is otherwise the same.
  claim every time: Int {
    result.board_at(time) == @board_at(time).filter(mark => not ids.has(mark.id))
  }

  claim result.questions == @questions and result.length == @length and result.title == @title
  claim result.left_out == @left_out

  prove every time: Int {
    marks_at(others(@strokes, ids), time) == @board_at(time).filter(mark => not ids.has(mark.id))
  } by {
    board_of_others(@strokes, ids, time)
  }

  Lesson { ..self, strokes: others(@strokes, ids) }
}

fn others(strokes: [Stroke], ids: [Int]) -> List<Stroke> {
  strokes.filter(stroke => not ids.has(stroke.id))
}
