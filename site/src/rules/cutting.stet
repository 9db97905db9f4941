// Cutting time deletes no action. It only changes when the actions happen. `left_out` isn't retimed
// with them, so a lesson that's been cut has to go through `with_same_pages_out`.
part of lesson

// Takes a passage out, so that whatever it did to the board is done at once. A question inside it
// is kept, at the cost of one tick.
pub fn Lesson.cut(self, passage: Passage) -> Lesson {
  require passage.to <= @length
  spec saved = passage.length() - @questions.count(question => passage.has(question.at))
  claim result.length == @length - saved and result.title == @title

  // The board is the same at every moment after the cut, and at every moment before it.
  claim every time: Time {
    if time >= passage.to { result.board_at(time - saved) == @board_at(time) }
  }

  claim every time: Time {
    if time < passage.from { result.board_at(time) == @board_at(time) }
  }

  // No question is lost, and none loses the writing that it asks about.
  claim result.questions.size == @questions.size
  claim every i, question in @questions {
    result.questions[i].text == question.text
      and result.board_at(result.questions[i].at) == @board_at(question.at)
  }

  // A question outside the passage keeps its place among the writing.
  claim every i, question in @questions {
    (if question.at < passage.from { result.questions[i].at == question.at })
      and if question.at >= passage.to { result.questions[i].at == question.at - saved }
  }

  @cut_all([passage])
}

// However many passages there are, this goes through the lesson once.
pub fn Lesson.cut_all(self, passages: [Passage]) -> Lesson {
  proved require are_apart(passages)
  spec clock = @squeeze_of(passages)
  claim result.length == clock.new_time(@length) and result.title == @title
  claim result.left_out == @left_out
  claim every time: Time {
    if clock.keeps(time) { result.board_at(clock.new_time(time)) == @board_at(time) }
  }

  claim result.questions.size == @questions.size
  claim every i, question in @questions {
    result.questions[i].text == question.text
      and result.questions[i].at == clock.new_time(question.at)
      and clock.keeps(question.at)
  }

  squeeze = @squeeze_of(passages)
  prove every stroke in @strokes {
    stroke.retimed(squeeze).is_settled_by(squeeze.new_time(@length))
  } by {
    stays_settled(stroke, squeeze, @length)
  }

  prove every time: Time {
    if squeeze.keeps(time) {
      marks_at(squeezed(@strokes, squeeze), squeeze.new_time(time)) == @board_at(time)
    }
  } by {
    same_board(@strokes, squeeze, time)
  }

  prove every a in @questions {
    every b in @questions {
      if a.at < b.at { squeeze.new_time(a.at) < squeeze.new_time(b.at) }
    }
  } by {
    keeps_order(squeeze, a.at, b.at)
  }

  prove every question in @questions {
    squeeze.new_time(question.at) <= squeeze.new_time(@length)
  } by {
    keeps_order(squeeze, @length, question.at)
  }

  Lesson {
    ..self,
    length: squeeze.new_time(@length),
    strokes: squeezed(@strokes, squeeze),
    questions: @questions.map(question => Question {
      ..question,
      at: squeeze.new_time(question.at),
    }),
  }
}

pub fn Lesson.squeeze_of(self, passages: [Passage]) -> Squeeze {
  proved require are_apart(passages)

  Squeeze(passages, @questions.map(question => question.at))
}

// Nobody would ever see a stroke that was both written and erased inside the passage, so it goes.
fn squeezed(strokes: [Stroke], squeeze: Squeeze) -> List<Stroke> {
  strokes
    .map(stroke => stroke.retimed(squeeze))
    .filter(stroke => stroke.shows_at(stroke.begun_at()))
}
