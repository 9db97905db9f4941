import ./examples { Act, acted_out, dash, lesson_of }
import ./timing { Passage }

// The strokes with these ids, each written at 20 ticks times its id.
fn dashes(from: Int, to: Int, erased_at: Time? = none) -> List<Stroke> {
  List.filled_by(to - from + 1, i => dash(from + i, (from + i) * 20, erased_at: erased_at))
}

fn summary(lesson: Lesson) -> List<Text> {
  stills_of(lesson).map(still => "{still.reason.name} at {still.at}: {still.marks.size}")
}

test "a blank lesson has no pages" {
  expect summary(Lesson()) == []
  expect summary(lesson_of([dash(1, 20, erased_at: 100)])) == []
}

test "a wiped board gets a page, and so does the last one" {
  lesson = lesson_of(dashes(1, 3, erased_at: 100) + dashes(6, 7))
  expect summary(lesson) == ["big_erasure at 99: 3", "ending at 1000: 2"]
}

test "an erasure is big from half of the board, or from twelve strokes" {
  expect summary(lesson_of(dashes(1, 3, erased_at: 900) + dashes(4, 6))).size == 2
  expect summary(lesson_of(dashes(1, 3, erased_at: 900) + dashes(4, 7))).size == 1
  expect summary(lesson_of(dashes(1, 12, erased_at: 900) + dashes(13, 40))).size == 2
  expect summary(lesson_of(dashes(1, 11, erased_at: 900) + dashes(12, 40))).size == 1
}

test "rubbing out one stroke after another is one erasure, until a long rest or more writing" {
  rubbed = [dash(1, 20, erased_at: 200), dash(2, 40, erased_at: 150), dash(3, 60, erased_at: 700)]
  expect summary(lesson_of(rubbed)) == ["big_erasure at 149: 3"]
  expect summary(lesson_of(rubbed + [dash(4, 300)])) == ["ending at 1000: 1"]
  expect summary(lesson_of(rubbed[..2] + [dash(3, 60, erased_at: 701)])) == []
}

test "a question gets a page when anything is written or erased before the next one" {
  strokes = [dash(1, 20), dash(2, 40, erased_at: 500), dash(3, 150)]
  lesson = lesson_of(strokes, [100, 155, 200, 300, 600])
  expect summary(lesson)
    == ["question at 100: 2", "question at 155: 3", "question at 300: 3", "ending at 1000: 2"]
  expect printout(lesson).map(page => page.2) == [[100], [155], [200, 300], [600]]
}

test "a question doesn't pass over a page to share a later one" {
  lesson = lesson_of([dash(1, 20, moves: [(150, 40), (250, 0)])], [100, 200])
  expect printout(lesson) == [(100, [100], [100]), (200, [140], [200]), (1000, [100], [])]
}

test "a question's writing keeps its page when a cut passes over it" {
  lesson = lesson_of([dash(1, 150, erased_at: 300)], [200])
  expect summary(lesson.cut(Passage { from: 100, to: 500 })) == ["question at 100: 1"]
}

// Each page's moment, where each of its dashes starts, and the moments of the questions under it.
fn printout(lesson: Lesson) -> List<(Time, List<Int>, List<Time>)> {
  stills = stills_of(lesson)
  List.filled_by(
    stills.size,
    i => (
      stills[i].at,
      stills[i].marks.map(mark => mark.line[0].x),
      questions_under(lesson, stills, i).map(question => question.at),
    ),
  )
}

test "questions share the next page if it's exactly their board" {
  wiped = [1, 2, 3].map(id => dash(id, id * 100, erased_at: 2000))
  expect printout(lesson_of(wiped, [1000, 1200], length: 2000))
    == [(1999, [100, 100, 100], [1000, 1200])]
}

test "a question has a page of its own if a stroke is moved after it" {
  wiped = [1, 2].map(id => dash(id, id * 100, erased_at: 2000))
  moved = dash(3, 300, erased_at: 2000, moves: [(1100, 40)])
  expect printout(lesson_of(wiped + [moved], [1000, 1200], length: 2000))
    == [(1000, [100, 100, 100], [1000]), (1999, [100, 100, 140], [1200])]
}

test "a question about a blank board has a blank page" {
  expect printout(lesson_of([dash(1, 300)], [100], length: 310))
    == [(100, [], [100]), (310, [100], [])]
  expect printout(lesson_of([], [0, 1000])) == [(1000, [], [0, 1000])]
}

test "each question is printed once, in turn, under the board of its pause" (acts: List<Act>) {
  lesson = acted_out(acts)
  stills = stills_of(lesson)
  var printed = List<(Question, List<Mark>)>()
  for i, still in stills {
    for question in questions_under(lesson, stills, i) { printed.push((question, still.marks)) }
  }

  expect printed == lesson.questions.map(question => (question, lesson.board_at(question.at)))
}
