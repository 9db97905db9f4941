// What a cut or a removal will do, so that the teacher can see it before she makes it.
import ./lesson { Lesson }
import ./stroke { Mark }
import ./timing { Passage }

// `appearing` has the strokes that will appear at once. `vanishing` counts those that come and go
// inside the passage, and so will never be seen. `questions` counts those that are kept inside it.
pub data Forecast { appearing: List<Int>, vanishing: Int, questions: Int }

pub fn forecast_of(lesson: Lesson, passage: Passage) -> Forecast {
  // Any writing that's made in the passage, and outlasts it, is said to appear.
  claim every stroke in lesson.strokes {
    if stroke.is_on_board(passage.to)
        and (any point in stroke.points { passage.from <= point.at < passage.to }) {
      result.appearing.has(stroke.id)
    }
  }

  questions = lesson.questions.filter(question => passage.has(question.at))
  var forecast = Forecast { appearing: [], vanishing: 0, questions: questions.size }
  for stroke in lesson.strokes {
    if not passage.has(stroke.begun_at()) { continue }
    if stroke.shows_at(passage.to) {
      forecast.appearing.push(stroke.id)
    } else if not questions.any(question => stroke.shows_at(question.at)) {
      forecast.vanishing += 1
    }
  }

  forecast
}

// The history that goes when some strokes are removed. `life` runs from the first one's writing to
// the last one's erasure, and `questions` counts those at which any of them is on the board.
pub data Biography {
  life: Passage,
  is_moved: Bool,
  is_erased: Bool,
  questions: Int,
  marks: List<Mark>,
}

pub fn biography_of(lesson: Lesson, ids: [Int]) -> Biography? {
  strokes = lesson.strokes.filter(stroke => ids.has(stroke.id))
  from = try strokes.map(stroke => stroke.begun_at()).min()
  to = try strokes.map(stroke => stroke.erased_at else lesson.length).max()
  Biography {
    life: Passage { from, to: max(from, to) },
    is_moved: strokes.any(stroke => not stroke.shifts.is_empty()),
    is_erased: strokes.any(stroke => stroke.erased_at is not none),
    questions: lesson.questions.count(
      question => strokes.any(stroke => stroke.shows_at(question.at))
    ),
    marks: strokes.map(stroke => stroke.mark_at(lesson.length)),
  }
}
