// What a cut will do, so that the teacher can see it before she makes it.
import ./lesson { Lesson }
import ./timing { Passage }

// `appearing` has the strokes that will appear at once. `vanishing` counts those that come and go
// inside the passage, and so will never be seen. `questions` counts those that are kept inside it.
pub data Forecast { appearing: List<Int>, vanishing: Int, questions: Int }

pub fn forecast_of(lesson: Lesson, passage: Passage) -> Forecast {
  questions = lesson.questions.filter(question => passage.has(question.at))
  var forecast = Forecast { appearing: [], vanishing: 0, questions: questions.size }
  for stroke in lesson.strokes {
    if not passage.has(stroke.begun_at()) { continue }
    if stroke.shows_at(passage.to) {
      forecast.appearing.push(stroke.id)
    } else if not questions.any(question => stroke.shows_at(question.at)) {
      forecast.vanishing += 1
    }
  }

  forecast
}
