// Everything that the page says.
import messages

pub table Say                | text: Literal? {
  app_name                   | `Lesson Tidier`
  sample_title               | `Pythagoras’ theorem`
  sample_first_question      | `c² is 25. So how long is side c?`
  sample_second_question     | `How high up the wall does the ladder reach?`
  board(strokes: Int)        | `{strokes, plural, =0 {An empty board} one {A board with # stroke} other {A board with # strokes}}`
  play                       | `Play`
  pause                      | `Pause`
  go_on                      | `Go on`
  speed                      | `Speed`
  playhead                   | `Position in the lesson`
  lesson_title               | `Lesson title`
  untitled                   | `Untitled lesson`
  undo                       | `Undo`
  redo                       | `Redo`
  unreadable                 | `The lesson that was saved in this browser couldn’t be read, so this is the sample.`
  go_to_question(time: Text) | `Go to the question at {time}`
}

pub Say is translated
