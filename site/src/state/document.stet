// The lesson that's open.
import ../rules/lesson { Lesson }
import ../sample/sample { sample_lesson }
import ../words { say }

pub var lesson = sample()

fn sample() -> Lesson {
  sample_lesson(say(:sample_title), [say(:sample_first_question), say(:sample_second_question)])
}
