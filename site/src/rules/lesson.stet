import ./geometry { Offset }
import ./stroke {
  Ink, Mark, Point, Stroke, is_delayed, is_moved, looks_the_same, stays_settled, waits_out,
}
import ./timing { Gap, Passage, Squeeze, Time, are_apart, is_rising, keeps_order }

part cutting, insertion, questions, recording, removal
part proofs/cutting, proofs/insertion, proofs/lesson, proofs/recording, proofs/removal

// The replay stops here, on the board as it is at that moment, until the pupil goes on.
pub data Question { key at: Time, text: Text }

pub type Lesson {
  pub title: Text = "",
  pub readonly length: Time = 0,
  pub readonly strokes: List<Stroke> = [],
  pub readonly questions: List<Question> = [],
  // The moments of the still pages that she has left out. Any edit can move or change a page, but
  // each passes this list on untouched. So it's out of date in an edited lesson, until that has
  // been through `with_same_pages_out` (pages.stet).
  pub left_out: List<Time> = [],
}
  // An id names one stroke. It says nothing of its place, since writing can be put in the middle.
  claim have_own_ids(@strokes)
  // Questions are in order, and each has a moment to itself.
  claim every i, a in @questions {
    every j, b in @questions {
      if i < j { a.at < b.at }
    }
  }
  // Nothing happens after the end.
  claim every stroke in @strokes { stroke.is_settled_by(@length) }
  claim every question in @questions { question.at <= @length }

pub spec fn have_own_ids(strokes: [Stroke]) -> Bool {
  every i, a in strokes {
    every j, b in strokes {
      if i < j { a.id != b.id }
    }
  }
}

pub fn Lesson.new(title: Str = "") -> Lesson { Lesson { title } }

// Returns none if the parts don't make a lesson, as those of a damaged file may not. The strokes
// have to be numbered in order, as a file's are.
pub fn Lesson.of(
  title: Str,
  length: Time,
  strokes: [Stroke],
  questions: [Question],
  left_out: [Time] = [],
) -> Lesson? {
  if not is_rising(strokes.map(stroke => stroke.id)) { return none }
  if not is_rising(questions.map(question => question.at)) { return none }
  if not strokes.all(stroke => stroke.is_settled_by(length)) { return none }
  if not questions.all(question => question.at <= length) { return none }
  Lesson { title, length, strokes, questions, left_out }
}

// What's on the board at a moment. The editor draws this, and the rules are stated in its terms.
pub fn Lesson.board_at(self, time: Int) -> List<Mark> {
  // It has one mark for each stroke that's been begun and not erased, in the order of writing.
  spec present = @strokes.filter(stroke => stroke.is_on_board(time))
  claim result.size == present.size
  claim every i, stroke in present { stroke.looks_like(result[i], time) }

  marks_at(@strokes, time)
}

// It's one pass, since a filter would copy each stroke.
fn marks_at(strokes: [Stroke], time: Int) -> List<Mark> {
  strokes.filter_map(stroke => if stroke.shows_at(time) { stroke.mark_at(time) } else { none })
}

pub fn Lesson.is_empty(self) -> Bool { @strokes.is_empty() and @questions.is_empty() }

// No stroke has a greater id than this.
pub fn Lesson.top_id(self) -> Int { @strokes.map(stroke => stroke.id).max() else 0 }
