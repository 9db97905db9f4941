import ./examples { Act, acted_out, dash, lesson_of }
import ./stills { stills_of }

test "a silence is four seconds with no writing, move, erasure or question" {
  lesson =
    lesson_of([dash(1, 399, erased_at: 1300, moves: [(809, 5)])], questions: [1500], length: 2000)
  expect silences_of(lesson).map(silence => (silence.from, silence.to))
    == [(459, 759), (859, 1250), (1550, 1950)]
  expect without_silences(lesson).length == 2000 - 300 - 391 - 400
}

test "cutting the silences loses no writing, and leaves no silence" (acts: List<Act>) {
  lesson = acted_out(acts)
  shorter = without_silences(lesson)
  expect shorter.strokes.size == lesson.strokes.size and silences_of(shorter).is_empty()
  expect shorter.board_at(shorter.length) == lesson.board_at(lesson.length)
}

// Generated lessons are mostly busy, so these have a rest before each act. One of 133 is the
// shortest that makes a silence.
type Rest = u8 where 131 <= it <= 134 or it >= 250
type Slowly = List<(Rest, Act)> where it.size <= 12

fn slowly(acts: Slowly, first: [Act] = []) -> Lesson {
  acted_out(first + acts.flat_map(((ticks, act)) => [Act.rest(ticks), act].list()))
}

// What a pupil sees, tick by tick: each board and each question, and for how many ticks it's the
// latest thing.
fn watched(lesson: Lesson) -> List<(List<Mark>, Text?, Int)> {
  var scenes = List<(List<Mark>, Text?, Int)>()
  for time in 0..=lesson.length {
    (board, asked) = (lesson.board_at(time), lesson.question_at(time)?.text)
    if edit scenes.last() is some(scene) and scene.0 == board and asked is none {
      scene.2 += 1
    } else {
      scenes.push((board, asked, 1))
    }
  }

  scenes
}

test "with the silences cut, a pupil sees the same boards and questions in turn" (acts: Slowly) {
  lesson = slowly(acts)
  (before, after) = (watched(lesson), watched(without_silences(lesson)))
  expect after.size == before.size
  for i, (board, asked, ticks) in before {
    expect (after[i].0, after[i].1) == (board, asked)

    // A short wait keeps its pace, and a long one still lasts a second.
    expect if ticks < 400 { after[i].2 == ticks } else { 100 <= after[i].2 <= ticks }
  }
}

fn page_boards(lesson: Lesson) -> List<List<Mark>> { stills_of(lesson).map(still => still.marks) }

test "a mistake that was rubbed out long before a wipe stays off the wipe's page" {
  good = [1, 2, 3].map(id => dash(id, id * 20, erased_at: 4000))
  shorter = without_silences(lesson_of(good + [dash(4, 80, erased_at: 200)], length: 4000))
  expect page_boards(shorter).map(page => page.map(mark => mark.id)) == [[1, 2, 3]]
  expect slips_of(shorter).map(slip => slip.ids()) == [[4]]

  // The 38 seconds between the two erasures are cut to just over five.
  expect shorter.length == 701
}

// Each of these lessons starts with a board that's worth a page.
test "cutting the silences, or any one of them, leaves the pages as they were" (acts: Slowly) {
  lesson = slowly(acts, first: List.filled(6, Act.write(:blue, [])))
  expect page_boards(without_silences(lesson)) == page_boards(lesson)
  for silence in silences_of(lesson) {
    expect page_boards(lesson.cut(silence)) == page_boards(lesson)
  }
}

test "a slip is soon erased, and isn't asked about or wiped with the board" {
  slips = [
    dash(1, 100, erased_at: 1600),
    dash(2, 2000, erased_at: 3501),
    dash(3, 4000, erased_at: 4200),
  ]
  wiped = [4, 5, 6].map(id => dash(id, 5000 + id * 20, erased_at: 5500))
  lesson = lesson_of(slips + wiped, questions: [4100], length: 6000)
  expect slips_of(lesson).map(slip => (slip.seen_at, slip.ids())) == [(1599, [1])]
}
