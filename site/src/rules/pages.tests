import ./examples { Act, acted_out, dash, lesson_of, perform, three_boards }
import ./stroke { Mark }
import ./suggestions { without_silences }
import ./timing { Passage }

fn numbers(lesson: Lesson) -> List<(Time, Int?)> {
  pages_of(lesson).map(page => (page.still.at, page.number))
}

test "a page that's left out keeps its place, and the others are numbered without it" {
  expect numbers(three_boards()) == [(949, 1), (1949, 2), (2300, 3)]
  one_out = with_page(three_boards(), 1949, false)
  expect numbers(one_out) == [(949, 1), (1949, none), (2300, 2)]
  two_out = with_page(one_out, 949, false)
  expect numbers(two_out) == [(949, none), (1949, none), (2300, 1)]
  expect with_page(two_out, 949, true) == one_out
  expect with_page(one_out, 1949, true) == three_boards()
}

test "a page with a question under it is in, whether it's the question's own or a shared one" {
  lesson = three_boards(left_out: [949, 1450, 1949, 2300], questions: [700, 1450])
  expect numbers(lesson) == [(949, 1), (1450, 2), (1949, none), (2300, none)]
  expect numbers(with_page(lesson_of([], [500]), 500, false)) == [(500, 1)]
}

test "with all that can be left out, each question is still under its board" (acts: List<Act>) {
  var lesson = acted_out(acts)
  for page in pages_of(lesson) { lesson = with_page(lesson, page.still.at, false) }
  pages_in = pages_of(lesson).filter(page => page.is_in())
  expect pages_in.all(page => not page.questions.is_empty())
  expect pages_in.flat_map(page => page.questions.map(question => (question, page.still.marks)))
    == lesson.questions.map(question => (question, lesson.board_at(question.at)))
}

fn cut(lesson: Lesson, from: Time, to: Time) -> Lesson {
  with_same_pages_out(lesson, lesson.cut(Passage { from, to }))
}

fn after(lesson: Lesson, acts: [Act]) -> Lesson {
  var latest = lesson
  for act in acts {
    var edited = latest
    perform(edit edited, act)
    latest = with_same_pages_out(latest, edited)
  }

  latest
}

test "a page stays out through a cut that moves it, even one that takes its own moment" {
  lesson = three_boards(left_out: [1949])
  expect numbers(cut(lesson, 600, 800)) == [(749, 1), (1749, none), (2100, 2)]
  expect numbers(cut(lesson, 1850, 2100)) == [(949, 1), (1849, none), (2050, 2)]
}

test "a page that has lost a stroke, or the end of one, is in" {
  lesson = three_boards(left_out: [1949])
  expect numbers(cut(lesson, 1750, 2100)) == [(949, 1), (1749, 2), (1950, 3)]
  expect with_same_pages_out(lesson, lesson.without([7])).left_out == []
  expect with_same_pages_out(lesson, lesson.without([1])).left_out == [1949]
}

test "a page that moves to the moment of one that's out isn't taken for it" {
  lesson = three_boards(left_out: [949])
  expect numbers(cut(lesson, 0, 1000)) == [(949, 1), (1300, 2)]
}

test "a page stays out when all the waits are cut" {
  wiped = [1, 2, 3].map(id => dash(id, id * 1000, erased_at: 5000))
  lesson = with_page(lesson_of(wiped, length: 5000), 4999, false)
  expect numbers(with_same_pages_out(lesson, without_silences(lesson))) == [(429, none)]
}

test "the last board stays out when it's wiped, and so becomes a big erasure's page" {
  lesson = with_page(lesson_of([1, 2, 3].map(id => dash(id, id * 100))), 1000, false)
  expect numbers(after(lesson, [:rest(10), :wipe, :write(:red, [])])) == [(1031, none), (1033, 1)]
}

test "a page that has changed is in, even if a later edit changes it back" {
  lesson = three_boards(left_out: [2300])
  for acts in [[Act.write(:red, [])].list(), [:move([8], 5, 0), :move([8], -5, 0)]] {
    changed = after(lesson, acts)
    restored = with_same_pages_out(changed, changed.without([9]))
    expect restored.board_at(restored.length) == lesson.board_at(2300)
    expect pages_of(restored).all(page => page.is_in())
  }
}

test "a question brings in the page that it comes under, for as long as it's there" {
  lesson = three_boards(left_out: [1949])
  asked = with_same_pages_out(lesson, lesson.with_question(Question { at: 1850, text: "Why?" }))
  expect numbers(asked) == [(949, 1), (1949, 2), (2300, 3)]
  expect with_same_pages_out(asked, asked.without_question(1850)) == lesson
}

test "a question's page is in, though a later one that shows the same is out" {
  moved = lesson_of([dash(1, 20, moves: [(150, 40), (250, 0)])], [100, 200])
  expect numbers(cut(with_page(moved, 1000, false), 500, 600)) == [(100, 1), (200, 2), (900, none)]
}

type Step = act(Act) | board | leave_out(page: u8) | put_back(page: u8)

// The model keeps the pictures that she has left out, and forgets one once no page shows it, apart
// from a page that's only there for a question. `board` writes and wipes, so that pages are many.
test "whatever she does, just the pages that she left out are out" (steps: List<Step>) {
  var lesson = Lesson(), pictures = List<List<Mark>>()
  dot = Act.write(:red, [])
  for step in steps {
    match step {
      :act(act) => lesson = after(lesson, [act])
      :board => for act in [dot, dot, dot, :rest(9), :wipe] {
        lesson = after(lesson, [act])
        forget_changed(edit pictures, lesson)
      }
      :leave_out(index) | :put_back(index) => {
        free = pages_of(lesson).filter(page => page.questions.is_empty())
        if free.is_empty() { continue }
        still = free[Int(index) % free.size].still
        lesson = with_page(lesson, still.at, step is :put_back(_))
        pictures.retain(picture => picture != still.marks)
        if step is :leave_out(_) { pictures.push(still.marks) }
      }
    }

    forget_changed(edit pictures, lesson)
    for page in pages_of(lesson) {
      expect page.is_in() == (not page.questions.is_empty() or not pictures.has(page.still.marks))
    }

    // A gesture that does nothing goes the same way as an edit, and must make no step for Undo.
    expect with_same_pages_out(lesson, lesson) == lesson
  }
}

fn forget_changed(edit pictures: List<List<Mark>>, lesson: Lesson) {
  stills = stills_of(lesson).filter(still => still.reason != :question)
  pictures.retain(picture => stills.any(still => still.marks == picture))
}
