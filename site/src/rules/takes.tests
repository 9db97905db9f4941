import ./examples { dash, five_lines, ids_at, lesson_of, thirty_dashes }
import ./geometry { Offset, Spot }
import ./lesson { Question }
import ./stills { questions_under, stills_of }
import ./stroke { Point, Shift, Stroke }
import ./timing { Passage }

// Writes a line from x = 500 in the row at 800, which ends this many ticks into the take.
fn write(edit recording: Lesson, place: Take, ticks: Int, right: Int = 600) {
  end = place.moment + ticks
  recording.write(:red, [
    Point { spot: Spot { x: 500, y: 800 }, at: end - 10 },
    Point { spot: Spot { x: right, y: 800 }, at: end },
  ])
}

fn with_a_line(place: Take, ticks: Int) -> Lesson {
  var recording = place.blank()
  write(edit recording, place, ticks)
  place.kept(recording)
}

fn starts_at(lesson: Lesson, time: Int) -> List<Int> {
  lesson.board_at(time).map(mark => mark.line[0].x)
}

// Each page's moment, its strokes, and the moments of the questions under it.
fn pages_of(lesson: Lesson) -> List<(Time, List<Int>, List<Time>)> {
  stills = stills_of(lesson)
  List.filled_by(
    stills.size,
    i => (
      stills[i].at,
      stills[i].marks.map(mark => mark.id),
      questions_under(lesson, stills, i).map(question => question.at),
    ),
  )
}

// In five_lines, A to E are 1 to 5, so a take's first stroke is 6.
test "what Record here adds isn't moved with the old writing, but is wiped with it" {
  kept = with_a_line(Take.here(five_lines(), 900), 300)
  expect kept.length == 2600
  expect [1499, 1500, 2299, 2300].map(time => starts_at(kept, time))
    == [[100, 100, 100, 100, 500], [200, 200, 200, 200, 500], [200, 200, 200, 200, 500], []]
  expect pages_of(kept)
    == [(1300, [1, 2, 3, 4, 6], [1300]), (2299, [1, 2, 3, 4, 6], []), (2600, [5], [])]
}

test "a take waits for the stroke that's being written, and can ask its own question" {
  place = Take.here(five_lines(), 550)
  expect place.moment == 600
  var recording = place.blank()
  write(edit recording, place, 200)
  recording = recording.with_question(Question { at: 800, text: "And now?" })
  recording.erase([1], 900)
  expect pages_of(place.kept(recording))[..2]
    == [(800, [1, 2, 3, 6], [800]), (1300, [1, 2, 3, 4], [1300])]
}

test "a take doesn't split a stroke that a cut has joined to the one being written" {
  expect Take.here(five_lines().cut(Passage { from: 150, to: 350 }), 120).moment == 200
}

test "a question at the take's own moment stays before it" {
  expect pages_of(with_a_line(Take.here(five_lines(), 1000), 200))[0]
    == (1000, [1, 2, 3, 4], [1000])
}

test "with no wipe to come, the new writing stays to the end" {
  expect pages_of(with_a_line(Take.here(five_lines(), 2100), 200)).last() == (2500, [6, 5], [])
  expect ids_at(with_a_line(Take.here(five_lines(), 2000), 200), 2500) == [6, 5]
  expect ids_at(with_a_line(Take.here(five_lines(), 1999), 200), 2500) == [5]
}

test "the new writing stays through a big erasure that isn't a wipe" {
  kept = with_a_line(Take.here(thirty_dashes([(12, 4000), (18, 5000)]), 3500), 200)
  expect [4200, 5199, 5200].map(time => ids_at(kept, time).has(31)) == [true, true, false]
  expect stills_of(kept).map(still => still.marks.size) == [31, 19]
}

test "a take inside a wipe goes with its last stroke, though what's left of it is small" {
  lesson = thirty_dashes([(14, 3000), (1, 3200)])
  expect with_a_line(Take.here(lesson, 3100), 200).strokes[30].erased_at == 3400
}

test "clearing one or two strokes isn't a wipe" {
  lesson = lesson_of([dash(1, 100, erased_at: 500), dash(2, 200, erased_at: 500)])
  expect ids_at(with_a_line(Take.here(lesson, 300), 200), 1200) == [3]
}

test "a take with no action changes nothing" {
  place = Take.here(five_lines(), 900)
  expect place.kept(place.blank()) == five_lines()
}

fn rewriting(lesson: Lesson, ids: [Int]) -> Take {
  Take.rewriting(lesson, ids) else panic("the lesson has those strokes")
}

test "a rewritten stroke's place, move and erasure go to the new writing" {
  kept = with_a_line(rewriting(five_lines(), [2]), 200)
  expect kept.length == 2500 and kept.strokes.map(stroke => stroke.id) == [1, 6, 3, 4, 5]
  expect pages_of(kept)[0] == (1200, [1, 6, 3, 4], [1200])
  expect [1399, 1400, 2199, 2200].map(time => starts_at(kept, time))
    == [[100, 500, 100, 100], [200, 600, 200, 200], [200, 600, 200, 200], []]
}

test "the new writing goes only as far as all of it fits" {
  place = rewriting(five_lines(), [2])
  var recording = place.blank()
  write(edit recording, place, 100)
  write(edit recording, place, 200, right: 1570)
  expect starts_at(place.kept(recording), 1400) == [200, 530, 530, 200, 200]

  // What she erased in the take holds nothing back.
  recording.erase([2], recording.length + 1)
  expect starts_at(place.kept(recording), 1401) == [200, 600, 200, 200]
}

test "it's fitted across and down separately, from where she left it, and comes back" {
  shifts = [(300, 1400, 50), (400, -100, 800), (500, 0, 0)].map(((at, dx, dy)) => Shift {
    offset: Offset { dx, dy },
    at,
  })

  old_stroke = Stroke.of(1, :blue, dash(1, 100).points, shifts) else panic("it's on the board")
  place = rewriting(lesson_of([old_stroke]), [1])
  var recording = place.blank()
  write(edit recording, place, 50)
  recording.move([1], Offset { dx: 10, dy: 20 }, place.moment + 100)
  expect [399, 400, 500, 600].map(time => place.kept(recording).board_at(time)[0].line[0])
    == [(510, 820), (1500, 870), (410, 900), (510, 820)].map(((x, y)) => Spot { x, y })
}

test "the new writing follows the chosen stroke that was erased last" {
  both = with_a_line(rewriting(five_lines(b_is_a_slip: true), [2, 3]), 200)
  expect pages_of(both)[0] == (1200, [1, 6, 4], [1200])
  expect [1400, 2199, 2200].map(time => starts_at(both, time))
    == [[200, 600, 200], [200, 600, 200], []]
  alone = with_a_line(rewriting(five_lines(b_is_a_slip: true), [2]), 200)
  expect [1099, 1100, 1200].map(time => ids_at(alone, time)) == [[1, 6, 3, 4], [1, 3, 4], [1, 3, 4]]
}

test "a stroke that's never erased is followed before any that is, and a tie goes to the first" {
  strokes = [
    dash(1, 100, erased_at: 1000, moves: [(500, 1)]),
    dash(2, 200, moves: [(500, 2)]),
    dash(3, 200, moves: [(500, 3)]),
    dash(4, 300, moves: [(500, 4)]),
  ]
  expect starts_at(with_a_line(rewriting(lesson_of(strokes), [4, 3, 2, 1]), 200), 1200) == [502]
}

test "a stroke that a cut has put at the very start can be rewritten, and its question waits" {
  kept = with_a_line(rewriting(five_lines().cut(Passage { from: 0, to: 1000 }), [2]), 200)
  expect kept.length == 1500 and pages_of(kept)[0] == (200, [6, 1, 3, 4], [200])
}

test "Rewrite with no action removes nothing, and needs a stroke" {
  place = rewriting(five_lines(), [2])
  expect place.kept(place.blank()) == five_lines() and Take.rewriting(five_lines(), []) is none
}
