import ./examples {
  Act, Pick, acted_out, dash, five_lines, ids_at, lesson_of, perform, thirty_dashes, three_boards,
}
import ./geometry { Offset, Spot }
import ./lesson { Question }
import ./stills { questions_under, stills_of }
import ./stroke { Ink, Point }
import ./timing { Passage }

// Writes a line from x = 500 in the row at 800, which ends this many ticks into the take.
fn write(edit recording: Lesson, splice: Splice, ticks: Int, right: Int = 600) {
  end = splice.moment + ticks
  recording.write(:red, [
    Point { spot: Spot { x: 500, y: 800 }, at: end - 10 },
    Point { spot: Spot { x: right, y: 800 }, at: end },
  ])
}

fn with_a_line(splice: Splice, ticks: Int) -> Lesson {
  var recording = splice.blank()
  write(edit recording, splice, ticks)
  splice.kept(recording)
}

fn starts_at(lesson: Lesson, time: Int) -> List<Int> {
  lesson.board_at(time).map(mark => mark.line[0].x)
}

// Each page's moment, its strokes, and the moments of the questions under it.
fn page_summaries(lesson: Lesson) -> List<(Time, List<Int>, List<Time>)> {
  stills = stills_of(lesson)
  List.filled_by(
    stills.size,
    i => (
      stills[i].at,
      stills[i].marks.map(mark => mark.id),
      questions_under(lesson, stills, i).map(question => question.at),
    ),
  )
}

// In five_lines, A to E are 1 to 5, so a take's first stroke is 6.
test "what Record here adds isn't moved with the old writing, but is wiped with it" {
  kept = with_a_line(Splice.here(five_lines(), 900), 300)
  expect kept.length == 2600
  expect [1499, 1500, 2299, 2300].map(time => starts_at(kept, time))
    == [[100, 100, 100, 100, 500], [200, 200, 200, 200, 500], [200, 200, 200, 200, 500], []]
  expect page_summaries(kept)
    == [(1300, [1, 2, 3, 4, 6], [1300]), (2299, [1, 2, 3, 4, 6], []), (2600, [5], [])]
}

test "a take waits for the stroke that's being written, and can ask its own question" {
  splice = Splice.here(five_lines(), 550)
  expect splice.moment == 600
  var recording = splice.blank()
  write(edit recording, splice, 200)
  recording = recording.with_question(Question { at: 800, text: "And now?" })
  recording.erase([1], 900)
  expect page_summaries(splice.kept(recording))[..2]
    == [(800, [1, 2, 3, 6], [800]), (1300, [1, 2, 3, 4], [1300])]
}

test "a take doesn't split a stroke that a cut has joined to the one being written" {
  expect Splice.here(five_lines().cut(Passage { from: 150, to: 350 }), 120).moment == 200
}

test "a question at the take's own moment stays before it" {
  expect page_summaries(with_a_line(Splice.here(five_lines(), 1000), 200))[0]
    == (1000, [1, 2, 3, 4], [1000])
}

test "with no wipe to come, the new writing stays to the end" {
  expect page_summaries(with_a_line(Splice.here(five_lines(), 2100), 200)).last()
    == (2500, [6, 5], [])
  expect ids_at(with_a_line(Splice.here(five_lines(), 2000), 200), 2500) == [6, 5]
  expect ids_at(with_a_line(Splice.here(five_lines(), 1999), 200), 2699) == [5]
}

test "the new writing stays through a big erasure that isn't a wipe" {
  kept = with_a_line(Splice.here(thirty_dashes([(12, 4000), (18, 5000)]), 3500), 200)
  expect [4200, 5199, 5200].map(time => ids_at(kept, time).has(31)) == [true, true, false]
  expect stills_of(kept).map(still => still.marks.size) == [31, 19]
}

test "a take inside a wipe goes with its last stroke, though what's left of it is small" {
  lesson = thirty_dashes([(14, 3000), (1, 3200)])
  expect with_a_line(Splice.here(lesson, 3100), 200).strokes[30].erased_at == 3500
}

test "clearing one or two strokes isn't a wipe" {
  lesson = lesson_of([dash(1, 100, erased_at: 500), dash(2, 200, erased_at: 500)])
  expect ids_at(with_a_line(Splice.here(lesson, 300), 200), 1200) == [3]
}

// In three_boards, A to H are 1 to 8, and the wipes are at 950 and 1950.
test "what's added just before a wipe stands for two seconds" {
  kept = with_a_line(Splice.here(three_boards(), 1949), 100)
  expect [2049, 2248, 2249].map(time => ids_at(kept, time))
    == [[4, 5, 6, 7, 9], [4, 5, 6, 7, 9], []]
  expect kept.board_at(2049) == kept.board_at(2248) and kept.length == 2599
  expect page_summaries(kept)[1] == (2248, [4, 5, 6, 7, 9], [])
}

// When a line that takes a second is erased, and how long the lesson then is.
fn with_a_second_at(moment: Time) -> (Time?, Time) {
  kept = with_a_line(Splice.here(three_boards(), moment), 100)
  (kept.strokes.first_where(stroke => stroke.id == 9)?.erased_at, kept.length)
}

test "the board stands for just as long as it takes to make two seconds" {
  expect [1900, 700, 750, 751].map(with_a_second_at)
    == [(2200, 2550), (1050, 2400), (1050, 2400), (1051, 2401)]
}

test "a take that leaves nothing on the board keeps its length" {
  splice = Splice.here(three_boards(), 1900)
  var recording = splice.blank()
  write(edit recording, splice, 50)
  recording.erase([1], 2000)
  expect splice.kept(recording).length == 2400 and splice.erasure_time(recording) == 2050
  expect splice.kept(splice.with_question(splice.blank(), "Mine?")).length == 2301
}

test "a take with no action changes nothing" {
  splice = Splice.here(five_lines(), 900)
  expect splice.kept(splice.blank()) == five_lines()
}

fn rewriting(lesson: Lesson, ids: [Int]) -> Splice {
  Splice.rewriting(lesson, ids) else panic("the lesson has those strokes")
}

test "a rewritten stroke's place, move and erasure go to the new writing" {
  kept = with_a_line(rewriting(five_lines(), [2]), 200)
  expect kept.length == 2500 and kept.strokes.map(stroke => stroke.id) == [1, 6, 3, 4, 5]
  expect page_summaries(kept)[0] == (1200, [1, 6, 3, 4], [1200])
  expect [1399, 1400, 2199, 2200].map(time => starts_at(kept, time))
    == [[100, 500, 100, 100], [200, 600, 200, 200], [200, 600, 200, 200], []]
}

test "the new writing goes only as far as all of it fits" {
  splice = rewriting(five_lines(), [2])
  var recording = splice.blank()
  write(edit recording, splice, 100)
  write(edit recording, splice, 200, right: 1570)
  expect starts_at(splice.kept(recording), 1400) == [200, 530, 530, 200, 200]

  // What she erased in the take holds nothing back.
  recording.erase([2], recording.length + 1)
  expect starts_at(splice.kept(recording), 1401) == [200, 600, 200, 200]
}

test "it's fitted across and down separately, from where she left it, and comes back" {
  shifts = [(300, 1400, 50), (400, -100, 800), (500, 0, 0)].map(((at, dx, dy)) => Shift {
    offset: Offset { dx, dy },
    at,
  })

  old_stroke = Stroke.of(1, :blue, dash(1, 100).points, shifts) else panic("it's on the board")
  splice = rewriting(lesson_of([old_stroke]), [1])
  var recording = splice.blank()
  write(edit recording, splice, 50)
  recording.move([1], Offset { dx: 10, dy: 20 }, splice.moment + 100)
  expect [399, 400, 500, 600].map(time => splice.kept(recording).board_at(time)[0].line[0])
    == [(510, 820), (1500, 870), (410, 900), (510, 820)].map(((x, y)) => Spot { x, y })
}

test "the new writing follows the chosen stroke that was erased last" {
  both = with_a_line(rewriting(five_lines(b_is_a_slip: true), [2, 3]), 200)
  expect page_summaries(both)[0] == (1200, [1, 6, 4], [1200])
  expect [1400, 2199, 2200].map(time => starts_at(both, time))
    == [[200, 600, 200], [200, 600, 200], []]
  alone = with_a_line(rewriting(five_lines(b_is_a_slip: true), [2]), 200)
  expect [1099, 1100, 1200].map(time => ids_at(alone, time)) == [[1, 6, 3, 4], [1, 3, 4], [1, 3, 4]]
}

test "a stroke that's never erased is followed before any that is, and a tie goes to the first" {
  strokes = [
    dash(1, 100, erased_at: 1000, moves: [(500, 1)]),
    dash(2, 200, moves: [(500, 2)]),
    dash(3, 200, moves: [(500, 3)]),
    dash(4, 300, moves: [(500, 4)]),
  ]
  expect starts_at(with_a_line(rewriting(lesson_of(strokes), [4, 3, 2, 1]), 200), 1200) == [502]
}

test "a stroke that a cut has put at the very start can be rewritten, and its question waits" {
  kept = with_a_line(rewriting(five_lines().cut(Passage { from: 0, to: 1000 }), [2]), 200)
  expect kept.length == 1500 and page_summaries(kept)[0] == (200, [6, 1, 3, 4], [200])
}

test "a correction stands for two seconds too, and its moves and questions wait for that" {
  lesson = lesson_of([dash(1, 100, erased_at: 149, moves: [(120, 40)])], [130])
  kept = with_a_line(rewriting(lesson, [1]), 100)
  expect [199, 369, 370, 398, 399].map(time => starts_at(kept, time))
    == [[500], [500], [540], [540], []]
  expect kept.length == 1250 and kept.questions[0].at == 380
}

// This cut puts the first wipe, D and E all at 8 s.
test "a correction comes after a wipe that a cut has joined to the stroke that it replaces" {
  splice = rewriting(three_boards().cut(Passage { from: 800, to: 1450 }), [4])
  expect splice.board() == [] and splice.upcoming().map(mark => mark.id) == [5, 6, 7]
  kept = with_a_line(splice, 100)
  expect page_summaries(kept) == [(799, [1, 2, 3], []), (1399, [9, 5, 6, 7], []), (1750, [8], [])]
  expect [799, 800, 899, 900].map(time => ids_at(kept, time)) == [[1, 2, 3], [], [9], [9, 5]]
}

test "a question at that very moment shows the correction, and one before the wipe doesn't" {
  lesson = three_boards(questions: [900, 1450]).cut(Passage { from: 800, to: 1450 })
  expect page_summaries(with_a_line(rewriting(lesson, [4]), 100))[..2]
    == [(800, [1, 2, 3], [800]), (901, [9, 5], [901])]
}

test "the end of a wiped stroke, which that cut hid, isn't shown as still to come" {
  splice = rewriting(three_boards().cut(Passage { from: 550, to: 1450 }), [4])
  expect splice.board() == [] and splice.upcoming().map(mark => mark.id) == [5, 6, 7]
  expect with_a_line(splice, 100).pen_lift_from(560) == 560
}

test "Rewrite with no action removes nothing, and needs a stroke" {
  splice = rewriting(five_lines(), [2])
  expect splice.kept(splice.blank()) == five_lines() and Splice.rewriting(five_lines(), []) is none
}

// The rest is a slow model of README.md's rules for takes, which generated lessons are compared
// with.
type Start = here(at: u8) | instead_of(ids: List<Pick>)
type Acts = List<Act> where it.size <= 10

// A mark without its id.
type Look = (Ink, List<Spot>)

fn looks(marks: [Mark]) -> List<Look> { marks.map(mark => (mark.ink, mark.line)) }

fn recorded(splice: Splice, acts: [Act]) -> Lesson {
  var recording = splice.blank()
  for act in acts {
    match act {
      :write(..) | :move(..) | :erase(..) | :wipe | :rest(..) => perform(edit recording, act)
      :ask => recording = splice.with_question(recording, "Mine?")
      :cut(..) | :record_here(..) | :rewrite(..) => {}
    }
  }

  recording
}

fn leader_of(lesson: Lesson, ids: [Int]) -> Stroke? {
  var leader: Stroke? = none
  for stroke in lesson.strokes {
    if not ids.has(stroke.id) { continue }
    if leader is some(best)
        and (best.erased_at else 1_000_000) >= (stroke.erased_at else 1_000_000) {
      continue
    }

    leader = stroke
  }

  leader
}

fn next_wipe(lesson: Lesson, moment: Int) -> Time? {
  for erasure in erasures_of(lesson) {
    count = erasure.ids.size
    is_half = 2 * count >= lesson.board_at(erasure.before).size
    if erasure.ended_at > moment and count >= 3 and is_half { return erasure.ended_at }
  }

  none
}

// Backs off a unit at a time until it all fits.
fn shifted(marks: [Mark], by: Offset) -> List<Look> {
  spots = marks.flat_map(mark => mark.line)
  var dx = by.dx, dy = by.dy
  while spots.any(spot => not (0 <= spot.x + dx <= 1600)) {
    dx += if dx < 0 { 1 } else { -1 }
  }

  while spots.any(spot => not (0 <= spot.y + dy <= 900)) {
    dy += if dy < 0 { 1 } else { -1 }
  }

  marks.map(mark => (mark.ink, mark.line.map(spot => Spot { x: spot.x + dx, y: spot.y + dy })))
}

test "a kept take shows what the slow model does, at every tick" (
  earlier: Acts,
  later: Acts,
  start: Start,
  acts: Acts,
) {
  // Most generated lessons have too few strokes for a wipe or a move to meet any.
  dots = List.filled(3, Act.write(:blue, [(10, 250)]))
  lesson = acted_out(earlier + dots + [Act.move([1, 2, 3], -9, 7)] + later)
  ids: List<Int> = if start is :instead_of(picks) { picks.map(id => Int(id)) } else { [] }
  splice = match start {
    :here(at) => Splice.here(lesson, lesson.length * Int(at) / 255)
    :instead_of(_) => Splice.rewriting(lesson, ids) else return
  }

  recording = recorded(splice, [Act.write(:red, [(3, 4)])] + acts)
  (kept, moment) = (splice.kept(recording), splice.moment)
  leader = leader_of(lesson, ids)
  erased_at = if leader is some(stroke) { stroke.erased_at } else { next_wipe(lesson, moment) }

  // The take goes on, a tick at a time, until what it leaves would be seen for two seconds.
  var end = recording.length
  while not recording.board_at(end).is_empty()
      and erased_at is some(at)
      and at + (end - moment) < recording.length + 200 {
    end += 1
  }

  earlier_ids =
    lesson.strokes.filter(stroke => stroke.begun_at() <= moment).map(stroke => stroke.id)
  appeared_at =
    lesson.strokes.filter(stroke => ids.has(stroke.id)).map(stroke => stroke.begun_at()).min()
  gone_first = lesson.strokes
    .filter(stroke => appeared_at is some(at) and stroke.is_erased_by(at))
    .map(stroke => stroke.id)
  expect splice.board() == lesson.board_at(moment).filter(mark => not gone_first.has(mark.id))
  expect kept.length == lesson.length + end - moment
  for time in 0..=kept.length {
    old_time = if time <= end { min(time, moment) } else { time - (end - moment) }
    is_own = moment < time <= end
    old_marks = lesson.board_at(old_time)
      .filter(mark => not ids.has(mark.id) and not (is_own and gone_first.has(mark.id)))
    own = if time <= end {
      looks(recording.board_at(time))
    } else if erased_at is some(at) and at <= old_time {
      []
    } else {
      shifted(recording.board_at(end), leader?.offset_at(old_time) else Offset {})
    }

    under = looks(old_marks.filter(mark => earlier_ids.has(mark.id)))
    over = looks(old_marks.filter(mark => not earlier_ids.has(mark.id)))
    expect looks(kept.board_at(time)) == under + own + over
    asked = if is_own { recording.question_at(time) } else { lesson.question_at(old_time) }
    expect kept.question_at(time)?.text == asked?.text
  }
}
