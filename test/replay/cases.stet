// Prints a replay, and what the editor's rules say that it should show, for test/replay.mjs.
import json { Json }
import /site/src/rules/geometry { Spot }
import /site/src/rules/stroke { Point }
import /site/src/rules/lesson { Lesson, Question }
import /site/src/rules/outline { outline }
import /site/src/rules/pages { pages_of, with_page }
import /site/src/rules/suggestions { without_silences }
import /site/src/rules/takes { Splice }
import /site/src/rules/timing { Passage }
import /site/src/sample/sample { sample_lesson }
import /site/src/saving/replay { Labels, replay_of }

data Board { at: Int, paths: List<Text> }
data Stop { at: Int, text: Text, button: Text, paths: List<Text> }

data Case {
  title: Text,
  replay: Text,
  boards: List<Board>,
  pages: List<Board>,
  captions: List<List<Text>>,
  stops: List<Stop>,
}

Board is Json
Stop is Json
Case is Json

fn board_at(lesson: Lesson, at: Int) -> Board {
  paths = lesson.board_at(at).map(mark => "{mark.ink.color} {mark.ink.width} {outline(mark.line)}")
  Board { at, paths }
}

// The player stops at each question, and at the end.
fn stops_of(lesson: Lesson) -> List<Stop> {
  var pauses = copy lesson.questions
  if lesson.question_at(lesson.length) is none {
    pauses.push(Question { at: lesson.length, text: "" })
  }

  pauses.map(pause => Stop {
    at: pause.at,
    text: pause.text,
    button: if pause.at < lesson.length { "Go on" } else { "Play" },
    paths: board_at(lesson, pause.at).paths,
  })
}

fn case_of(lesson: Lesson) -> Case {
  labels = Labels {
    language: "en",
    title: lesson.title,
    play: "Play",
    pause: "Pause",
    go_on: "Go on",
    speed: "Speed",
    position: "Position",
    pages: "Still pages",
    needs_browser: "To see the lesson, open this file in a web browser.",
  }

  // The moments jump back and forth, as a pupil may, and fall on both sides of each erasure.
  var moments = List.filled_by(120, i => i * 7919 % (lesson.length + 1))
  for at in lesson.strokes.filter_map(stroke => stroke.erased_at) { moments.extend([at - 1, at]) }
  pages = pages_of(lesson).filter(page => page.is_in())
  Case {
    title: lesson.title,
    replay: replay_of(lesson, labels),
    boards: Set.of(moments).keys().map(at => board_at(lesson, at)),
    pages: pages.map(page => board_at(lesson, page.still.at)),
    captions: pages.map(page => page.questions.map(question => copy question.text)),
    stops: stops_of(lesson),
  }
}

// Records a line that reaches nearly to the board's top, and a question.
fn with_take(splice: Splice) -> Lesson {
  var recording = splice.blank()
  spots = [Spot { x: 900, y: 20 }, Spot { x: 950, y: 300 }]
  start = recording.length
  recording.write(:green, spots.map(spot => Point { spot, at: start + spot.y }))
  splice.kept(splice.with_question(recording, "And this?"))
}

fn main() {
  lesson = sample_lesson("Теорема Піфагора", ["First?", "Second?"])
  var tidied = lesson.without([3, 40]).cut(Passage { from: 3200, to: 9000 })

  // The sample has no long straight sides, which are drawn differently.
  corners = [
    Spot { x: 0, y: 0 },
    Spot { x: 1600, y: 0 },
    Spot { x: 1600, y: 60 },
    Spot { x: 1590, y: 70 },
  ]
  start = tidied.length + 1
  tidied.write(:red, corners.map(spot => Point { spot, at: start + spot.y }))
  tidied.wait_until(start + 200)

  // Cutting everything leaves the questions a tick apart, with one at each end of the lesson.
  squeezed = lesson.with_question(Question { at: lesson.length, text: "Is a < b & <b>c</b>?" })
    .cut(Passage { from: 0, to: lesson.length })

  // One take replaces strokes that are moved, and another goes in before it.
  moved = lesson.strokes.filter(stroke => not stroke.shifts.is_empty()).map(stroke => stroke.id)
  rewritten = with_take(Splice.rewriting(lesson, moved[..2]) else panic("the sample has a move"))
  retaken = with_take(Splice.here(rewritten, 1000))

  // One lesson has a page left out, and another has none left in.
  one_out = with_page(lesson, pages_of(lesson)[1].still.at, false)
  var all_out = lesson
  for question in lesson.questions { all_out = all_out.without_question(question.at) }
  all_out.left_out = pages_of(all_out).map(page => page.still.at)

  lessons = [lesson, tidied, without_silences(lesson), squeezed, retaken, one_out, all_out]
  Console.print(json.encode(lessons.map(case_of)))
}
