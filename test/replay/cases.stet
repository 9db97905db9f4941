// Prints a replay, and what the editor's rules say that it should show, for test/replay.mjs.
import json { Json }
import /site/src/rules/geometry { Spot }
import /site/src/rules/stroke { Point }
import /site/src/rules/lesson { Lesson }
import /site/src/rules/outline { outline }
import /site/src/rules/stills { stills_of }
import /site/src/rules/timing { Passage }
import /site/src/sample/sample { sample_lesson }
import /site/src/saving/replay { Labels, replay_of }

data Board { at: Int, paths: List<Text> }
data Case { replay: Text, boards: List<Board>, pages: List<Board>, questions: List<Int> }
Board is Json
Case is Json

fn board_at(lesson: Lesson, at: Int) -> Board {
  paths = lesson.board_at(at).map(mark => "{mark.ink.color} {mark.ink.width} {outline(mark.line)}")
  Board { at, paths }
}

fn case_of(lesson: Lesson) -> Case {
  labels = Labels {
    language: "en",
    title: lesson.title,
    play: "Play",
    pause: "Pause",
    go_on: "Go on",
    speed: "Speed",
    position: "Position",
    pages: "Still pages",
    needs_browser: "Open this in a browser.",
  }

  // The moments jump back and forth, as a pupil may, and fall on both sides of each erasure.
  var moments = List.filled_by(120, i => i * 7919 % (lesson.length + 1))
  for at in lesson.strokes.filter_map(stroke => stroke.erased_at) { moments.extend([at - 1, at]) }
  Case {
    replay: replay_of(lesson, labels),
    boards: Set.of(moments).keys().map(at => board_at(lesson, at)),
    pages: stills_of(lesson).map(still => board_at(lesson, still.at)),
    questions: lesson.questions.map(question => question.at),
  }
}

fn main() {
  lesson = sample_lesson("Теорема Піфагора", ["First?", "Second?"])
  var tidied = lesson.without([3, 40]).cut(Passage { from: 3200, to: 9000 })

  // The sample has no long straight sides, which are drawn differently.
  corners = [
    Spot { x: 0, y: 0 },
    Spot { x: 1600, y: 0 },
    Spot { x: 1600, y: 60 },
    Spot { x: 1590, y: 70 },
  ]
  start = tidied.length + 1
  tidied.write(:red, corners.map(spot => Point { spot, at: start + spot.y }))
  tidied.wait_until(start + 200)
  Console.print(json.encode([case_of(lesson), case_of(tidied)]))
}
