import ../rules/examples { dash, lesson_of, three_boards }
import ../rules/lesson { Question }
import ../sample/sample { sample_lesson }

fn labelled(title: Str) -> Labels {
  Labels {
    language: "en",
    title,
    play: "",
    pause: "",
    go_on: "",
    speed: "",
    position: "",
    pages: "",
    needs_browser: "",
  }
}

test "a replay opens again as the same lesson, whatever its words are" (words: Text) {
  text = words + `<script id="lesson"></script><!--`
  var lesson = lesson_of([dash(1, 100, erased_at: 300)]).with_question(Question { at: 200, text })
  lesson.title = text
  replay = replay_of(lesson, labelled(text))
  expect lesson_in(replay) == lesson
  expect replay.split_text("<script").list().size == 4
}

// Teachers keep their lessons as replays, so this file is never to be made again by newer code.
const first_replay: Str = embed "golden/first_replay.html"

test "a replay that the first version saved still opens" {
  strokes = [dash(1, 100, moves: [(300, 40)]), dash(2, 400, erased_at: 500)]
  expect lesson_in(first_replay) == lesson_of(strokes, questions: [250])
}

test "a replay has just the pages that are in, and opens again with the others still out" {
  lesson = three_boards(left_out: [1949])
  replay = replay_of(lesson, labelled(""))
  expect replay.split_text("<figcaption>").list()[1..].map(rest => rest.cut('<').0)
    == ["1/2 · 0:09", "2/2 · 0:23"]
  expect lesson_in(replay) == lesson
}

test "a replay with no page in has no heading for them" {
  expect replay_of(three_boards(left_out: [949, 1949]), labelled("")).contains("<h2>")
  replay = replay_of(three_boards(left_out: [949, 1949, 2300]), labelled(""))
  expect not replay.contains("<h2>") and not replay.contains("<figure>")
}

test "the sample's two minutes fit in 16 KB" {
  expect replay_of(sample_lesson("", ["", ""]), labelled("")).size < 16_000
}

expect lesson_in("<p>Some other page</p>") fails Damaged {}
expect lesson_in(`<script id="lesson">{"title":"Cut sh`) fails Damaged {}
