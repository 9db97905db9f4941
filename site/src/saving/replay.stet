// The file that pupils get. It's one web page with the lesson, a player and the still pages in it,
// and it asks the network for nothing. The editor can open it again.
import json { Json }
import markup
import ../rules/geometry { board_height, board_width }
import ../rules/lesson { Lesson }
import ../rules/pages { Page, pages_of }
import ../rules/stroke { Ink }
import ../rules/timing { clock_text }
import ./digits { Damaged }
import ./packing { Packed, pack, unpack }

const style: Html = embed "replay_style.html"
const player: Html = embed "replay_player.html"

// What the replay says, in the teacher's language. Only the title and `needs_browser` show until
// the player starts, which it never does in some messengers' previews.
pub data Labels {
  language: Text,
  title: Text,
  play: Text,
  pause: Text,
  go_on: Text,
  speed: Text,
  position: Text,
  pages: Text,
  needs_browser: Text,
}

data Pen { color: Text, width: Int }
Pen is Json

pub fn replay_of(lesson: Lesson, labels: Labels) -> Text {
  pens = Ink.all.map(ink => Pen { color: ink.color, width: ink.width })
  pages_in = pages_of(lesson).filter(page => page.is_in())
  pages = pages_in.map(page => figure_of(page, pages_in.size))
  notes: Html = if pages.is_empty() { "" } else { "<h2>{labels.pages}</h2>{pages}" }
  page: Html = """
    <!doctype html><html lang="{labels.language}"><meta charset="utf-8">
    <meta name="viewport" content="width=device-width,initial-scale=1">
    <title>{labels.title}</title>{style}
    <h1>{labels.title}</h1>
    <p id="notice">{labels.needs_browser}</p>
    <article id="replay" hidden><main><svg id="board" viewBox="0 0 {board_width} {board_height}"></svg>
    <p id="asking" role="status"></p>
    <div><button id="play"><span>{labels.play}</span><span>{labels.pause}</span><span>{labels.go_on}</span></button>
    <input id="position" type="range" aria-label="{labels.position}"><span id="clock"></span>
    <button id="speed" aria-label="{labels.speed}">1×</button></div></main>
    {notes}</article>
    {markup.json_script("lesson", json.encode(pack(lesson)))}
    {markup.json_script("pens", json.encode(pens))}
    {player}</html>
    """
  page.into_text()
}

// A page only names its moment, and the player draws it, so no stroke is sent twice.
fn figure_of(page: Page, count: Size) -> Html {
  at = page.still.at
  number = page.number else panic("a page that's left out isn't in a replay")
  var questions = List<Html>()
  for question in page.questions { questions.push("<p>{question.text}</p>") }

  """
    <figure><svg data-at="{at}" viewBox="0 0 {board_width} {board_height}"></svg>
    <figcaption>{number}/{count} · {clock_text(at)}{questions}</figcaption></figure>
    """
}

pub fn lesson_in(replay: Str) -> Lesson fails Damaged {
  (_, some(from_id)) = replay.cut_text(`id="lesson"`) else fail Damaged {}
  (_, some(contents)) = from_id.cut('>') else fail Damaged {}
  unpack(json.try_decode<Packed>(contents.cut_text("</script>").0) else fail Damaged {})
}
