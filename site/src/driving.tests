// What the page tests share: opening a known lesson, working the page, and reading back what it
// shows.
import json
import test_tabs { BrowserTab, css, open_tab, role, wait }
import ./rules/examples { dash, lesson_of }
import ./rules/geometry { Spot }
import ./rules/lesson { Lesson }
import ./rules/stroke { Point, Stroke }
import ./saving/packing { Packed, pack, unpack }

// Twenty seconds, with a dash in each of the rows at 100, 200, 300 and 400.
// - The dashes at 100 and 200 are written at 1 s and 2 s, and moved 40 to the right at 4 s.
// - The one at 300 is a slip, written at 5 s and erased at 6 s.
// - The one at 400 is written at 16 s, and there's a question at 18 s.
pub fn short_lesson() -> Lesson {
  strokes = [
    dash(10, 100, moves: [(400, 40)]),
    dash(20, 200, moves: [(400, 40)]),
    dash(30, 500, erased_at: 600),
    dash(40, 1600),
  ]
  lesson_of(strokes, questions: [1800], length: 2000)
}

pub fn open_with(lesson: Lesson) -> BrowserTab { open_with_text(json.encode(pack(lesson))) }

pub fn open_with_text(saved: Str) -> BrowserTab {
  tab = open_tab("/")
  tab.store(:unsent, "lesson", saved)
  tab.reload()
  tab
}

pub fn saved_lesson(tab: BrowserTab) -> Lesson {
  unpack(json.decode<Packed>(tab.stored(:unsent, "lesson") else panic("nothing is saved")))
}

// The path data of each stroke that's drawn in an element.
pub fn drawn(tab: BrowserTab, within: Str = "#board", layer: Str = ".writing") -> List<Text> {
  paths = "{within} {layer} path"
  List.filled_by(
    tab.count(css(paths)),
    i => tab.attribute(css("{paths}:nth-of-type({i + 1})"), "d") else "",
  )
}

// What `drawn` gives for the lines of `five_lines` or `three_boards` in these rows, where they're
// written or this far to the right. A is in row 1.
pub fn lines(rows: [Int], dx: Int = 0) -> List<Text> {
  rows.map(row => "M{100 + dx} {row}00L{200 + dx} {row}00")
}

// Goes to Share, and gives each page's number, if it has one, and its time.
pub fn page_captions(tab: BrowserTab) -> List<Text> {
  tab.click(role(:tab, "Share"))
  tab.texts(css(".caption b"))
}

// Goes to Share, and gives what's drawn on each page.
pub fn page_lines(tab: BrowserTab) -> List<List<Text>> {
  List.filled_by(page_captions(tab).size, i => drawn(tab, ".stills li:nth-child({i + 1})"))
}

pub fn page_sizes(tab: BrowserTab) -> List<Int> { page_lines(tab).map(page => page.size) }

// The warnings in a preview or in a take's panel.
pub fn warnings(tab: BrowserTab) -> List<Text> { tab.texts(css("li.danger")) }

pub fn clock(tab: BrowserTab) -> Text { tab.texts(role(:timer)).join("") }

// Moves the pointer to a time on the timeline of a lesson that's 20 seconds long.
pub fn point_at_time(tab: BrowserTab, seconds: F64) {
  tab.point_at(css(".strip"), tab.bounding_box(css(".strip")).width * seconds / 20.0, 20.0)
}

pub fn drag_time(tab: BrowserTab, from: F64, to: F64) {
  point_at_time(tab, from)
  tab.pointer_down()
  point_at_time(tab, to)
  tab.pointer_up()
}

pub fn seek(tab: BrowserTab, ticks: Int) { tab.type("Position in the lesson", "{ticks}") }

pub fn choose_passage(tab: BrowserTab, from: Int, to: Int) {
  seek(tab, to)
  tab.press("o")
  seek(tab, from)
  tab.press("i")
}

// Presses the pointer at the first of these spots on the board, and drags it through the rest.
pub fn hold_through(tab: BrowserTab, spots: [(F64, F64)]) {
  for i, (x, y) in spots {
    tab.point_at(css("#board"), x, y)
    if i == 0 { tab.pointer_down() }
    wait(100ms)
  }
}

pub fn drag_through(tab: BrowserTab, spots: [(F64, F64)]) {
  hold_through(tab, spots)
  tab.pointer_up()
}

// Writes the line that `lines` has for this row, and leaves the clock running.
pub fn write_row(tab: BrowserTab, row: Int) {
  drag_through(tab, [(100.0, F64(row * 100)), (200.0, F64(row * 100))])
}

// Drags through the middle of the lines in these rows. In Tidy, that chooses a single row's line.
pub fn touch_rows(tab: BrowserTab, rows: [Int]) {
  drag_through(tab, rows.map(row => (150.0, F64(row * 100))))
}

pub const new_line = "M500 800L600 800"

// Writes `new_line` so that it ends this long after the last action, and stops the clock. Starting
// the clock gives half a second's lead.
pub fn write_new_line(tab: BrowserTab, after: Duration, right: F64 = 600.0) {
  tab.click("Start")
  wait(after - 600ms)
  drag_through(tab, [(500.0, 800.0), (right, 800.0)])
  tab.click("Pause")
}

// Asks a question in Record or in a take. With no text, it gets the usual words.
pub fn ask(tab: BrowserTab, text: Str = "") {
  tab.click("Ask a question")
  if text != "" { tab.type("What should pupils think about?", text) }
  tab.click("Keep question")
}

// Three quarters of an hour: 3,000 strokes of 15 points, on 12 boards, with a wait of six seconds
// after every twentieth stroke and a question on each board.
pub fn long_lesson() -> Lesson {
  strokes = List.filled_by(3000, n => {
    points = List.filled_by(15, i => Point {
      spot: Spot { x: 50 + n % 25 * 60 + 3 * i, y: 50 + n % 250 / 25 * 80 + i * n % 11 },
      at: long_start(n) + 3 * i,
    })

    wiped_at = long_start((n / 250 + 1) * 250) - 1
    Stroke.of(n + 1, :blue, points, erased_at: wiped_at) else panic("it's on the board")
  })

  lesson_of(
    strokes,
    questions: List.filled_by(12, board => long_start(board * 250 + 9) + 50),
    length: long_start(3000),
  )
}

fn long_start(n: Int) -> Int { n * 60 + n / 20 * 600 }
