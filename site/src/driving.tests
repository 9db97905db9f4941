// What the page tests share: opening a known lesson, and reading back what's drawn.
import json
import test_tabs { BrowserTab, css, open_tab, role, wait }
import ./rules/examples { dash, lesson_of }
import ./rules/geometry { Spot }
import ./rules/lesson { Lesson }
import ./rules/stroke { Point, Stroke }
import ./saving/packing { Packed, pack, unpack }

// Twenty seconds, with a dash in each of the rows at 100, 200, 300 and 400.
// - The dashes at 100 and 200 are written at 1 s and 2 s, and moved 40 to the right at 4 s.
// - The one at 300 is a slip, written at 5 s and erased at 6 s.
// - The one at 400 is written at 16 s, and there's a question at 18 s.
pub fn short_lesson() -> Lesson {
  strokes = [
    dash(10, 100, moves: [(400, 40)]),
    dash(20, 200, moves: [(400, 40)]),
    dash(30, 500, erased_at: 600),
    dash(40, 1600),
  ]
  lesson_of(strokes, questions: [1800], length: 2000)
}

pub fn open_with(lesson: Lesson) -> BrowserTab { open_with_text(json.encode(pack(lesson))) }

pub fn open_with_text(saved: Str) -> BrowserTab {
  tab = open_tab("/")
  tab.store(:unsent, "lesson", saved)
  tab.reload()
  tab
}

pub fn saved_lesson(tab: BrowserTab) -> Lesson {
  unpack(json.decode<Packed>(tab.stored(:unsent, "lesson") else panic("nothing is saved")))
}

// The path data of each stroke that's drawn in an element.
pub fn drawn(tab: BrowserTab, within: Str = "#board", layer: Str = ".writing") -> List<Text> {
  paths = "{within} {layer} path"
  List.filled_by(
    tab.count(css(paths)),
    i => tab.attribute(css("{paths}:nth-of-type({i + 1})"), "d") else "",
  )
}

pub fn clock(tab: BrowserTab) -> Text { tab.texts(role(:timer)).join("") }

// Moves the pointer to a time on the timeline of a lesson that's 20 seconds long.
pub fn point_at_time(tab: BrowserTab, seconds: F64) {
  tab.point_at(css(".strip"), tab.bounding_box(css(".strip")).width * seconds / 20.0, 20.0)
}

pub fn drag_time(tab: BrowserTab, from: F64, to: F64) {
  point_at_time(tab, from)
  tab.pointer_down()
  point_at_time(tab, to)
  tab.pointer_up()
}

pub fn seek(tab: BrowserTab, ticks: Int) { tab.type("Position in the lesson", "{ticks}") }

// Presses the pointer at the first of these spots on the board, and drags it through the rest.
pub fn hold_through(tab: BrowserTab, spots: [(F64, F64)]) {
  for i, (x, y) in spots {
    tab.point_at(css("#board"), x, y)
    if i == 0 { tab.pointer_down() }
    wait(100ms)
  }
}

pub fn drag_through(tab: BrowserTab, spots: [(F64, F64)]) {
  hold_through(tab, spots)
  tab.pointer_up()
}

// Three quarters of an hour: 3,000 strokes of 15 points, on 12 boards, with a wait of six seconds
// after every twentieth stroke and a question on each board.
pub fn long_lesson() -> Lesson {
  strokes = List.filled_by(3000, n => {
    points = List.filled_by(15, i => Point {
      spot: Spot { x: 50 + n % 25 * 60 + 3 * i, y: 50 + n % 250 / 25 * 80 + i * n % 11 },
      at: long_start(n) + 3 * i,
    })

    wiped_at = long_start((n / 250 + 1) * 250) - 1
    Stroke.of(n + 1, :blue, points, erased_at: wiped_at) else panic("it's on the board")
  })

  lesson_of(
    strokes,
    questions: List.filled_by(12, board => long_start(board * 250 + 9) + 50),
    length: long_start(3000),
  )
}

fn long_start(n: Int) -> Int { n * 60 + n / 20 * 600 }
