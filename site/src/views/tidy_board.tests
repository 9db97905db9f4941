import test_tabs { css }
import ../driving {
  clock, drag_through, drawn, lines, open_with, page_lines, seek, short_lesson, touch_rows,
  warnings,
}
import ../rules/examples { three_boards }

with test_tabs

test "a stroke that's removed is gone from the start, and its neighbor still moves" {
  tab = open_with(short_lesson())
  drag_through(tab, [(165.0, 103.0)])
  expect tab.texts(css(".choice li")) == [
    "Written at 0:01.",
    "Later moves go too. Other strokes still move.",
    "On the board at 1 question, which may need it.",
  ]
  tab.click("Remove everywhere")
  expect drawn(tab) == ["M140 200L190 200", "M100 400L150 400"] and clock(tab) == "0:20 / 0:20"
  seek(tab, 300)
  expect drawn(tab) == ["M100 200L150 200"]
  tab.click("Undo")
  expect drawn(tab) == ["M100 100L150 100", "M100 200L150 200"]
}

test "a box chooses several strokes, a click drops one, and bare paper drops them all" {
  tab = open_with(short_lesson())
  drag_through(tab, [(50.0, 50.0), (300.0, 450.0)])
  expect tab.texts(css(".choice h2")) == ["3 strokes"]
  drag_through(tab, [(165.0, 200.0)])
  expect tab.texts(css(".choice h2")) == ["2 strokes"] and tab.count(css(".halos path")) == 2
  drag_through(tab, [(800.0, 600.0)])
  expect tab.count(css(".choice")) == 0
}

test "a stroke stays chosen when the playhead leaves its board, and is removed with the others" {
  tab = open_with(three_boards())
  for (ticks, row) in [(700, 1), (1900, 4)] {
    seek(tab, ticks)
    touch_rows(tab, [row])
  }

  expect tab.texts(css(".choice h2")) == ["2 strokes"]
  expect warnings(tab) == ["2 strokes will no longer be on any still page."]
  tab.click("Remove everywhere")
  expect page_lines(tab) == [lines([5, 6, 7]), lines([8])]
}

test "a box that's interrupted chooses nothing" {
  tab = open_with(short_lesson())
  tab.finger_down(css("#board"), 50.0, 50.0)
  tab.finger_move(css("#board"), 300.0, 450.0)
  expect tab.count(css(".marquee")) == 1
  tab.cancel_touch()
  expect tab.count(css(".marquee")) == 0 and tab.count(css(".choice")) == 0
}

test "the timeline underlines the time for which a chosen stroke is on the board" {
  tab = open_with(short_lesson())
  drag_through(tab, [(125.0, 400.0)])
  (strip, life) = (tab.bounding_box(css(".strip")), tab.bounding_box(css(".life")))
  expect [life.x - strip.x, life.width].map(pixels => (20.0 * pixels / strip.width).round())
    == [16.0, 4.0]
}
