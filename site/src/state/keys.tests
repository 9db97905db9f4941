import test_tabs { css, role, wait }
import ../driving {
  clock, drag_through, drawn, hold_through, open_with, saved_lesson, seek, short_lesson,
}
import ../rules/lesson { Lesson }

with test_tabs

test "a cut can be made and undone with the keyboard alone" {
  tab = open_with(short_lesson())
  for key in ["left", "left", "left", "o", "left", "left", "i", "delete"] { tab.press(key) }
  expect clock(tab) == "0:15 / 0:18"
  tab.press("ctrl+z")
  expect clock(tab) == "0:15 / 0:20"
  tab.press("space")
  wait(1500ms)
  expect clock(tab) == "0:16 / 0:20"
}

test "any stroke can be removed with the keyboard alone" {
  tab = open_with(short_lesson())
  for key in ["p", "p", "p", "n", "x"] { tab.press(key) }
  expect drawn(tab) == ["M140 100L190 100", "M100 400L150 400"]
}

test "keys that are typed in the title or on a button aren't shortcuts" {
  tab = open_with(short_lesson())
  tab.press("o")
  tab.press_in("Lesson title", "backspace")
  tab.press_in("Lesson title", "x")
  tab.press_in("Speed", "space")
  expect clock(tab) == "0:20 / 0:20" and tab.texts("Speed") == ["2×"]
}

test "Space still plays after the board has been clicked" {
  tab = open_with(short_lesson())
  tab.click("Speed")
  drag_through(tab, [(800.0, 600.0)])
  tab.press("space")
  expect tab.is_visible("Pause")
}

test "Undo in the middle of a stroke drops just that stroke" {
  tab = open_with(Lesson())
  tab.press("3")
  drag_through(tab, [(200.0, 200.0), (400.0, 200.0)])
  hold_through(tab, [(200.0, 400.0), (400.0, 400.0)])
  tab.press("ctrl+z")
  tab.pointer_up()
  expect drawn(tab) == ["M200 200L400 200"] and saved_lesson(tab).strokes[0].ink == :red
}

test "Redo in the middle of a stroke doesn't drop it" {
  tab = open_with(Lesson())
  hold_through(tab, [(200.0, 200.0), (400.0, 200.0)])
  tab.press("ctrl+shift+z")
  tab.pointer_up()
  expect drawn(tab) == ["M200 200L400 200"]
}

test "no key but Undo loses a stroke that's under way" {
  set_time_limit(120s)
  tab = open_with(Lesson())
  keys = ["2", "m", "e", "space", "q", "?", "ctrl+shift+z", "delete", "escape"]
  for i, key in keys {
    tab.press("1")
    hold_through(tab, [(200.0, 200.0), (400.0, 200.0)])
    tab.press(key)
    tab.pointer_up()
    if key is "q" | "?" { tab.press("escape") }
    expect (key, saved_lesson(tab).strokes.size) == (key, i + 1)
  }
}

test "the help lists this stage's keys" {
  tab = open_with(Lesson())
  tab.press("?")
  expect tab.has_text(role(:dialog), "Eraser")
  tab.click("Close")
  expect tab.count(role(:dialog)) == 0
}
