import test_tabs { BrowserTab, css, role, wait }
import ../driving {
  clock, drag_through, drawn, hold_through, open_with, saved_lesson, seek, short_lesson,
}
import ../rules/lesson { Lesson }

with test_tabs

test "writing starts the clock, and plays back at the pace that it was written" {
  tab = open_with(Lesson())
  drag_through(tab, [(200.0, 200.0), (400.0, 200.0)])
  wait(3s)
  tab.click("Red pen")
  drag_through(tab, [(200.0, 400.0), (400.0, 400.0)])
  wait(5s)
  expect clock(tab) == "0:08"
  tab.click("Pause")
  wait(1m)
  expect clock(tab) == "0:03"
  expect saved_lesson(tab).strokes.map(stroke => (stroke.ink.name[..], stroke.begun_at() / 10))
    == [("blue", 5), ("red", 37)]
  tab.click(role(:tab, "Tidy"))
  expect drawn(tab) == ["M200 200L400 200", "M200 400L400 400"]
  seek(tab, 300)
  expect drawn(tab) == ["M200 200L400 200"]
}

test "boxed strokes move together, the eraser takes one, and each is one step to undo" {
  tab = open_with(short_lesson())
  tab.click(role(:tab, "Record"))
  tab.click("Move")
  drag_through(tab, [(50.0, 50.0), (300.0, 250.0)])
  drag_through(tab, [(160.0, 150.0), (260.0, 150.0), (360.0, 250.0)])
  moved: List<Text> = ["M340 200L390 200", "M340 300L390 300", "M100 400L150 400"]
  expect drawn(tab) == moved
  tab.click("Eraser")
  drag_through(tab, [(360.0, 250.0), (360.0, 350.0)])
  expect drawn(tab) == [moved[0], moved[2]]
  tab.click("Wipe the board")
  expect drawn(tab) == [] and tab.is_disabled("Wipe the board")
  tab.click("Undo")
  tab.click("Undo")
  expect drawn(tab) == moved
  tab.click("Undo")
  expect tab.is_disabled("Undo") and saved_lesson(tab).length == 2000
}

test "a second finger doesn't disturb a stroke, and an interrupted stroke is kept" {
  tab = open_with(Lesson())
  tab.finger_down(css("#board"), 200.0, 200.0)
  tab.finger_down(css("#board"), 900.0, 700.0, finger: 2)
  tab.finger_move(css("#board"), 1000.0, 700.0, finger: 2)
  tab.finger_up(finger: 2)
  tab.finger_move(css("#board"), 400.0, 200.0)
  tab.cancel_touch()
  expect drawn(tab) == ["M200 200L400 200"]
}

test "a title that's half typed when she starts to write is kept" {
  tab = open_with(Lesson())
  tab.type("Lesson title", "Fractions")
  drag_through(tab, [(200.0, 200.0), (400.0, 200.0)])
  expect saved_lesson(tab).title == "Fractions" and saved_lesson(tab).strokes.size == 1
}

fn write_by_finger(tab: BrowserTab, rows: [Int]) {
  for row in rows {
    tab.finger_down(css("#board"), 200.0, F64(row * 100))
    tab.finger_move(css("#board"), 400.0, F64(row * 100))
    tab.finger_up()
  }
}

test "after writing with a finger, Space pauses, and doesn't press the Undo that she tapped" {
  tab = open_with(Lesson())
  write_by_finger(tab, [1, 2])
  tab.tap("Undo")
  write_by_finger(tab, [3, 4, 5])
  tab.press("space")
  expect drawn(tab).size == 4 and tab.is_visible("Start")
  tab.press("space")
  expect drawn(tab).size == 4 and tab.is_visible("Pause")

  // A button that she reaches by keyboard still takes Space.
  tab.focus("Lesson title")
  for _ in 0..3 { tab.press("tab") }
  expect tab.is_focused(role(:button, "Undo"))
  tab.press("space")
  expect drawn(tab).size == 3
}

test "writing with a finger finishes the title, which is kept and takes no more keys" {
  tab = open_with(Lesson())
  tab.type("Lesson title", "Fractions")
  write_by_finger(tab, [1])
  tab.press("e")
  expect tab.attribute("Eraser", "aria-pressed") == "true"
  tab.reload()
  expect tab.value("Lesson title") == "Fractions" and drawn(tab).size == 1
}

test "a question stops the clock, and keeps the board that it was asked about" {
  tab = open_with(Lesson())
  drag_through(tab, [(200.0, 200.0), (400.0, 200.0)])
  tab.click("Ask a question")
  wait(30s)
  tab.click("Keep question")
  tab.click("Wipe the board")
  tab.click("Done. Tidy it up")
  expect clock(tab) == "0:01 / 0:01"
  tab.click("Go to the question at 0:00")
  expect drawn(tab) == ["M200 200L400 200"]
}

test "another tab's save isn't written over by a stroke that was under way" {
  tab = open_with(Lesson())
  hold_through(tab, [(200.0, 200.0), (400.0, 200.0)])
  tab.store(:unsent, "lesson", `{"title":"Theirs","strokes":"A","questions":[]}`)
  tab.pointer_up()
  expect saved_lesson(tab) == Lesson("Theirs") and drawn(tab) == []
}

test "a stroke that's under way when she leaves the tab is kept, in its own ink" {
  tab = open_with(Lesson())
  tab.click("Green pen")
  hold_through(tab, [(200.0, 200.0), (400.0, 200.0)])
  tab.press_in(role(:tab, "Record"), "right")
  tab.pointer_up()
  expect tab.is_visible("Play") and drawn(tab) == ["M200 200L400 200"]
  expect tab.attribute(css("#board .writing path"), "stroke") == "#16804a"
}

test "two questions in a row are both kept, and are asked in turn about the same board" {
  tab = open_with(Lesson())
  drag_through(tab, [(200.0, 200.0), (400.0, 200.0)])
  for text in ["What is c²?", "So what is c?"] {
    tab.click("Ask a question")
    tab.type("What should pupils think about?", text)
    tab.click("Keep question")
    wait(1s)
  }

  tab.click("Done. Tidy it up")
  tab.click("Play")
  wait(2s)
  expect tab.texts(css(".asking p")) == ["What is c²?"]
  tab.click("Go on")
  wait(1s)
  expect tab.texts(css(".asking p")) == ["So what is c?"] and drawn(tab) == ["M200 200L400 200"]
}

fn covers_board(tab: BrowserTab, selector: Str) -> Bool {
  (a, b) = (tab.bounding_box(css("#board")), tab.bounding_box(css(selector)))
  a.x < b.x + b.width and b.x < a.x + a.width and a.y < b.y + b.height and b.y < a.y + a.height
}

test "no toast covers the board in Record or in a take, whatever the window's shape" {
  set_time_limit(120s)
  tab = open_with(short_lesson())
  tab.set_storage_full(true)
  for key in ["n", "x", "n", "x", "n", "x"] { tab.press(key) }
  for start in [role(:button, "Record here"), role(:tab, "Record")] {
    tab.click(start)
    for (width, height) in [(1400, 900), (940, 400), (800, 600), (740, 360), (360, 740)] {
      tab.resize(width, height)
      expect tab.count(css(".toast")) == 3
      expect (width, covers_board(tab, ".toasts"), covers_board(tab, "#notices"))
        == (width, false, false)
    }
  }
}

test "the pen writes at the top right of the board just after a removal" {
  tab = open_with(short_lesson())
  tab.click("Remove the writing that’s erased at 0:05")
  tab.click(role(:tab, "Record"))
  drag_through(tab, [(1500.0, 20.0), (1400.0, 20.0)])
  expect tab.count(css(".toast")) == 1 and drawn(tab).size == 4
}
