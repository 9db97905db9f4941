import test_tabs { css, open_tab, role, wait }
import ./driving {
  clock, drawn, long_lesson, open_with, open_with_text, page_captions, saved_lesson, short_lesson,
}
import ./rules/examples { dash, lesson_of }
import ./saving/replay { lesson_in }

with test_tabs

test "a first visit shows the sample's fullest board" {
  tab = open_tab("/")
  expect drawn(tab).size == 75 and clock(tab) == "1:10 / 1:55"
}

test "README.md's example runs as shown" {
  tab = open_tab("/")
  expect tab.has_text(role(:timer), "/ 1:55")
  for button in ["Quickly erased 0:47", "Remove everywhere", "Cut all 3 waits"] {
    tab.click(button)
  }

  expect tab.has_text(role(:timer), "/ 1:21") and page_captions(tab).size == 4
  tab.click("Save the replay")
  [file] = tab.downloads() else panic("there should be one file")
  expect file.name == "Pythagoras’ theorem.html" and 13_500 <= file.body.size < 14_500
}

test "a lesson doesn't open on a question if the same strokes have a later page" {
  tab = open_with(lesson_of([dash(1, 100, moves: [(500, 40)])], questions: [300]))
  expect clock(tab) == "0:10 / 0:10"
}

test "a lesson plays from the start, and waits at its question" {
  tab = open_with(short_lesson())
  tab.click("Play")
  wait(2500ms)
  expect drawn(tab) == ["M100 100L150 100", "M100 200L150 200"] and clock(tab) == "0:02 / 0:20"
  wait(3s)
  expect drawn(tab) == ["M140 100L190 100", "M140 200L190 200", "M100 300L150 300"]
  tab.click("Speed")
  wait(4s)
  expect clock(tab) == "0:13 / 0:20" and tab.texts(css(".asking p")) == []
  wait(20s)
  expect clock(tab) == "0:18 / 0:20" and tab.texts(css(".asking p")) == ["Why 1800?"]
  tab.click("Go on")
  wait(2s)
  expect clock(tab) == "0:20 / 0:20" and tab.is_visible("Play")
}

test "a new title is saved, and can be undone and redone" {
  tab = open_with(short_lesson())
  expect tab.is_disabled("Undo")
  tab.type("Lesson title", " Дроби ")
  tab.press("enter")
  tab.click("Undo")
  expect tab.value("Lesson title") == "Dashes" and saved_lesson(tab).title == "Dashes"
  tab.click("Redo")
  tab.reload()
  expect tab.value("Lesson title") == "Дроби"
}

test "a title is kept if the page is left while it's still being typed" {
  tab = open_with(short_lesson())
  tab.type("Lesson title", "Додавання дробів")
  tab.reload()
  expect tab.value("Lesson title") == "Додавання дробів" and drawn(tab).size == 3
}

test "two tabs show one lesson, and neither can undo the other's work" {
  first = open_with(short_lesson())
  other = open_tab("/")
  first.type("Lesson title", "One")
  first.press("enter")
  other.type("Lesson title", "Two")
  other.press("enter")
  expect first.value("Lesson title") == "Two" and first.is_disabled("Undo")
  other.click("Undo")
  expect first.value("Lesson title") == "One"
}

test "a damaged save is reported, and kept" {
  damaged = `{"title":"Mine","strokes":"g","questions":[]}`
  tab = open_with_text(damaged)
  expect tab.has_text(role(:alert), "couldn’t be read")
  tab.type("Lesson title", "Again")
  tab.press("enter")
  expect tab.stored(:unsent, "lesson.unread") == damaged
}

test "the timeline's slider, strip and flags all move the playhead" {
  tab = open_with(short_lesson())
  tab.type("Position in the lesson", "105")
  expect drawn(tab) == ["M100 100L100 100"]
  tab.press_in("Position in the lesson", "right")
  expect clock(tab) == "0:02 / 0:20"
  tab.click(css(".strip"))
  expect clock(tab) == "0:10 / 0:20"
  tab.click("Go to the question at 0:18")
  expect tab.texts(css(".asking p")) == ["Why 1800?"] and drawn(tab).size == 3
}

test "the timeline shows when the teacher wrote, moved and erased" {
  tab = open_with(short_lesson())
  expect tab.count(css(".wrote")) == 8
  expect (tab.attribute(css(".strip .moved"), "x"), tab.attribute(css(".strip .erased"), "x"))
    == ("196", "296")
  expect tab.texts(css(".ruler span")) == ["0:00", "0:05", "0:10", "0:15"]
}

test "in Ukrainian, the lesson is the same and its replay is in Ukrainian too" {
  tab = open_with(short_lesson())
  tab.click("More")
  tab.click("Українська")
  expect tab.value("Назва уроку") == "Dashes" and tab.is_visible("Вирізати затримку на 0:06")
  tab.click(role(:tab, "Учням"))
  tab.click("Зберегти запис")
  replay = tab.downloads()[0].text()
  expect replay.contains(`<html lang="uk">`) and replay.contains("<h2>Конспект</h2>")
}

test "each stage fits a phone" {
  tab = open_tab("/")
  tab.resize(360, 740)
  for stage in ["Record", "Tidy", "Share"] {
    tab.click(role(:tab, stage))
    expect not tab.overflows_horizontally(css("html"))
  }
}

test "when the browser has no room, the page says so and the replay can still be saved" {
  tab = open_with(short_lesson())
  tab.set_storage_full(true)
  tab.click("Cut the waiting at 0:06")
  expect tab.has_text(css("body"), "couldn't be saved")
  tab.click(role(:tab, "Share"))
  tab.click("Save the replay")
  expect lesson_in(tab.downloads()[0].text()).length == 1100
}

test "no run of clicks and keys breaks the page" {
  set_time_limit(120s)
  open_with(short_lesson()).run_random_steps(80)
}

test "a lesson of 45 minutes can be tidied, and is saved in under 200 KB" {
  set_time_limit(120s)
  tab = open_with(long_lesson())
  expect tab.has_text(role(:timer), "/ 45:00")
  tab.click("Cut all 150 waits")
  tab.click(role(:tab, "Share"))

  // Each board has a page of all its 250 strokes, and one of the first ten for its question.
  expect tab.count(css(".stills li")) == 24 and tab.count(css(".stills .writing path")) == 3120
  tab.click("Save the replay")
  expect tab.downloads()[0].body.size < 200_000
}
