import test_tabs { css, open_tab, role, wait }
import ../driving { clock, drawn, open_with, saved_lesson, short_lesson }

with test_tabs

test "a new lesson replaces the untouched sample at once, ready to record" {
  tab = open_tab("/")
  tab.click("New lesson")
  expect drawn(tab) == [] and tab.is_visible("Start writing, and the recording starts with you.")
  tab.reload()
  expect drawn(tab) == [] and clock(tab) == "0:00"
  tab.click("More")
  tab.click("Open the sample lesson")
  expect clock(tab) == "1:10 / 1:55"
}

test "her own work is replaced only if she agrees, and Undo brings it back" {
  tab = open_with(short_lesson())
  tab.click("New lesson")
  tab.click("Cancel")
  expect drawn(tab).size == 3
  wait(1s)
  tab.click("New lesson")
  tab.click("Replace it")
  expect saved_lesson(tab).is_empty()
  tab.click("Undo")
  expect saved_lesson(tab).strokes.size == 4
}

test "a saved replay opens on another device, and any other file is refused" {
  home = open_with(short_lesson())
  home.click(role(:tab, "Share"))
  home.click("Save the replay")
  school = open_tab("/", browser: "school")
  school.add_file("notes.html", "text/html", "<p>Notes</p>".bytes)
  school.add_file("lesson.html", "text/html", home.downloads()[0].body)
  school.type(css("input[type=file]"), "notes.html")
  expect school.is_visible("“notes.html” isn’t a replay that this page can open.")
  expect school.is_disabled("Undo")
  school.type(css("input[type=file]"), "lesson.html")
  expect saved_lesson(school) == saved_lesson(home) and drawn(school) == drawn(home)
}
