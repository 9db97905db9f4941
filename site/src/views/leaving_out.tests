import test_tabs { BrowserTab, css, open_tab, role, wait }
import ../driving {
  clock, drag_through, drawn, lines, new_line, open_with, page_captions, page_lines, page_sizes,
  saved_lesson, seek, touch_rows, warnings, write_new_line, write_row,
}
import ../rules/examples { three_boards }
import ../rules/lesson { Lesson }

with test_tabs

const all_in: List<Text> = ["1 · 0:09", "2 · 0:19", "3 · 0:23"]
const middle_out: List<Text> = ["1 · 0:09", "0:19", "2 · 0:23"]

fn leave_out(times: [Str], lesson: Lesson = three_boards()) -> BrowserTab {
  tab = open_with(lesson)
  tab.click(role(:tab, "Share"))
  for time in times { tab.click("Leave out the page at {time}") }
  tab
}

fn saved_replay(tab: BrowserTab) -> Text {
  tab.click("Save the replay")
  tab.downloads().last()?.text() else panic("nothing was saved")
}

fn captions_in(replay: Str) -> List<Text> {
  replay.split_text("<figcaption>").list()[1..].map(rest => Text(rest.cut('<').0))
}

test "a page that's left out stays in Share's list, and isn't in the replay's" {
  tab = leave_out(["0:19"])
  expect page_captions(tab) == middle_out and tab.texts(css(".is-out b")) == ["0:19"]
  expect tab.texts(css(".inclusion")) == ["Leave out", "Put back", "Leave out"]
  expect captions_in(saved_replay(tab)) == ["1/2 · 0:09", "2/2 · 0:23"]
  seek(tab, 1800)
  expect drawn(tab) == lines([4, 5, 6, 7])
  tab.click("Show page 2")
  expect clock(tab) == "0:23 / 0:23"
  tab.click("Show the page at 0:19, which is left out")
  expect clock(tab) == "0:19 / 0:23"
}

test "a printout has just the pages that are in, and none of their buttons" {
  tab = leave_out(["0:19"])
  targets = ["1 · 0:09", "2 · 0:23", "0:19", "Put back", "Leave out"]
  expect targets.all(target => tab.is_visible(target))
  tab.set_printing(true)
  expect targets.map(target => tab.is_visible(target)) == [true, true, false, false, false]
  expect not tab.is_visible(css(".is-out .sheet"))
}

test "leaving out and putting back are each one step for Undo" {
  tab = leave_out(["0:19"])
  tab.click("Put back the page at 0:19")
  expect page_captions(tab) == all_in
  tab.click("Undo")
  expect page_captions(tab) == middle_out and saved_lesson(tab).left_out == [1949]
  tab.click("Undo")
  expect page_captions(tab) == all_in
    and saved_lesson(tab) == three_boards()
    and tab.is_disabled("Undo")
  tab.click("Redo")
  expect page_captions(tab) == middle_out
}

test "the button works by keyboard, keeps the focus, and doesn't start the lesson playing" {
  tab = leave_out([])
  tab.focus("Show page 2")
  tab.press("tab")
  tab.press("enter")
  expect tab.texts(css(".caption b")) == middle_out and tab.is_focused("Put back the page at 0:19")
  tab.press("space")
  expect tab.texts(css(".caption b")) == all_in and tab.is_focused("Leave out the page at 0:19")
  expect tab.is_visible("Play")
}

test "a page is still out after a reload, and in a replay that's opened again" {
  tab = leave_out(["0:19"])
  tab.reload()
  expect page_captions(tab) == middle_out
  tab.add_file("lesson.html", "text/html", saved_replay(tab).bytes)
  tab.click("New lesson")
  tab.click("Replace it")
  expect saved_lesson(tab) == Lesson()
  wait(1s)
  tab.type(css("input[type=file]"), "lesson.html")
  expect page_captions(tab) == middle_out
  tab.click("Put back the page at 0:19")
  expect page_captions(tab) == all_in and page_lines(tab)[1] == lines([4, 5, 6, 7])
}

test "a replay that's opened has its own pages out, and not those of the lesson that it replaces" {
  tab = leave_out([])
  tab.add_file("lesson.html", "text/html", saved_replay(tab).bytes)
  tab.click("Leave out the page at 0:19")
  tab.type(css("input[type=file]"), "lesson.html")
  tab.click("Replace it")
  expect page_captions(tab) == all_in
}

test "two tabs can each leave a page out" {
  tab = leave_out([])
  other = open_tab("/")
  other.click(role(:tab, "Share"))
  tab.click("Leave out the page at 0:19")
  other.click("Leave out the page at 0:09")
  expect page_captions(tab) == ["0:09", "0:19", "1 · 0:23"]
    and page_captions(other) == page_captions(tab)
}

test "a page with a question can't be left out, and Share says so" {
  tab = leave_out(["0:09"], three_boards(questions: [1450, 1850]))
  why = "A page with a question can’t be left out."
  expect tab.texts(css(".inclusion")) == ["Put back", why, why, "Leave out"]
  expect captions_in(saved_replay(tab)) == ["1/3 · 0:14", "2/3 · 0:19", "3/3 · 0:23"]
}

test "the buttons are in Ukrainian too" {
  tab = open_with(three_boards(left_out: [949], questions: [1850]))
  tab.click("More")
  tab.click("Українська")
  tab.click(role(:tab, "Учням"))
  expect tab.texts(css(".inclusion"))
    == ["Повернути", "Сторінку із запитанням пропустити не можна.", "Пропустити"]
  tab.click("Повернути сторінку на 0:09")
  tab.click("Пропустити сторінку на 0:23")
  expect tab.is_visible("Показати пропущену сторінку на 0:23")
}

fn tidy_at(tab: BrowserTab, ticks: Int) {
  tab.click(role(:tab, "Tidy"))
  seek(tab, ticks)
}

test "a page stays out through a cut, whose preview has no warning" {
  tab = leave_out(["0:19"])
  tidy_at(tab, 600)
  tab.press("i")
  seek(tab, 800)
  tab.press("o")
  expect warnings(tab) == []
  tab.click("Cut 2 s")
  expect page_captions(tab) == ["1 · 0:07", "0:17", "2 · 0:21"]
}

test "a page stays out through a take, whether it's kept by Keep or by a reload" {
  tab = leave_out(["0:19"])
  tidy_at(tab, 700)
  tab.click("Record here")
  write_new_line(tab, 2s)
  expect warnings(tab) == []
  if each(true, false) { tab.click("Keep") } else { tab.reload() }
  expect page_captions(tab) == ["1 · 0:11", "0:21", "2 · 0:25"] and page_sizes(tab)[0] == 4
}

test "a page stays out while a take is undone, redone and then removed" {
  tab = leave_out(["0:19"])
  tidy_at(tab, 700)
  tab.click("Record here")
  write_new_line(tab, 2s)
  for button in ["Keep", "Undo", "Redo"] { tab.click(button) }
  seek(tab, 1000)
  drag_through(tab, [(550.0, 800.0)])
  tab.click("Remove everywhere")
  expect page_lines(tab) == [lines([1, 2, 3]), lines([4, 5, 6, 7]), lines([8])]
  expect page_captions(tab) == ["1 · 0:11", "0:21", "2 · 0:25"]
  expect saved_lesson(tab).strokes.size == 8
  for _ in 0..3 { tab.click("Undo") }
  expect saved_lesson(tab) == three_boards() and tab.is_disabled("Undo")
}

test "a last board that's out stays out if it's wiped, but comes in if it goes in two sweeps" {
  tab = open_with(Lesson())
  for row in 1..=4 { write_row(tab, row) }
  tab.click(role(:tab, "Share"))
  tab.click("Leave out the page at 0:01")
  tab.click(role(:tab, "Record"))
  is_wiped = each(true, false)
  if is_wiped {
    tab.click("Wipe the board")
  } else {
    tab.click("Eraser")
    for sweep in [[1, 2], [3, 4]] { touch_rows(tab, sweep) }
  }

  expect page_lines(tab) == [lines([1, 2, 3, 4])]
  expect tab.texts(css(".inclusion")) == [if is_wiped { "Put back" } else { "Leave out" }]
}

test "a take that writes on a page warns that it will be in, and Discard leaves it out" {
  tab = leave_out(["0:19"])
  tidy_at(tab, 1850)
  tab.click("Record here")
  expect warnings(tab) == []
  write_new_line(tab, 2s)
  expect warnings(tab) == ["4 strokes that are on no still page now will be put on one."]
  if each(true, false) {
    expect page_captions(tab) == ["1 · 0:09", "2 · 0:22", "3 · 0:26"]
  } else {
    tab.click("Discard")
    tab.reload()
    expect page_captions(tab) == middle_out
  }
}

test "removing one of a page's strokes brings it in, as the preview warns" {
  tab = leave_out(["0:19"])
  tidy_at(tab, 1850)
  touch_rows(tab, [7])
  expect warnings(tab) == ["3 strokes that are on no still page now will be put on one."]
  tab.click("Remove everywhere")
  expect page_captions(tab) == all_in and page_lines(tab)[1] == lines([4, 5, 6])
  tab.click("Undo")
  expect page_captions(tab) == middle_out and page_lines(tab)[1] == lines([4, 5, 6, 7])
}

test "there's no warning of losing a page that's out" {
  is_out = each(true, false)
  tab = leave_out(if is_out { ["0:09"] } else { [] })
  tidy_at(tab, 700)
  touch_rows(tab, [3])
  expect warnings(tab)
    == if is_out { [] } else { ["2 strokes will no longer be on any still page."] }
}

test "with every page out there's nothing to print, until more writing makes a new one" {
  tab = leave_out(["0:09", "0:19", "0:23"])
  expect tab.is_disabled("Print") and captions_in(saved_replay(tab)) == []
  tab.click(role(:tab, "Record"))
  write_new_line(tab, 2s)
  expect page_captions(tab) == ["0:09", "0:19", "1 · 0:25"] and not tab.is_disabled("Print")
  expect page_lines(tab)[2] == lines([8]) + [new_line]
}

test "a question that's asked about a page that's out is printed under it" {
  tab = leave_out(["0:19"])
  seek(tab, 1850)
  tab.press("q")
  tab.click("Keep question")
  expect page_captions(tab) == all_in
  expect saved_replay(tab).contains("2/3 · 0:19<p>Any questions so far?</p>")
}
