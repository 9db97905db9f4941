import test_tabs { BrowserTab, css, open_tab, role, wait }
import ../driving { clock, drawn, open_with, saved_lesson, seek }
import ../rules/examples { three_boards }
import ../rules/lesson { Lesson }

with test_tabs

const all_in: List<Text> = ["1 · 0:09", "2 · 0:19", "3 · 0:23"]
const middle_out: List<Text> = ["1 · 0:09", "0:19", "2 · 0:23"]

fn leave_out(times: [Str], lesson: Lesson = three_boards()) -> BrowserTab {
  tab = open_with(lesson)
  tab.click(role(:tab, "Share"))
  for time in times { tab.click("Leave out the page at {time}") }
  tab
}

// Goes to Share, and gives each page's number, if it has one, and its time.
fn listed(tab: BrowserTab) -> List<Text> {
  tab.click(role(:tab, "Share"))
  tab.texts(css(".caption b"))
}

// Strokes A to H are in the rows 1 to 8.
fn lines(rows: [Int]) -> List<Text> { rows.map(row => "M100 {row}00L200 {row}00") }

fn on_page(tab: BrowserTab, place: Int) -> List<Text> {
  drawn(tab, ".stills li:nth-child({place})")
}

fn saved_replay(tab: BrowserTab) -> Text {
  tab.click("Save the replay")
  tab.downloads().last()?.text() else panic("nothing was saved")
}

fn captions_in(replay: Str) -> List<Text> {
  replay.split_text("<figcaption>").list()[1..].map(rest => Text(rest.cut('<').0))
}

test "a page that's left out stays in Share's list, and isn't in the replay's" {
  tab = leave_out(["0:19"])
  expect listed(tab) == middle_out and tab.texts(css(".is-out b")) == ["0:19"]
  expect tab.texts(css(".inclusion")) == ["Leave out", "Put back", "Leave out"]
  expect captions_in(saved_replay(tab)) == ["1/2 · 0:09", "2/2 · 0:23"]
  seek(tab, 1800)
  expect drawn(tab) == lines([4, 5, 6, 7])
  tab.click("Show page 2")
  expect clock(tab) == "0:23 / 0:23"
  tab.click("Show the page at 0:19, which is left out")
  expect clock(tab) == "0:19 / 0:23"
}

test "a printout has just the pages that are in, and none of their buttons" {
  tab = leave_out(["0:19"])
  targets = ["1 · 0:09", "2 · 0:23", "0:19", "Put back", "Leave out"]
  expect targets.all(target => tab.is_visible(target))
  tab.set_printing(true)
  expect targets.map(target => tab.is_visible(target)) == [true, true, false, false, false]
  expect not tab.is_visible(css(".is-out .sheet"))
}

test "leaving out and putting back are each one step for Undo" {
  tab = leave_out(["0:19"])
  tab.click("Put back the page at 0:19")
  expect listed(tab) == all_in
  tab.click("Undo")
  expect listed(tab) == middle_out and saved_lesson(tab).left_out == [1949]
  tab.click("Undo")
  expect listed(tab) == all_in and saved_lesson(tab) == three_boards() and tab.is_disabled("Undo")
  tab.click("Redo")
  expect listed(tab) == middle_out
}

test "the button works by keyboard, keeps the focus, and doesn't start the lesson playing" {
  tab = leave_out([])
  tab.focus("Show page 2")
  tab.press("tab")
  tab.press("enter")
  expect tab.texts(css(".caption b")) == middle_out and tab.is_focused("Put back the page at 0:19")
  tab.press("space")
  expect tab.texts(css(".caption b")) == all_in and tab.is_focused("Leave out the page at 0:19")
  expect tab.is_visible("Play")
}

test "a page is still out after a reload, and in a replay that's opened again" {
  tab = leave_out(["0:19"])
  tab.reload()
  expect listed(tab) == middle_out
  tab.add_file("lesson.html", "text/html", saved_replay(tab).bytes)
  tab.click("New lesson")
  tab.click("Replace it")
  expect saved_lesson(tab) == Lesson()
  wait(1s)
  tab.type(css("input[type=file]"), "lesson.html")
  expect listed(tab) == middle_out
  tab.click("Put back the page at 0:19")
  expect listed(tab) == all_in and on_page(tab, 2) == lines([4, 5, 6, 7])
}

test "a replay that's opened has its own pages out, and not those of the lesson that it replaces" {
  tab = leave_out([])
  tab.add_file("lesson.html", "text/html", saved_replay(tab).bytes)
  tab.click("Leave out the page at 0:19")
  tab.type(css("input[type=file]"), "lesson.html")
  tab.click("Replace it")
  expect listed(tab) == all_in
}

test "two tabs can each leave a page out" {
  tab = leave_out([])
  other = open_tab("/")
  other.click(role(:tab, "Share"))
  tab.click("Leave out the page at 0:19")
  other.click("Leave out the page at 0:09")
  expect listed(tab) == ["0:09", "0:19", "1 · 0:23"] and listed(other) == listed(tab)
}

test "a page with a question can't be left out, and Share says so" {
  tab = leave_out(["0:09"], three_boards(questions: [1450, 1850]))
  why = "A page with a question can’t be left out."
  expect tab.texts(css(".inclusion")) == ["Put back", why, why, "Leave out"]
  expect captions_in(saved_replay(tab)) == ["1/3 · 0:14", "2/3 · 0:19", "3/3 · 0:23"]
}

test "the buttons are in Ukrainian too" {
  tab = open_with(three_boards(left_out: [949], questions: [1850]))
  tab.click("More")
  tab.click("Українська")
  tab.click(role(:tab, "Учням"))
  expect tab.texts(css(".inclusion"))
    == ["Повернути", "Сторінку із запитанням пропустити не можна.", "Пропустити"]
  tab.click("Повернути сторінку на 0:09")
  tab.click("Пропустити сторінку на 0:23")
  expect tab.is_visible("Показати пропущену сторінку на 0:23")
}
