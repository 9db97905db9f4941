import test_tabs { css, open_tab, role }
import ../driving { clock, drag_time, drawn, open_with, page_lines, short_lesson }
import ../rules/examples { dash, lesson_of }
import ../rules/lesson { Lesson }
import ../saving/replay { lesson_in }

with test_tabs

// Three dashes are wiped at 5 s. Of the next two, one is erased just after the question at 10 s.
fn two_boards() -> Lesson {
  wiped = [1, 2, 3].map(id => dash(id, id * 100, erased_at: 500))
  lesson_of(wiped + [dash(4, 600), dash(5, 700, erased_at: 1100)], questions: [1000], length: 2000)
}

test "the still pages show the boards that they say they do" {
  tab = open_with(two_boards())
  tab.click(role(:tab, "Share"))
  expect tab.texts(css(".caption")) == [
    "1 · 0:04 Before a big erasure",
    "2 · 0:10 Kept for a question Why 1000?",
    "3 · 0:20 The last board",
  ]
  expect page_lines(tab) == [
    ["M100 10L150 10", "M100 20L150 20", "M100 30L150 30"],
    ["M100 40L150 40", "M100 50L150 50"],
    ["M100 40L150 40"],
  ]
  tab.click("Show page 2")
  expect clock(tab) == "0:10 / 0:20"
}

test "the saved replay has the lesson and its pages, and is the size that was promised" {
  tab = open_with(two_boards())
  tab.click(role(:tab, "Share"))
  tab.click("Save the replay")
  [file] = tab.downloads() else panic("there should be one file")
  expect file.name == "Dashes.html" and lesson_in(file.text()) == two_boards()
  expect file.text().split_text(`data-at="`).list()[1..].map(rest => rest.cut('"').0)
    == ["499", "1000", "2000"]
  expect file.text().contains("2/3 · 0:10<p>Why 1000?</p>")
  kilobytes = (F64(file.body.size) / 1000.0).to_fixed(1).replace(".0", "")
  expect tab.texts(css(".parcel p")) == ["{kilobytes} kB about 2 s to fetch on 2G"]
}

test "a blank lesson has nothing to share" {
  tab = open_with(Lesson())
  tab.click(role(:tab, "Share"))
  expect tab.is_visible("Nothing has been recorded yet.") and not tab.is_visible("Save the replay")
}

test "a drag on the timeline only moves the playhead here" {
  tab = open_with(short_lesson())
  tab.click(role(:tab, "Share"))
  drag_time(tab, 2.5, 8.5)
  expect clock(tab) == "0:08 / 0:20" and tab.count(css(".chosen")) == 0
}

test "a printout has the still pages and no controls" {
  tab = open_with(two_boards())
  tab.click(role(:tab, "Share"))
  tab.set_printing(true)
  expect tab.is_visible("Why 1000?") and tab.is_visible(css(".printed-title"))
  expect not tab.is_visible("Save the replay") and not tab.is_visible("Play")
}

test "the sample's ladder question is under a page that doesn't have its answer" {
  tab = open_tab("/")
  tab.click(role(:tab, "Share"))
  expect tab.texts(css(".caption")) == [
    "1 · 1:02 Kept for a question If c² is 25, how long is c?",
    "2 · 1:10 Before a big erasure",
    "3 · 1:25 Kept for a question How high up the wall does the ladder reach?",
    "4 · 1:55 The last board",
  ]
  tab.click("Go to the question at 1:25")
  (board, pages) = (drawn(tab), page_lines(tab))
  expect pages[2] == board and board.size < pages[3].size
}
