import test_tabs { css, open_tab, wait }
import ../driving { clock, drawn, open_with, saved_lesson, short_lesson }
import ../rules/examples { lesson_of, line }

with test_tabs

test "a slip is found, shown on the board, and removed" {
  tab = open_with(short_lesson())
  expect tab.texts(css(".suggestions .subject")) == ["Quickly erased 0:05", "9 s of waiting 0:06"]
  tab.click("Quickly erased 0:05")
  expect tab.texts(css(".choice li"))
    == ["Written at 0:05.", "The later erasure goes too. Other strokes are still erased."]
  expect drawn(tab).has("M100 300L150 300")
  tab.click("Remove the writing that’s erased at 0:05")
  expect not drawn(tab).has("M100 300L150 300") and tab.count(css(".choice")) == 0

  // The time that the slip took has become part of the silence.
  expect tab.texts(css(".suggestions .subject")) == ["11 s of waiting 0:04"]
  wait(1s)
  tab.click("Cut the waiting at 0:04")
  expect clock(tab) == "0:04 / 0:09" and tab.is_visible("No long waits or quick erasures are left.")
}

test "a hint that stood for a minute is listed as a slip once that wait is cut, but isn't removed" {
  tab = open_with(lesson_of([line(1, 100, erased_at: 6200)], length: 6200))
  expect tab.texts(css(".suggestions .subject")) == ["59 s of waiting 0:02"]
  tab.click("Cut the waiting at 0:02")
  expect saved_lesson(tab) == lesson_of([line(1, 100, erased_at: 300)], length: 300)
  expect tab.texts(css(".suggestions .subject")) == ["Quickly erased 0:02"]
}

test "all of the sample's silences go in one step, and the board stays as it was" {
  tab = open_tab("/")
  board = drawn(tab)
  tab.click("Cut all 3 waits")

  // The silences last 14.62, 9.62 and 12.12 seconds, and a second of each is kept.
  expect tab.is_visible("33.4 s cut. The board after it is unchanged.")
  expect clock(tab) == "0:48 / 1:21" and drawn(tab) == board
  tab.click("Undo")
  expect tab.is_visible("Cut all 3 waits") and tab.is_disabled("Undo")
}
