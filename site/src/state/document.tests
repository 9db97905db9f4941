import json
import test_tabs { BrowserTab, css, open_tab, wait }
import ../driving { drawn, open_with, saved_lesson, short_lesson }

with test_tabs

fn retitle(tab: BrowserTab, title: Str) {
  tab.type("Lesson title", title)
  tab.press("enter")
}

test "the browser asks before she leaves work that couldn't be saved" {
  tab = open_with(short_lesson())
  tab.set_storage_full(true)
  tab.click("Cut the waiting at 0:06")
  tab.reload()
  expect tab.browser_messages() == ["Leave site?"]
}

test "after a failed save, neither this tab's work nor another's is lost" {
  tab = open_with(short_lesson())
  tab.set_storage_full(true)
  tab.click("Cut the waiting at 0:06")
  tab.set_storage_full(false)
  other = open_tab("/")
  retitle(other, "One")
  retitle(other, "Two")
  wait(10m)
  tab.click(css(".questions li button:last-child"))
  expect (saved_lesson(tab).title, saved_lesson(tab).length) == ("Two", 2000)
  tab.click("Bring it back")
  expect saved_lesson(tab).length == 1100
  tab.click("Undo")
  expect saved_lesson(tab).title == "Two"
}

test "the open lesson stays when the browser's copy is cleared or damaged" {
  tab = open_with(short_lesson())
  tab.store(:unsent, "lesson", none)
  expect tab.value("Lesson title") == "Dashes" and drawn(tab).size == 3
  tab.store(:unsent, "lesson", "damaged")
  expect tab.value("Lesson title") == "Dashes" and tab.count(css(".bar .alert")) == 0
}
