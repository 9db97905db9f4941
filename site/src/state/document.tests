import json
import test_tabs { BrowserTab, css, open_tab, wait }
import ../rules/lesson { Lesson }
import ../driving { drag_through, drawn, open_with, saved_lesson, short_lesson }

with test_tabs

fn retitle(tab: BrowserTab, title: Str) {
  tab.type("Lesson title", title)
  tab.press("enter")
}

test "Undo goes back 200 steps, and each stroke is one" {
  set_time_limit(5m)
  tab = open_with(Lesson())
  drag_through(tab, [(100.0, 500.0)])
  for _ in 0..200 { tab.click(css("#board")) }
  for _ in 0..200 { tab.press("ctrl+z") }
  expect tab.is_disabled("Undo") and drawn(tab) == ["M100 500L100 500"]
}

test "the browser asks before she leaves work that couldn't be saved" {
  tab = open_with(short_lesson())
  tab.set_storage_full(true)
  tab.click("Cut the waiting at 0:06")
  tab.reload()
  expect tab.browser_messages() == ["Leave site?"]
}

test "after a failed save, neither this tab's work nor another's is lost" {
  tab = open_with(short_lesson())
  tab.set_storage_full(true)
  tab.click("Cut the waiting at 0:06")
  tab.set_storage_full(false)
  other = open_tab("/")
  retitle(other, "One")
  retitle(other, "Two")
  wait(10m)
  tab.click(css(".questions li button:last-child"))
  expect (saved_lesson(tab).title, saved_lesson(tab).length) == ("Two", 2000)
  tab.click("Bring it back")
  expect saved_lesson(tab).length == 1100
  tab.click("Undo")
  expect saved_lesson(tab).title == "Two"
}

test "the open lesson stays when the browser's copy is cleared or damaged" {
  tab = open_with(short_lesson())
  tab.store(:unsent, "lesson", none)
  expect tab.value("Lesson title") == "Dashes" and drawn(tab).size == 3
  tab.store(:unsent, "lesson", "damaged")
  expect tab.value("Lesson title") == "Dashes" and tab.count(css(".bar .alert")) == 0
}

type Event = edits | edits_with_no_room | other_tab_saves | cleared | damaged
type Events = List<Event> where it.size <= 6

// A lesson's title stands for all that's in it.
test "whatever befalls the storage, the only copy of a lesson never goes unasked" (events: Events) {
  tab = open_with(Lesson("First"))
  var title = "First", is_unsaved = false, offers = 0
  for i, event in events {
    match event {
      :edits | :edits_with_no_room => {
        (title, is_unsaved) = ("Mine {i}", event == :edits_with_no_room)
        tab.set_storage_full(is_unsaved)
        retitle(tab, title)
        tab.set_storage_full(false)
      }
      :other_tab_saves => {
        if is_unsaved { offers += 1 }
        (title, is_unsaved) = ("Theirs {i}", false)
        tab.store(:unsent, "lesson", json.encode(pack(Lesson(title))))
      }
      :cleared | :damaged => {
        is_unsaved = true
        tab.store(:unsent, "lesson", if event == :cleared { none } else { "damaged {i}" })
      }
    }

    expect tab.value("Lesson title") == title and tab.count("Bring it back") == offers
    expect is_unsaved or saved_lesson(tab).title == title
  }

  tab.reload()
  expect tab.browser_messages().has("Leave site?") == (is_unsaved or offers > 0)
}
