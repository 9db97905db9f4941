import test_tabs { BrowserTab, css, role, wait }
import ../driving {
  choose_passage, clock, drag_through, drag_time, drawn, open_with, page_lines, saved_lesson, seek,
  short_lesson, warnings,
}
import ../rules/examples { dash, lesson_of }
import ../rules/lesson { Lesson }
import ../rules/stroke { Stroke }

with test_tabs

test "a passage that's dragged out and cut leaves its writing on the board at once" {
  tab = open_with(short_lesson())
  drag_time(tab, 7.5, 1.5)
  expect tab.texts(css(".choice h2")) == ["0:01 – 0:07"]
  expect tab.texts(css(".choice li")) == [
    "1 stroke will appear at once.",
    "1 stroke is written and erased inside it, and will never be seen.",
  ]
  tab.click("Cut 6 s")
  expect drawn(tab) == ["M140 100L190 100", "M140 200L190 200"]
    and saved_lesson(tab).strokes.size == 3
  seek(tab, 140)
  expect drawn(tab) == ["M100 100L150 100"]
  tab.click("Undo")
  expect clock(tab) == "0:01 / 0:20" and saved_lesson(tab).strokes.size == 4
}

test "an end of the passage can be dragged, even past the end of the timeline" {
  tab = open_with(short_lesson())
  drag_time(tab, 10.5, 12.5)
  drag_time(tab, 12.5, 21.0)
  expect tab.texts(css(".choice h2")) == ["0:10 – 0:20"]
  expect tab.texts(css(".choice li"))
    == ["1 stroke will appear at once.", "1 question stays, with its writing."]
  expect tab.count(css(".halos path")) == 1
  tab.click("Cut 9.5 s")
  expect tab.count("Go to the question at 0:10") == 1
}

test "a passage can be chosen without dragging" {
  tab = open_with(short_lesson())
  seek(tab, 1500)
  tab.click("Or start from the playhead.")
  expect tab.is_visible("Cut 5 s")
  seek(tab, 700)
  tab.click("Start at playhead")
  tab.click("Cut 8 s")
  expect clock(tab) == "0:07 / 0:12"
}

test "Undo drops a chosen passage, since its times are no longer the same" {
  tab = open_with(short_lesson())
  seek(tab, 1500)
  tab.click("Or start from the playhead.")
  tab.click("Cut 5 s")
  wait(1s)
  tab.click("Or start from the playhead.")
  expect tab.count(css(".choice")) == 1
  tab.click("Undo")
  expect tab.count(css(".choice")) == 0
}

test "the start of a passage can be dragged, and its cut shows the board after its question" {
  tab = open_with(short_lesson())
  drag_time(tab, 12.5, 19.5)
  drag_time(tab, 12.5, 15.5)
  expect tab.texts(css(".choice h2")) == ["0:15 – 0:19"]
  tab.click("Cut 4 s")
  expect drawn(tab).size == 3 and tab.texts(css(".asking p")) == []
}

test "the preview tells of the rest of a stroke that a cut begins in" {
  tab = open_with(lesson_of([dash(1, 100, erased_at: 300)]))
  choose_passage(tab, 105, 200)
  expect tab.texts(css(".choice li")) == ["1 stroke will appear at once."]
  choose_passage(tab, 105, 400)
  expect tab.texts(css(".choice li")) == [
    "No new writing will appear.",
    "1 stroke is finished and erased inside it, so its end will never be seen.",
  ]
}

test "the preview warns when a cut or a removal would take other writing off the pages" {
  // Twenty of thirty dashes are rubbed out one by one from 9 s, and one more is written at 7 s.
  rubbed =
    List.filled_by(30, i => dash(i + 1, i * 20, erased_at: if i < 20 { 900 + i } else { none }))
  tab = open_with(lesson_of(rubbed + [dash(31, 700)]))
  choose_passage(tab, 690, 800)
  expect warnings(tab) == []
  choose_passage(tab, 690, 909)
  expect warnings(tab) == ["20 strokes will no longer be on any still page."]

  wiped = open_with(lesson_of([10, 20, 30].map(id => dash(id, id, erased_at: 500))))
  drag_through(wiped, [(125.0, 100.0)])
  expect warnings(wiped) == ["2 strokes will no longer be on any still page."]
}

type DragEnd = lifted | canceled | under_a_dialog

test "the warnings about pages come when a drag ends, however it does" {
  rubbed = List.filled_by(
    30,
    i => dash(i + 1, i * 20, erased_at: if i < 20 { 900 + 10 * i } else { none }),
  )
  tab = open_with(lesson_of(rubbed + [dash(31, 700)], length: 2000))
  pixels_a_second = tab.bounding_box(css(".strip")).width / 20.0
  ending = each(DragEnd.lifted, DragEnd.canceled, DragEnd.under_a_dialog)
  tab.finger_down(css(".strip"), 6.5 * pixels_a_second, 20.0)
  tab.finger_move(css(".strip"), 9.95 * pixels_a_second, 20.0)
  expect tab.texts(css(".choice li")) == ["1 stroke will appear at once."]
  match ending {
    :lifted => tab.finger_up()
    :canceled => tab.cancel_touch()
    :under_a_dialog => {
      tab.press("?")
      tab.finger_up()
      tab.click("Close")
    }
  }

  expect warnings(tab) == ["20 strokes will no longer be on any still page."]
}

// Fourteen dashes are written by 0:15 and later wiped. A slip stands from 0:25 to 0:30.
fn with_a_slip(wiped_at: Int) -> List<Stroke> {
  List.filled_by(14, i => dash(i + 1, (i + 1) * 100, erased_at: wiped_at))
    + [dash(15, 2500, erased_at: 3000)]
}

// The ids of the dashes on all the pages, which their rows give. It comes back to Tidy.
fn paged_ids(tab: BrowserTab) -> List<Int> {
  paths = page_lines(tab).flat_map(page => page)
  tab.click(role(:tab, "Tidy"))
  paths.map(path => (path.cut_last(' ').1?.to_int() else panic("a path ends with a number")) / 10)
}

const fourteen = List.filled_by(14, i => i + 1)

test "the preview warns when a cut would put a rubbed-out slip on a page" {
  tab = open_with(lesson_of(with_a_slip(5000), length: 5000))
  expect paged_ids(tab) == fourteen
  choose_passage(tab, 3100, 4900)
  expect warnings(tab) == ["1 stroke that’s on no still page now will be put on one."]
  tab.click("Cut 18 s")
  expect paged_ids(tab) == fourteen + [15]
  tab.click("Undo")
  choose_passage(tab, 3500, 4500)
  expect warnings(tab) == []
  tab.click("Cut 10 s")
  expect paged_ids(tab) == fourteen
}

test "the preview warns when a removal would put a rubbed-out slip on a page" {
  tab = open_with(lesson_of(with_a_slip(3400) + [dash(40, 3200, erased_at: 3400)], length: 3400))
  expect paged_ids(tab) == fourteen + [40]
  drag_through(tab, [(125.0, 400.0)])
  expect warnings(tab) == ["1 stroke that’s on no still page now will be put on one."]
  tab.click("Remove everywhere")
  expect paged_ids(tab) == fourteen + [15]
}

// Two slips, a dash that stays, and a wipe in two sweeps, which edits can join, split or shrink.
fn fragile() -> Lesson {
  lesson_of(
    [1, 2, 3, 4].map(id => dash(id, id * 20, erased_at: if id <= 2 { 2000 } else { 2100 }))
      + [dash(5, 100, erased_at: 900), dash(6, 200, erased_at: 1700), dash(7, 1800)],
    length: 2200,
  )
}

// Takes out what's chosen, and compares the preview with what then happens to Share's pages.
fn expect_true_warnings(tab: BrowserTab, before: [Int]) {
  warned = ["will be put on", "no longer be on"].map(
    words => warnings(tab).first_where(line => line.contains(words))?.cut(' ').0.to_int() else 0
  )
  tab.press("x")
  after = Set.of(paged_ids(tab))
  left = saved_lesson(tab).strokes.map(stroke => stroke.points[0].spot.y / 10)
  expect warned == [
    after.keys().count(id => not before.has(id)),
    left.count(id => before.has(id) and not after.has(id)),
  ]
  tab.click("Undo")
}

test "whatever is cut or removed, the preview counts the strokes that join or leave the pages" {
  set_time_limit(120s)
  tab = open_with(fragile())
  before = paged_ids(tab)
  moments = [0, 50, 150, 950, 1750, 1950, 2050, 2200]
  for i, from in moments {
    for to in moments[i + 1..] {
      choose_passage(tab, from, to)
      expect_true_warnings(tab, before)
    }
  }

  for stroke in fragile().strokes {
    seek(tab, stroke.finished_at())
    tab.press("p")
    expect_true_warnings(tab, before)
  }
}
