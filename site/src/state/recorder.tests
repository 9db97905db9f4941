import test_tabs { BrowserTab, css, role, wait }
import ../driving { ask, drag_through, open_with, page_sizes, saved_lesson, touch_rows, write_row }
import ../rules/erasures { erasures_of }
import ../rules/examples { dash, lesson_of }
import ../rules/lesson { Lesson }
import ../rules/suggestions { without_silences }

with test_tabs

fn rub_out(tab: BrowserTab, rows: [Int]) {
  tab.click("Eraser")
  touch_rows(tab, rows)
}

// A new lesson with a line in each of the first rows, some of which she has just rubbed out.
fn rubbed_out(written: Int, rows: [Int]) -> BrowserTab {
  tab = open_with(Lesson())
  for row in 1..=written { write_row(tab, row) }
  rub_out(tab, rows)
  tab
}

test "a mistake that's rubbed out before Pause isn't on the page of the next wipe" {
  tab = rubbed_out(5, [5])
  tab.click("Pause")
  if each(true, false) { tab.click("Wipe the board") } else { rub_out(tab, [1, 2, 3, 4]) }
  expect page_sizes(tab) == [4]
  tab.click("Save the replay")
  (_, some(from_moment)) =
    tab.downloads()[0].text().cut_text(`<svg data-at="`) else panic("no page")
  expect from_moment.cut('"').0.to_int().map(at => saved_lesson(tab).board_at(at).size) == 4
}

test "nor is it once the wait before that wipe is cut" {
  tab = rubbed_out(5, [5])
  tab.click("Pause")
  tab.click("Start")
  wait(20s)
  tab.click("Wipe the board")
  tab.click(role(:tab, "Tidy"))
  tab.click("Cut the waiting at 0:06")
  expect page_sizes(tab) == [4] and saved_lesson(tab).length < 700
}

test "a question between a mistake and a wipe shares the wipe's page" {
  tab = rubbed_out(5, [5])
  ask(tab)
  tab.click("Wipe the board")
  expect page_sizes(tab) == [4] and tab.texts(css(".caption p")) == ["Any questions so far?"]
}

test "a last board that's left out stays out when it's wiped, though a mistake was just rubbed out" {
  tab = rubbed_out(5, [5])
  tab.click(role(:tab, "Share"))
  tab.click("Leave out the page at 0:01")
  if each(true, false) { tab.reload() }
  tab.click(role(:tab, "Record"))
  tab.click("Wipe the board")
  expect page_sizes(tab) == [4] and tab.texts(css(".inclusion")) == ["Put back"]
}

test "two sweeps that are two seconds apart are one erasure, unless she pauses between them" {
  tab = rubbed_out(8, [5, 6, 7, 8])
  pauses = each(true, false)
  wait(2s)
  if pauses { tab.click("Pause") }
  tab.click("Wipe the board")
  expect page_sizes(tab) == if pauses { [8, 4].list() } else { [8] }
}

test "the wait that a stop leaves comes only before erasing, and the clock goes on from its end" {
  tab = rubbed_out(5, [5])
  tab.click("Pause")
  mistake = saved_lesson(tab).length
  drag_through(tab, [(900.0, 100.0), (900.0, 200.0), (150.0, 100.0), (150.0, 200.0)])
  tab.click("Pause")
  tab.click("Wipe the board")
  wait(1s)
  tab.click("Blue pen")
  write_row(tab, 6)
  expect saved_lesson(tab).strokes
      .map(stroke => (stroke.erased_at else stroke.begun_at()) - mistake)
    == [501, 511, 1012, 1012, 0, 1112]
}

test "a stop leaves no wait if she writes next, even after an eraser that touched nothing" {
  tab = rubbed_out(5, [5])
  tab.click("Pause")
  mistake = saved_lesson(tab).length
  rub_out(tab, [8])
  tab.click("Blue pen")
  write_row(tab, 6)
  tab.click("Pause")
  tab.click("Wipe the board")
  expect saved_lesson(tab).length - mistake == 120 and page_sizes(tab) == [5]
}

// What she may do between rubbing out one stroke and the next. The last five stop the clock.
type Meanwhile = waits | waits_long | writes | moves | pauses | asks | undoes | leaves | reloads

// Presses the board at one of a row of places.
fn dot(tab: BrowserTab, place: Int) { drag_through(tab, [(F64(100 + place * 100), 500.0)]) }

fn go_through(tab: BrowserTab, meanwhile: Meanwhile) {
  match meanwhile {
    :waits => wait(2s)
    :waits_long => wait(6s)
    :writes => {
      tab.press("1")
      dot(tab, 12)
    }
    :moves => {
      tab.press("m")
      drag_through(tab, [(100.0, 500.0), (100.0, 501.0)])
    }
    :pauses => if tab.is_visible("Pause") { tab.click("Pause") }
    :asks => ask(tab)
    :undoes => for key in ["ctrl+z", "ctrl+shift+z"] { tab.press(key) }
    :leaves => for stage in ["Share", "Record"] { tab.click(role(:tab, stage)) }
    :reloads => {
      tab.reload()
      tab.click(role(:tab, "Record"))
    }
  }
}

fn erasure_sizes(lesson: Lesson) -> List<Int> {
  erasures_of(lesson).map(erasure => erasure.ids.size)
}

// A page is from just before its erasure, so it has nothing that an earlier one took. This tries
// every pair of things between two rubs, since drawing them at random takes minutes in a browser.
test "an erasure goes on until she writes, rests for long or stops the clock" {
  set_time_limit(5m)
  is_take = each(false, true)
  choices = Meanwhile.all.filter(choice => not (is_take and choice is :leaves | :reloads))
  first = choices[each(0..choices.size)]
  tab = open_with(lesson_of([dash(1, 100)]))
  tab.click(if is_take { role(:button, "Record here") } else { role(:tab, "Record") })
  for i in 0..=choices.size + 1 { dot(tab, i) }
  tab.press("e")
  dot(tab, 1)
  var sizes: List<Int> = [1]
  for i, next in choices {
    for meanwhile in [first, next] { go_through(tab, meanwhile) }
    tab.press("e")
    dot(tab, i + 2)
    if [first, next].any(meanwhile => meanwhile is not :waits | :moves) { sizes.push(0) }
    sizes[sizes.size - 1] += 1
  }

  lesson = saved_lesson(tab)
  expect erasure_sizes(lesson) == sizes and erasure_sizes(without_silences(lesson)) == sizes
}
