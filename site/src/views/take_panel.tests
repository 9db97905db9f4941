import test_tabs { BrowserTab, css, open_tab, role, wait }
import ../driving {
  ask, clock, drag_through, drawn, hold_through, lines, new_line, open_with, page_captions,
  page_lines, page_sizes, saved_lesson, seek, touch_rows, warnings, write_new_line,
}
import ../rules/examples { five_lines, thirty_dashes, three_boards }
import ../rules/lesson { Lesson }
import ../rules/timing { Passage }
import ../saving/replay { lesson_in }

with test_tabs

fn record_at(ticks: Int, lesson: Lesson = five_lines()) -> BrowserTab {
  tab = open_with(lesson)
  seek(tab, ticks)
  tab.click("Record here")
  tab
}

fn drawn_at(tab: BrowserTab, ticks: Int) -> List<Text> {
  seek(tab, ticks)
  drawn(tab)
}

// Chooses the lines in these rows, while they're all where they were written.
fn rewrite(rows: [Int], lesson: Lesson = five_lines()) -> BrowserTab {
  tab = open_with(lesson)
  seek(tab, 850)
  for row in rows { touch_rows(tab, [row]) }
  tab.click("Rewrite")
  tab
}

// What's shown as still to come, and as being rewritten.
fn faint(tab: BrowserTab) -> (List<Text>, List<Text>) {
  (drawn(tab, ".ghosts", ".upcoming"), drawn(tab, ".ghosts", ".replaced"))
}

test "a take goes in at the playhead, is wiped with the old writing, and is one step to undo" {
  tab = record_at(900)
  expect drawn(tab) == lines([1, 2, 3, 4]) and clock(tab) == "0:09" and faint(tab) == ([], [])
  write_new_line(tab, 3s)
  expect tab.texts(css(".take h2, .take li"))
    == ["A take at 0:09", "What you leave on the board will be erased at 0:23."]
  tab.click("Keep")
  expect clock(tab) == "0:09 / 0:26" and saved_lesson(tab).length == 2600
  tab.click("Go to the question at 0:13")
  expect drawn(tab) == lines([1, 2, 3, 4]) + [new_line]
  expect drawn_at(tab, 1500) == lines([1, 2, 3, 4], dx: 100) + [new_line]
  expect drawn_at(tab, 2300) == []
  expect page_captions(tab) == ["1 · 0:13", "2 · 0:22", "3 · 0:26"] and page_sizes(tab) == [5, 5, 1]
  tab.click("Save the replay")
  replay = tab.downloads()[0].text()
  expect ["1/3 · 0:13", "2/3 · 0:22", "3/3 · 0:26"].all(caption => replay.contains(caption))
  expect lesson_in(replay) == saved_lesson(tab)
  tab.click("Undo")
  expect saved_lesson(tab) == five_lines() and tab.is_disabled("Undo")
}

test "what's added where a lesson opens, just before a wipe, can be read for two seconds" {
  tab = open_with(three_boards())
  tab.click("Record here")
  write_new_line(tab, 1s)
  expect tab.texts(css(".take li")) == ["What you leave on the board will be erased at 0:22."]
  tab.click("Keep")
  expect [2049, 2248, 2249].map(ticks => drawn_at(tab, ticks))
    == [lines([4, 5, 6, 7]) + [new_line], lines([4, 5, 6, 7]) + [new_line], []]
  expect page_captions(tab)[1] == "2 · 0:22"
    and page_sizes(tab)[1] == 5
    and saved_lesson(tab).length == 2599
  tab.click("Undo")
  expect saved_lesson(tab) == three_boards()
}

test "so can what's added where the sample opens, even if a reload keeps it" {
  tab = open_tab("/")
  tab.click("Record here")
  write_new_line(tab, 1s)
  tab.reload()
  added = saved_lesson(tab).strokes
    .filter(stroke => stroke.points[0].spot.y == 800 and stroke.points[0].spot.x == 500)
  expect added.map(stroke => stroke.erased_at.map(at => at - stroke.finished_at())) == [200]
}

test "a take has its own questions, and its eraser passes over the old writing" {
  tab = record_at(550)
  expect drawn(tab) == lines([1, 2, 3]) and clock(tab) == "0:06" and faint(tab) == (lines([4]), [])
  write_new_line(tab, 2s)
  ask(tab, "And now?")
  expect tab.texts(css(".take li")).last() == "Question at 0:08: And now?"
  tab.click("Eraser")
  tab.click("Start")
  wait(400ms)
  drag_through(tab, [(150.0, 100.0), (550.0, 800.0)])
  expect drawn(tab) == lines([1, 2, 3])
  expect page_captions(tab)[..2] == ["1 · 0:08", "2 · 0:13"] and page_sizes(tab)[..2] == [4, 4]
  expect tab.texts(css(".caption p")) == ["And now?", "Why 1000?"]
  expect page_lines(tab)[0] == lines([1, 2, 3]) + [new_line]
}

test "Move and Wipe touch only the take's own strokes" {
  tab = record_at(900)
  expect tab.is_disabled("Wipe the board")
  write_new_line(tab, 1s)
  tab.click("Move")
  drag_through(tab, [(50.0, 50.0), (900.0, 850.0)])
  drag_through(tab, [(550.0, 800.0), (650.0, 700.0)])
  drag_through(tab, [(150.0, 100.0), (250.0, 100.0)])
  expect drawn(tab) == lines([1, 2, 3, 4]) + ["M600 700L700 700"]
  tab.click("Wipe the board")
  expect drawn(tab) == lines([1, 2, 3, 4])
}

test "a question that begins a take comes after one at its moment" {
  tab = record_at(1000)
  ask(tab, "Second?")
  ask(tab, "Third?")
  tab.click("Keep")
  expect saved_lesson(tab).questions.map(question => (question.at, question.text))
    == [(1000, "Why 1000?"), (1001, "Second?"), (1002, "Third?")]
}

test "with no wipe to come, the panel says that the writing stays" {
  tab = record_at(2100)
  expect drawn(tab) == [] and tab.is_visible("What you leave on the board will stay to the end.")
  expect faint(tab) == (lines([5]), [])
  write_new_line(tab, 2s)
  expect page_captions(tab).last() == "3 · 0:25" and page_sizes(tab).last() == 2
}

test "going to any tab keeps a take, with the stroke that's under way" {
  set_time_limit(120s)
  for stage in ["Record", "Tidy", "Share"] {
    tab = record_at(900)
    hold_through(tab, [(500.0, 800.0), (600.0, 800.0)])
    tab.press_in(role(:tab, stage), "enter")
    tab.pointer_up()
    expect (stage, tab.count("Keep"), saved_lesson(tab).strokes.size) == (stage, 0, 6)
    tab.click("Undo")
    expect saved_lesson(tab) == five_lines()
    tab.close()
  }
}

test "Rewrite shows what's coming, and puts the new stroke in the old one's place" {
  tab = rewrite([2])
  expect drawn(tab) == lines([1]) and faint(tab) == (lines([3, 4]), lines([2]))
  write_new_line(tab, 2s)
  expect tab.texts(css(".take li")) == [
    "What you leave on the board will be erased at 0:22.",
    "The dotted stroke goes from the whole lesson if you keep what you record.",
  ]
  tab.click("Keep")
  expect clock(tab) == "0:02 / 0:25" and faint(tab) == ([], [])
  tab.click("Go to the question at 0:12")
  expect drawn(tab) == lines([1]) + [new_line] + lines([3, 4])
  expect drawn_at(tab, 1400) == lines([1], dx: 100) + ["M600 800L700 800"] + lines([3, 4], dx: 100)
  expect drawn_at(tab, 2200) == []
  tab.click("Undo")
  expect saved_lesson(tab) == five_lines() and tab.is_disabled("Undo")
}

test "the rewritten stroke that lasted longest says what's to come, and when the new one goes" {
  both = rewrite([2, 3], five_lines(b_is_a_slip: true))
  expect faint(both) == (lines([4]), lines([2, 3]))
  write_new_line(both, 2s)
  expect both.is_visible("What you leave on the board will be erased at 0:22.")
  both.close()
  alone = rewrite([2], five_lines(b_is_a_slip: true))
  write_new_line(alone, 2s)
  expect alone.is_visible("What you leave on the board will be erased at 0:11.")
}

test "after a cut over a wipe, Rewrite is on the chosen stroke's board, and not on the one before" {
  tab = rewrite([4], three_boards().cut(Passage { from: 800, to: 1450 }))
  expect drawn(tab) == [] and faint(tab) == (lines([5, 6, 7]), lines([4]))
  write_new_line(tab, 1s)
  expect warnings(tab) == []
  expect page_captions(tab) == ["1 · 0:07", "2 · 0:13", "3 · 0:17"]
  expect page_lines(tab)
    == [lines([1, 2, 3]), [Text(new_line)].list() + lines([5, 6, 7]), lines([8])]
}

test "each kind of take has a key, and Tidy's other keys do nothing in one" {
  tab = open_with(five_lines())
  seek(tab, 900)
  tab.click("Go to the question at 0:10")
  tab.press("w")
  expect tab.count("Keep") == 0
  for key in ["n", "n", "w", "x", "delete", "escape", "r", "3"] { tab.press(key) }
  expect faint(tab) == (lines([3, 4]), lines([2]))
    and tab.attribute("Red pen", "aria-pressed") == "true"
  tab.click("Discard")
  tab.press("r")
  expect tab.is_visible("A take at 0:10") and saved_lesson(tab) == five_lines()
}

test "the panel warns of old strokes that a take would cost their page, once it has an action" {
  tab = record_at(3100, thirty_dashes([(6, 3000), (6, 3200)]))
  expect warnings(tab) == []
  write_new_line(tab, 1s)
  expect warnings(tab) == ["12 strokes will no longer be on any still page."]
  tab.click("Keep")
  expect page_captions(tab) == ["1 · 0:33"] and page_sizes(tab) == [19]
  tab.click("Undo")
  expect page_captions(tab) == ["1 · 0:29", "2 · 0:32"] and page_sizes(tab) == [30, 18]
}

test "the panel warns of old strokes that a take would put on a page, and not of its own" {
  tab = record_at(850, five_lines(b_is_a_slip: true))
  write_new_line(tab, 1s)
  expect warnings(tab) == []
  ask(tab, "Is B right?")
  expect warnings(tab) == ["1 stroke that’s on no still page now will be put on one."]
}

test "three wiped strokes that are rewritten as two lose their page, with no warning" {
  tab = open_with(three_boards())
  seek(tab, 700)
  for row in [1, 2, 3] { touch_rows(tab, [row]) }
  tab.click("Rewrite")
  write_new_line(tab, 1s)
  write_new_line(tab, 1s, right: 700.0)
  expect drawn(tab).size == 2 and warnings(tab) == []
  tab.click("Keep")
  expect page_lines(tab) == [lines([4, 5, 6, 7]), lines([8])]
}

test "the timeline shows where the take goes" {
  tab = rewrite([2])
  (strip, needle) = (tab.bounding_box(css(".strip")), tab.bounding_box(css(".needle")))
  expect ((needle.x - strip.x) / strip.width * 23.0).round() == 3.0
}

test "Discard, and Keep with no action, leave the lesson and its history as they were" {
  tab = open_with(five_lines())
  tab.click("Delete the question at 0:10")
  tab.click("Undo")
  tab.click("Go to the question at 0:10")
  for (writes, button) in [(true, "Discard"), (false, "Keep")] {
    for key in ["n", "n", "w"] { tab.press(key) }
    if writes { write_new_line(tab, 1s) }
    tab.click(button)
    expect saved_lesson(tab) == five_lines() and drawn(tab) == lines([1, 2, 3, 4])
    expect tab.is_disabled("Undo") and not tab.is_disabled("Redo")
  }
}

test "in a take, Undo and Redo go through its own actions alone" {
  tab = open_with(five_lines())
  tab.click("Delete the question at 0:10")
  edited = saved_lesson(tab)
  for key in ["left", "left", "left", "left", "n", "n", "w"] { tab.press(key) }
  expect tab.is_disabled("Undo")
  write_new_line(tab, 1s)
  write_new_line(tab, 1s, right: 700.0)
  tab.press("ctrl+z")
  expect drawn(tab) == lines([1]) + [new_line]
  tab.press("ctrl+z")
  tab.press("ctrl+z")
  expect drawn(tab) == lines([1]) and tab.is_visible("Keep") and saved_lesson(tab) == edited
  tab.click("Redo")
  tab.click("Keep")
  expect saved_lesson(tab).length == 2400 and tab.is_disabled("Redo")
  tab.click("Undo")
  expect saved_lesson(tab) == edited
}

test "a reload keeps a take, and a title that's being typed in it" {
  tab = rewrite([2])
  write_new_line(tab, 2s)
  tab.type("Lesson title", "Mended")
  tab.reload()
  expect tab.count("Keep") == 0 and tab.value("Lesson title") == "Mended"
  expect drawn_at(tab, 1200) == lines([1]) + [new_line] + lines([3, 4])
}

test "a title that's changed in a take is no part of it" {
  for button in ["Keep", "Discard"] {
    tab = record_at(900)
    ask(tab, "Mine?")
    tab.type("Lesson title", "Mended")
    tab.press("enter")
    ask(tab, "And this?")
    tab.click(button)
    expect saved_lesson(tab).title == "Mended"
    if button == "Keep" { tab.click("Undo") }
    expect (saved_lesson(tab).title, saved_lesson(tab).questions.size) == ("Mended", 1)
    tab.click("Undo")
    expect saved_lesson(tab) == five_lines()
    tab.close()
  }
}

test "a take in the sample is her own work, which a new lesson doesn't lose" {
  tab = open_tab("/")
  tab.click("Record here")
  ask(tab, "Mine?")
  tab.click("New lesson")
  tab.click("Cancel")
  expect tab.is_visible("Keep")
  wait(1s)
  tab.click("New lesson")
  tab.click("Replace it")
  expect tab.count("Keep") == 0 and saved_lesson(tab).is_empty()
  tab.click("Undo")
  expect saved_lesson(tab).questions.size == 3
}

test "a take stays open while she looks at another tab" {
  tab = record_at(900)
  ask(tab, "Mine?")
  tab.hide()
  other = open_tab("/")
  wait(10m)
  other.close()
  tab.show()
  tab.click("Discard")
  expect saved_lesson(tab) == five_lines()
}

test "two tabs that each have a take open lose neither's actions" {
  first = record_at(900)
  ask(first, "One?")
  other = open_tab("/")
  other.click("Record here")
  ask(other, "Two?")
  expect first.count("Keep") == 0 and first.is_disabled("Undo")
  expect saved_lesson(first).questions.size == 3
  other.click("Discard")
  expect first.texts(css(".questions .subject")) == ["0:09 One?", "0:10 Why 1000?"]
}

test "a take that the browser couldn't save is offered back if another tab replaces it" {
  tab = record_at(900)
  tab.set_storage_full(true)
  ask(tab, "Mine?")
  tab.set_storage_full(false)
  tab.store(:unsent, "lesson", none)
  expect tab.is_visible("Keep")
  tab.store(:unsent, "lesson", `{"title":"Theirs","strokes":"A","questions":[]}`)
  expect tab.value("Lesson title") == "Theirs" and tab.count("Keep") == 0
  tab.click("Bring it back")
  expect saved_lesson(tab).questions.map(question => question.text) == ["Mine?", "Why 1000?"]
}

test "a take is in Ukrainian too" {
  tab = open_with(five_lines())
  tab.click("More")
  tab.click("Українська")
  tab.click("Перейти до запитання на 0:10")
  tab.press("p")
  tab.click("Переписати")
  expect tab.texts(css(".take h2, .take button")) == ["Вставка на 0:06", "Зберегти", "Відкинути"]
  expect tab.texts(css(".take li, .hints li")).all(text => not text.bytes.any(c => c is 'a'..='z'))
  tab.click("Відкинути")
  expect tab.is_visible("Записати тут")
}
