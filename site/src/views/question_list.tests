import test_tabs { css, open_tab, wait }
import ../driving {
  choose_passage, clock, drawn, lines, open_with, page_lines, saved_lesson, seek, short_lesson,
}
import ../rules/examples { three_boards }

with test_tabs

fn listed(tab: test_tabs.BrowserTab) -> List<Text> { tab.texts(css(".questions .subject")) }

test "a question is added once the pen has lifted, and the replay stops for it" {
  tab = open_with(short_lesson())
  seek(tab, 203)
  tab.click("Add here")
  tab.type("What should pupils think about?", " Are they equal? ")
  tab.click("Keep question")
  expect listed(tab) == ["0:02 Are they equal?", "0:18 Why 1800?"]
  seek(tab, 0)
  tab.click("Play")
  wait(10s)
  expect tab.texts(css(".asking p")) == ["Are they equal?"]
  expect drawn(tab) == ["M100 100L150 100", "M100 200L150 200"]
}

test "a question in a stroke that a cut has joined to a wipe is asked about the wiped board" {
  tab = open_with(three_boards())
  choose_passage(tab, 1750, 2050)
  tab.click("Cut 3 s")
  seek(tab, 1720)
  tab.click("Add here")
  tab.click("Keep question")
  expect saved_lesson(tab).questions.map(question => question.at) == [1750]

  // Only the start of G is written before the cut.
  expect page_lines(tab)
    == [lines([1, 2, 3]), lines([4, 5, 6]) + ["M100 700L100 700"], [], lines([8])]
  expect tab.texts(css(".stills li:nth-child(3) .caption p")) == ["Any questions so far?"]
}

test "a question can be reworded, left as it was, and deleted" {
  tab = open_with(short_lesson())
  tab.click("Reword the question at 0:18")
  tab.type("What should pupils think about?", "Half a thought")
  tab.press("escape")
  expect listed(tab) == ["0:18 Why 1800?"]
  tab.click("Add here")
  expect tab.value("What should pupils think about?") == "Why 1800?"
  tab.type("What should pupils think about?", " ")
  tab.press("enter")
  expect listed(tab) == ["0:18 Any questions so far?"]
  tab.click("Delete the question at 0:18")
  expect listed(tab) == [] and saved_lesson(tab).questions == []
}

test "a replay stops for a question at its very start" {
  tab = open_with(short_lesson())
  seek(tab, 0)
  tab.click("Add here")
  tab.click("Keep question")
  seek(tab, 2000)
  tab.click("Play")
  wait(3s)
  expect clock(tab) == "0:00 / 0:20"
  tab.click("Go on")
  wait(1500ms)
  expect clock(tab) == "0:01 / 0:20"
}

test "a question that's half typed survives another tab's shortening of the lesson" {
  tab = open_with(short_lesson())
  tab.click("Add here")
  tab.type("What should pupils think about?", "Well?")
  tab.store(:unsent, "lesson", `{"title":"","strokes":"K","questions":[]}`)
  tab.click("Keep question")
  expect listed(tab) == ["0:00 Well?"]
}

test "a question that's half typed doesn't replace one that another tab has put there" {
  tab = open_with(short_lesson())
  tab.click("Add here")
  tab.type("What should pupils think about?", "Mine")
  tab.store(:unsent, "lesson", `{"title":"","strokes":"K","questions":[{"at":5,"text":"Theirs"}]}`)
  tab.click("Keep question")
  expect listed(tab) == ["0:00 Theirs", "0:00 Mine"]
}
