import json
import test_tabs { BrowserTab, css, open_tab, role, wait }
import ../driving { drawn, short_lesson }
import ../saving/packing { pack }

with test_tabs

// What the page shows after a drag, during which a second finger may come and go.
fn after_drag(stage: Str, surface: Str, is_disturbed: Bool) -> (List<Text>, List<Text>) {
  tab = open_tab("/", browser: "{stage} {surface} {is_disturbed}")
  tab.store(:unsent, "lesson", json.encode(pack(short_lesson())))
  tab.reload()
  tab.click(role(:tab, stage))
  tab.finger_down(css(surface), 50.0, 20.0)
  if is_disturbed {
    tab.finger_down(css(surface), 700.0, 20.0, finger: 2)
    tab.finger_up(finger: 2)
  }

  tab.finger_move(css(surface), 300.0, if surface == "#board" { 250.0 } else { 20.0 })
  tab.finger_up()
  (drawn(tab), tab.texts(css(".choice, .transport")))
}

test "wherever a finger can drag, a second one changes nothing" {
  set_time_limit(120s)
  for (stage, surface) in [
    ("Record", "#board"), ("Tidy", "#board"), ("Tidy", ".strip"), ("Share", ".strip"),
  ] {
    expect after_drag(stage, surface, true) == after_drag(stage, surface, false)
  }
}
