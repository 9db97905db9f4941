// Which presses are meant, where a hand is likely to rest: on the boards, the timeline, Wipe and
// Discard. A press that's meant does the same to the page, whichever pointer makes it.
import browser

// This outlasts their views, which start afresh at each visit to a stage.
var has_stylus = false

// Once a stylus has been used, a touch is taken to be the hand that holds it.
pub fn is_palm(event: PointerEvent) -> Bool { event.touch and @has_stylus }

// One pointer drags at a time, and `holder` is the one that's doing so. A drag that's under way
// when a stylus first lands is taken to be a palm too.
pub fn admit(event: PointerEvent, holder: Int?) -> Bool {
  if event.button != 0 or is_palm(event) { return false }
  is_first_stylus = event.pen and not @has_stylus
  if is_first_stylus { @has_stylus = true }
  holder is none or holder == event.id or is_first_stylus
}

// Takes a lone finger's move from the browser. Otherwise, if the finger lifts while it's moving,
// Chromium starts a fling, even where nothing can scroll, and spends the next tap on stopping it.
pub fn prevent_fling(event: BasicEvent) {
  if browser.event_of(event.handle)?.as<TouchEvent>()?.touches.size == 1 { event.prevent_default() }
}

// A browser moves the focus for a mouse's press or for a tap, but not for a finger's or a stylus's
// drag. This does, or Space would press whichever button she had tapped before the drag.
pub fn move_focus(event: PointerEvent) {
  if not (event.touch or event.pen) { return }
  pressed = browser.event_of(event.handle)?.target?.as<Element>() else return
  if pressed.tab_index >= 0 { return pressed.focus(prevent_scroll: true) }
  if is_palm(event) { return }

  // Nothing is left with the focus, but Tab goes on from here.
  pressed.tab_index = -1
  pressed.focus(prevent_scroll: true)
  pressed.blur()
  pressed.remove_attribute("tabindex")
}
