// Which presses are meant, where a hand is likely to rest: on the boards, the timeline, Wipe and
// Discard.
import browser

// This outlasts their views, which start afresh at each visit to a stage.
var has_stylus = false

// Once a stylus has been used, a touch is taken to be the hand that holds it.
pub fn is_palm(event: PointerEvent) -> Bool { event.touch and @has_stylus }

// One pointer drags at a time, and `holder` is the one that's doing so. A drag that's under way
// when a stylus first lands is taken to be a palm too.
pub fn admit(event: PointerEvent, holder: Int?) -> Bool {
  if event.button != 0 or is_palm(event) { return false }
  is_first_stylus = event.pen and not @has_stylus
  if is_first_stylus { @has_stylus = true }
  holder is none or holder == event.id or is_first_stylus
}

// Takes a lone finger's move from the browser. Otherwise, if the finger lifts while it's moving,
// Chromium starts a fling, even where nothing can scroll, and spends the next tap on stopping it.
pub fn prevent_fling(event: BasicEvent) {
  if browser.event_of(event.handle)?.as<TouchEvent>()?.touches.size == 1 { event.prevent_default() }
}
