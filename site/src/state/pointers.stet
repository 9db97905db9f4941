// Which presses are meant, on the boards and on the timeline, where a hand is likely to rest.

// This outlasts their views, which start afresh at each visit to a stage.
var has_stylus = false

// One pointer drags at a time, and `holder` is the one that's doing so. Once a stylus has been
// used, a touch is taken to be the hand that holds it, and so is a drag that's under way when it
// first lands.
pub fn admit(event: PointerEvent, holder: Int?) -> Bool {
  if event.button != 0 or (event.touch and @has_stylus) { return false }
  is_first_stylus = event.pen and not @has_stylus
  if is_first_stylus { @has_stylus = true }
  holder is none or holder == event.id or is_first_stylus
}
