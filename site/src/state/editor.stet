// The commands that reach across the rest of the page's state.
import storage
import ./document
import ./playback
import ./tidying

live other_tabs = storage.watch(document.storage_key, on.outside_change: follow_other_tab())

// Ends whatever was under way, before the lesson changes beneath it.
fn settle() {
  playback.pause()
  tidying.clear()
}

pub fn undo() {
  settle()
  document.step_back()
}

pub fn redo() {
  settle()
  document.step_forward()
}

fn follow_other_tab() {
  settle()
  document.reload()
}
