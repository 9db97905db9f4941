// The lesson that's open, with its undo history. Every change is saved in the browser at once.
import json
import storage
import extra/undo
import ../rules/lesson { Lesson }
import ../sample/sample { sample_lesson }
import ../saving/packing { Packed, pack, unpack }
import ../words { say }

pub const storage_key = "lesson"
const most_undo_steps = 200

live saved = storage.slot(storage_key, pack(Lesson()), from_text: readable, area: :unsent)

pub var lesson = stored_lesson()
var history = undo.History<Lesson>.new(max_steps: most_undo_steps)

pub live can_undo = @history.can_undo()
pub live can_redo = @history.can_redo()
pub live is_unreadable = @saved.is_unreadable

// Refusing a damaged lesson here makes the slot keep a copy of it, and not just save over it.
fn readable(text: Str) -> Packed? {
  packed = try json.try_decode<Packed>(text)
  _ = unpack(packed) catch _ { return none }
  packed
}

fn stored_lesson() -> Lesson {
  packed = @saved.found else return sample()
  unpack(packed) catch _ { panic("the slot only takes a lesson that can be read") }
}

pub fn sample() -> Lesson {
  sample_lesson(say(:sample_title), [say(:sample_first_question), say(:sample_second_question)])
}

// Makes one step that Undo can take back.
pub fn change(take changed: Lesson) {
  if changed == @lesson { return }
  @history.record(@lesson)
  @lesson = changed
  save()
}

pub fn rename(title: Str) {
  var renamed = @lesson
  renamed.title = title.trim()
  change(renamed)
}

pub fn step_back() {
  if @history.undo(edit @lesson) { save() }
}

pub fn step_forward() {
  if @history.redo(edit @lesson) { save() }
}

// Takes what another tab has saved. The history goes, or Undo would erase that tab's work.
pub fn reload() {
  @saved.read_again()
  @lesson = stored_lesson()
  @history.clear()
}

fn save() { @saved.set(pack(@lesson)) }
