// The lesson that's open, with its undo history. Every change is saved in the browser at once.
import json
import storage
import extra/undo
import ../rules/lesson { Lesson }
import ../sample/sample { sample_lesson }
import ../saving/packing { Packed, pack, unpack }
import ../words { say }

pub const storage_key = "lesson"
const most_undo_steps = 200

live saved = storage.slot(storage_key, pack(Lesson()), from_text: readable, area: :unsent)

pub var lesson = stored_lesson()
var history = undo.History<Lesson>.new(max_steps: most_undo_steps)
var typed_title: Text? = none

// Whether the browser lacks the open lesson, since a save failed or what was saved has gone.
pub var is_only_copy = false

pub live shown_title = @typed_title else @lesson.title
pub live can_undo = @history.can_undo()
pub live can_redo = @history.can_redo()
pub live is_unreadable = @saved.is_unreadable and not @is_only_copy

// Refusing a damaged lesson here makes the slot keep a copy of it, and not just save over it.
fn readable(text: Str) -> Packed? {
  packed = try json.try_decode<Packed>(text)
  _ = unpack(packed) catch _ { return none }
  packed
}

fn stored_lesson() -> Lesson { lesson_from(@saved.found else return sample()) }

fn lesson_from(packed: Packed) -> Lesson {
  unpack(packed) catch _ {
    panic("only a lesson that can be read is taken from storage")
  }
}

pub fn sample() -> Lesson {
  sample_lesson(say(:sample_title), [say(:sample_first_question), say(:sample_second_question)])
}

// Makes one step that Undo can take back.
pub fn change(take changed: Lesson) {
  if changed == @lesson { return }
  @history.record(@lesson)
  @lesson = changed
  save(@lesson)
}

// A title is saved as it's typed, though it only becomes a step for Undo when it's finished.
pub fn type_title(title: Str) {
  @typed_title = title
  save(titled(title))
}

pub fn finish_title() {
  if @typed_title.take() is some(title) { change(titled(title)) }
}

fn titled(title: Str) -> Lesson {
  var renamed = @lesson
  renamed.title = title.trim()
  renamed
}

pub fn step_back() {
  if @history.undo(edit @lesson) { save(@lesson) }
}

pub fn step_forward() {
  if @history.redo(edit @lesson) { save(@lesson) }
}

// Takes what another tab has saved. The history goes, or Undo would erase that tab's work. If the
// lesson that this replaces was the only copy, it's returned.
pub fn reload() -> Lesson? {
  // After a failed save the slot holds on to what it couldn't save, so this reads past it.
  packed = readable(Storage.get(:unsent, storage_key) else "") else {
    @is_only_copy = true
    return none
  }

  replaced = replace(edit @lesson, lesson_from(packed))
  @history.clear()
  if @saved.has_failed { @saved.set(packed) }
  if replace(edit @is_only_copy, false) { replaced } else { none }
}

fn save(latest: Lesson) {
  @saved.set(pack(latest))
  @is_only_copy = @saved.has_failed
}
