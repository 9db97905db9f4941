// The lesson that's open, with its undo history. Every change is saved in the browser at once.
import json
import storage
import extra/undo
import ../rules/lesson { Lesson }
import ../rules/pages { with_same_pages_out }
import ../rules/takes { Splice }
import ../sample/sample { sample_lesson }
import ../saving/packing { Packed, pack, unpack }
import ../words { say }

pub const storage_key = "lesson"
const most_undo_steps = 200

live saved = storage.slot(storage_key, pack(Lesson()), from_text: readable, area: :unsent)

// A cut or a take retimes every later point and move, so the lessons before and after it share
// almost nothing. The history has them in their saved form, which is far smaller.
var packed_lesson = @saved.found else pack(sample())
var history = undo.History<Packed>.new(max_steps: most_undo_steps)

pub var lesson = lesson_from(@packed_lesson)
var typed_title: Text? = none

// A take stays apart from `lesson` until it's kept, so that writing in it redraws little. It's in
// what's saved all along, which is how a reload keeps it.
pub var open_take: Splice? = none
var take_recording = Lesson()
var take_history = undo.History<Lesson>.new(max_steps: most_undo_steps)

// Whether the browser lacks the open lesson, since a save failed or what was saved has gone.
pub var is_only_copy = false

// What a new action is added to the end of.
pub live recording = if @open_take is none { @lesson } else { @take_recording }

pub live has_take_actions = @open_take is not none and not @take_recording.is_empty()
pub live shown_title = @typed_title else @lesson.title
pub live can_undo = if @open_take is none { @history.can_undo() } else { @take_history.can_undo() }
pub live can_redo = if @open_take is none { @history.can_redo() } else { @take_history.can_redo() }
pub live is_unreadable = @saved.is_unreadable and not @is_only_copy

// Refusing a damaged lesson here makes the slot keep a copy of it, and not just save over it.
fn readable(text: Str) -> Packed? {
  packed = try json.try_decode<Packed>(text)
  _ = unpack(packed) catch _ { return none }
  packed
}

fn lesson_from(packed: Packed) -> Lesson {
  unpack(packed) catch _ {
    panic("only a lesson that can be read is taken from storage or the history")
  }
}

pub fn sample() -> Lesson {
  sample_lesson(say(:sample_title), [say(:sample_first_question), say(:sample_second_question)])
}

// Makes an edit of the open lesson, as one step that Undo can take back.
pub fn change(take changed: Lesson) { set_lesson(with_same_pages_out(@lesson, changed)) }

// Makes such a step to a lesson that already says which of its pages are out.
pub fn set_lesson(take changed: Lesson) {
  if changed == @lesson { return }
  step_to(changed)
  save()
}

fn step_to(take changed: Lesson) {
  // A browser keeps text in the tiny pieces that it was built from, so this reads it back in one.
  packed =
    json.try_decode<Packed>(json.encode(pack(changed))) else panic("it's proved to read back")
  @history.record(replace(edit @packed_lesson, packed))
  @lesson = changed
}

// Makes one step of the take if one is open, or else of the lesson.
pub fn change_recording(take changed: Lesson) {
  if @open_take is none { return change(changed) }
  if changed == @take_recording { return }
  @take_history.record(@take_recording)
  @take_recording = changed
  save()
}

pub fn begin_take(take splice: Splice) {
  @take_recording = splice.blank()
  @take_history.clear()
  @open_take = splice
}

fn with_take(splice: Splice) -> Lesson {
  with_same_pages_out(splice.lesson, splice.kept(@take_recording))
}

// The whole take becomes one step. It has been saved already.
pub fn keep_take() {
  if @has_take_actions and @open_take is some(splice) {
    var whole = with_take(splice)
    whole.title = @lesson.title
    step_to(whole)
  }

  @open_take = none
}

pub fn discard_take() {
  was_saved = @has_take_actions
  @open_take = none
  if was_saved { save() }
}

// A title is saved as it's typed, though it only becomes a step for Undo when it's finished.
pub fn type_title(title: Str) {
  @typed_title = title
  save_as(title.trim())
}

pub fn finish_title() {
  if @typed_title.take() is some(title) { change(titled(title)) }
}

fn titled(title: Str) -> Lesson {
  var renamed = @lesson
  renamed.title = title.trim()
  renamed
}

pub fn step_back() {
  has_stepped = if @open_take is none {
    @history.undo(edit @packed_lesson)
  } else {
    @take_history.undo(edit @take_recording)
  }

  if has_stepped { finish_step() }
}

pub fn step_forward() {
  has_stepped = if @open_take is none {
    @history.redo(edit @packed_lesson)
  } else {
    @take_history.redo(edit @take_recording)
  }

  if has_stepped { finish_step() }
}

fn finish_step() {
  if @open_take is none { @lesson = lesson_from(@packed_lesson) }
  save()
}

// Takes what another tab has saved. The history goes, or Undo would erase that tab's work. If the
// lesson that this replaces was the only copy, it's returned.
pub fn reload() -> Lesson? {
  // After a failed save the slot holds on to what it couldn't save, so this reads past it.
  packed = readable(Storage.get(:unsent, storage_key) else "") else {
    @is_only_copy = true
    return none
  }

  keep_take()
  replaced = replace(edit @lesson, lesson_from(packed))
  @packed_lesson = packed
  @history.clear()
  if @saved.has_failed { @saved.set(packed) }
  if replace(edit @is_only_copy, false) { replaced } else { none }
}

fn save() { save_as(@lesson.title) }

fn save_as(title: Str) {
  // The title is all that can change beside an open take.
  packed = if @open_take is some(splice) { pack(with_take(splice)) } else { @packed_lesson }
  @saved.set(Packed { ..packed, title })
  @is_only_copy = @saved.has_failed
}
