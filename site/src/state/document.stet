// The lesson that's open, with its undo history. Every change is saved in the browser at once.
import json
import storage
import extra/undo
import ../rules/lesson { Lesson }
import ../rules/pages { with_same_pages_out }
import ../rules/takes { Take }
import ../sample/sample { sample_lesson }
import ../saving/packing { Packed, pack, unpack }
import ../words { say }

pub const storage_key = "lesson"
const most_undo_steps = 200

live saved = storage.slot(storage_key, pack(Lesson()), from_text: readable, area: :unsent)

pub var lesson = stored_lesson()
var history = undo.History<Lesson>.new(max_steps: most_undo_steps)
var typed_title: Text? = none

// A take stays apart from `lesson` until it's kept, so that writing in it redraws little. It's in
// what's saved all along, which is how a reload keeps it.
pub var open_take: Take? = none
var take_recording = Lesson()
var take_history = undo.History<Lesson>.new(max_steps: most_undo_steps)

// Whether the browser lacks the open lesson, since a save failed or what was saved has gone.
pub var is_only_copy = false

// What a new action is added to the end of.
pub live recording = if @open_take is none { @lesson } else { @take_recording }

pub live has_take_actions = @open_take is not none and not @take_recording.is_empty()
pub live shown_title = @typed_title else @lesson.title
pub live can_undo = if @open_take is none { @history.can_undo() } else { @take_history.can_undo() }
pub live can_redo = if @open_take is none { @history.can_redo() } else { @take_history.can_redo() }
pub live is_unreadable = @saved.is_unreadable and not @is_only_copy

// Refusing a damaged lesson here makes the slot keep a copy of it, and not just save over it.
fn readable(text: Str) -> Packed? {
  packed = try json.try_decode<Packed>(text)
  _ = unpack(packed) catch _ { return none }
  packed
}

fn stored_lesson() -> Lesson { lesson_from(@saved.found else return sample()) }

fn lesson_from(packed: Packed) -> Lesson {
  unpack(packed) catch _ {
    panic("only a lesson that can be read is taken from storage")
  }
}

pub fn sample() -> Lesson {
  sample_lesson(say(:sample_title), [say(:sample_first_question), say(:sample_second_question)])
}

// Makes an edit of the open lesson, as one step that Undo can take back.
pub fn change(take changed: Lesson) { set_lesson(with_same_pages_out(@lesson, changed)) }

// Makes such a step to a lesson that already says which of its pages are out.
pub fn set_lesson(take changed: Lesson) {
  if changed == @lesson { return }
  @history.record(@lesson)
  @lesson = changed
  save(@lesson)
}

// Makes one step of the take if one is open, or else of the lesson.
pub fn change_recording(take changed: Lesson) {
  if @open_take is none { return change(changed) }
  if changed == @take_recording { return }
  @take_history.record(@take_recording)
  @take_recording = changed
  save(@lesson)
}

pub fn begin_take(take opened: Take) {
  @take_recording = opened.blank()
  @take_history.clear()
  @open_take = opened
}

fn with_take(open: Take) -> Lesson { with_same_pages_out(open.lesson, open.kept(@take_recording)) }

// The whole take becomes one step. It has been saved already.
pub fn keep_take() {
  if @has_take_actions and @open_take is some(open) {
    var whole = with_take(open)
    whole.title = @lesson.title
    @history.record(replace(edit @lesson, whole))
  }

  @open_take = none
}

pub fn discard_take() {
  was_saved = @has_take_actions
  @open_take = none
  if was_saved { save(@lesson) }
}

// A title is saved as it's typed, though it only becomes a step for Undo when it's finished.
pub fn type_title(title: Str) {
  @typed_title = title
  save(titled(title))
}

pub fn finish_title() {
  if @typed_title.take() is some(title) { change(titled(title)) }
}

fn titled(title: Str) -> Lesson {
  var renamed = @lesson
  renamed.title = title.trim()
  renamed
}

pub fn step_back() {
  has_stepped = if @open_take is none {
    @history.undo(edit @lesson)
  } else {
    @take_history.undo(edit @take_recording)
  }

  if has_stepped { save(@lesson) }
}

pub fn step_forward() {
  has_stepped = if @open_take is none {
    @history.redo(edit @lesson)
  } else {
    @take_history.redo(edit @take_recording)
  }

  if has_stepped { save(@lesson) }
}

// Takes what another tab has saved. The history goes, or Undo would erase that tab's work. If the
// lesson that this replaces was the only copy, it's returned.
pub fn reload() -> Lesson? {
  // After a failed save the slot holds on to what it couldn't save, so this reads past it.
  packed = readable(Storage.get(:unsent, storage_key) else "") else {
    @is_only_copy = true
    return none
  }

  keep_take()
  replaced = replace(edit @lesson, lesson_from(packed))
  @history.clear()
  if @saved.has_failed { @saved.set(packed) }
  if replace(edit @is_only_copy, false) { replaced } else { none }
}

fn save(latest: Lesson) {
  // The title is all that can change beside an open take.
  packed = if @open_take is some(open) { pack(with_take(open)) } else { pack(latest) }
  @saved.set(Packed { ..packed, title: latest.title })
  @is_only_copy = @saved.has_failed
}
