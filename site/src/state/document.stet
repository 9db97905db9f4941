// The lesson that's open, and any take that's being made for it. Every change to either is saved in
// the browser at once.
import json
import storage
import ../rules/lesson { Lesson }
import ../rules/takes { Splice }
import ../sample/sample { sample_lesson }
import ../saving/packing { Packed, pack, unpack }
import ../words { say }
import ./undoable { Direction, Undoable }

pub const storage_key = "lesson"

// A take stays apart from the open lesson until it's kept, so that writing in it redraws little.
data Take { splice: Splice, recording: Undoable }

live saved = storage.slot(storage_key, pack(Lesson()), from_text: readable, area: :unsent)

// Others read `open.lesson` itself. A live value goes through all of each new lesson that it's
// given, which doubles the time of a long lesson's cut.
pub var open = Undoable(@saved.found else pack(sample()))
var open_take: Take? = none
var typed_title: Text? = none

// Whether the browser lacks the open lesson, since a save failed or what was saved has gone.
pub var is_only_copy = false

pub live shown_title = @typed_title else @open.lesson.title
pub live is_unreadable = @saved.is_unreadable and not @is_only_copy

// What a new action is added to the end of.
pub live recording = @open_take?.recording.lesson else @open.lesson

// Where the open take goes, or none if there isn't one.
pub live splice = @open_take?.splice
pub live has_take = @splice is not none
pub live has_take_actions = @has_take and not @recording.is_empty()

// Refusing a damaged lesson here makes the slot keep a copy of it, and not just save over it.
fn readable(text: Str) -> Packed? {
  packed = try json.try_decode<Packed>(text)
  _ = unpack(packed) catch _ { return none }
  packed
}

pub fn sample() -> Lesson {
  sample_lesson(say(:sample_title), [say(:sample_first_question), say(:sample_second_question)])
}

// Takes `open.lesson` with an edit made to it. The title stays, and so do the pages that are out.
pub fn edit_lesson(take edited: Lesson) { replace_lesson(@open.after_edit(edited)) }

// Takes a lesson just as it is, with its own title and its own pages out.
pub fn replace_lesson(take other: Lesson) {
  if @open.add_step(other) { save() }
}

// Takes `recording` with an action added to its end.
pub fn extend_recording(take extended: Lesson) {
  change_active(active => active.add_step(active.after_edit(extended)))
}

pub fn can_step(direction: Direction) -> Bool {
  (@open_take?.recording else @open).can_step(direction)
}

pub fn step(direction: Direction) { change_active(active => active.step(direction)) }

// Recording, Undo and Redo work on the take if one is open, and otherwise on the lesson.
// `make_change` returns whether it changed anything.
fn change_active(make_change: fn(edit Undoable) -> Bool) {
  has_changed = if edit @open_take is some(open_take) {
    make_change(edit open_take.recording)
  } else {
    make_change(edit @open)
  }

  if has_changed { save() }
}

pub fn begin_take(take splice: Splice) {
  @open_take = Take { recording: Undoable(pack(splice.blank())), splice }
}

// The lesson as it would be if the open take were kept, or none if no take is open.
fn with_take() -> Lesson? { @open.after_edit((try @splice).kept(@recording)) }

// The whole take becomes one step. It has been saved already.
pub fn keep_take() {
  if @has_take_actions and with_take() is some(whole) { _ = @open.add_step(whole) }
  @open_take = none
}

pub fn discard_take() {
  was_saved = @has_take_actions
  @open_take = none
  if was_saved { save() }
}

// A title is saved as it's typed, though it only becomes a step for Undo when it's finished.
pub fn type_title(title: Str) {
  @typed_title = title
  store(Packed { ..saved_form(), title: title.trim() })
}

pub fn finish_title() {
  title = @typed_title.take() else return
  var renamed = @open.lesson
  renamed.title = title.trim()
  replace_lesson(renamed)
}

// Opens what another tab has saved. The history goes, or Undo would erase that tab's work. If the
// lesson that this replaces was the only copy, it's returned.
pub fn adopt_other_tabs_save() -> Lesson? {
  // After a failed save the slot holds on to what it couldn't save, so this reads past it.
  packed = readable(Storage.get(:unsent, storage_key) else "") else {
    @is_only_copy = true
    return none
  }

  keep_take()
  replaced = replace(edit @open, Undoable(packed))
  if @saved.has_failed { @saved.set(packed) }
  if replace(edit @is_only_copy, false) { replaced.lesson } else { none }
}

fn save() { store(saved_form()) }

// An open take is saved as if it were kept, which is how a reload keeps it.
fn saved_form() -> Packed { with_take().map(whole => pack(whole)) else @open.packed }

fn store(packed: Packed) {
  @saved.set(packed)
  @is_only_copy = @saved.has_failed
}
