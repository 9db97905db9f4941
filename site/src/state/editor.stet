// The commands that reach across the rest of the page's state.
import router
import storage
import widgets/toasts
import ../rules/lesson { Lesson }
import ../rules/takes { Splice }
import ../words { say }
import ./asking
import ./document
import ./playback
import ./recorder
import ./stage { Stage }
import ./tidying

pub var stage = first_stage()

// The stage whose board, controls and keys are in use. A take is made under Tidy, with Record's.
pub live desk: Stage = if document.has_take { :record } else { @stage }

live other_tabs = storage.watch(document.storage_key, on.outside_change: follow_other_tab())

fn first_stage() -> Stage {
  if document.open.lesson.is_empty() { :record } else { :tidy }
}

// Ends whatever was under way, before the lesson changes beneath it.
fn settle() {
  recorder.abandon()
  playback.pause()
  tidying.clear()
}

pub fn go_to(next: Stage) {
  if next == @stage and not document.has_take { return }
  recorder.stop()
  settle()
  keep_take()
  if @stage == :record { playback.seek(document.open.lesson.length) }
  @stage = next
}

pub fn record_here() {
  begin_take(Splice.here(document.open.lesson, playback.playhead))
}

pub fn rewrite() {
  if Splice.rewriting(document.open.lesson, tidying.strokes) is some(splice) { begin_take(splice) }
}

fn begin_take(splice: Splice) {
  settle()
  document.begin_take(splice)
}

fn keep_take() {
  if document.has_take_actions and document.splice is some(splice) { playback.seek(splice.moment) }

  document.keep_take()
}

pub fn discard_take() {
  settle()
  document.discard_take()
}

pub fn open(lesson: Lesson) {
  settle()
  keep_take()
  document.replace_lesson(lesson)
  playback.seek(playback.fullest_moment())
  @stage = first_stage()
}

pub fn ask() {
  recorder.stop()
  if @desk == :record { asking.begin_at_end() } else { asking.begin(playback.playhead) }
}

// A gesture that's under way is the latest step, so it's all that's undone.
pub fn undo() {
  was_in_gesture = recorder.gesture is not none
  settle()
  if not was_in_gesture { document.step(:back) }
}

// A gesture that's under way is a new step, so there's nothing after it to redo.
pub fn redo() {
  if recorder.gesture is not none { return }
  settle()
  document.step(:forward)
}

fn follow_other_tab() {
  settle()
  if document.adopt_other_tabs_save() is some(unsaved) { offer_back(unsaved) }
}

action offer_back(lesson: Lesson) {
  overlap if running

  is_wanted = await toasts.show_with_button(
    say(:unsaved_was_replaced),
    say(:bring_back),
    kind: :warning,
    duration: 0s,
  )
  if is_wanted { open(lesson) }
}

task guard_unsaved_work {
  run while document.is_only_copy or offer_back.running

  await router.ask_before_leaving(say(:leave_unsaved))
}
