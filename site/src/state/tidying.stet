// What the teacher has chosen to tidy, and the edits that she makes to it.
import widgets/toasts
import ../rules/forecast { PageChanges, biography_of, forecast_of, page_changes }
import ../rules/picking { next_to }
import ../rules/suggestions { Slip, silences_of, slips_of, without_silences }
import ../rules/timing { Passage, Time, second, time_without }
import ../words { say, seconds_text }
import ./document
import ./playback

const usual_passage = 5 * second

type Choice = nothing | dragging(Passage) | passage(Passage) | strokes(ids: List<Int>)

var choice = Choice.nothing

pub live passage: Passage? = if @choice is :dragging(chosen) | :passage(chosen) {
  chosen
} else {
  none
}

pub live forecast = @passage.map(chosen => forecast_of(document.open.lesson, chosen))

pub live strokes: List<Int> = if @choice is :strokes(ids) { ids } else { [] }
pub live biography = biography_of(document.open.lesson, @strokes)

// What would happen to the still pages if what's chosen were taken out. That takes a trial of the
// whole edit, so it waits until a drag ends.
pub live changes_to_pages = match @choice {
  :passage(chosen) => page_changes(document.open.lesson, document.open.lesson.cut(chosen))
  :strokes(ids) => page_changes(document.open.lesson, document.open.lesson.without(ids))
  :nothing | :dragging(_) => PageChanges {}
}

pub live silences = silences_of(document.open.lesson)
pub live slips = slips_of(document.open.lesson)

pub fn clear() { @choice = :nothing }

// The ends can come in either order.
fn choose_passage(a: Time, b: Time) {
  to = min(max(a, b), document.open.lesson.length)
  from = min(min(a, b), to)
  @choice = if from < to { :passage(Passage { from, to }) } else { :nothing }
}

pub fn drag_passage(anchor: Time, end: Time) {
  choose_passage(anchor, end)
  if @choice is :passage(chosen) { @choice = :dragging(chosen) }
}

pub fn end_drag() {
  if @choice is :dragging(chosen) { @choice = :passage(chosen) }
}

// Chooses a few seconds that lead up to the playhead, or that follow it if it's at the start.
pub fn choose_passage_here() {
  if playback.playhead == 0 { start_passage_here() } else { end_passage_here() }
}

pub fn start_passage_here() {
  from = playback.playhead
  to = @passage?.to else from
  choose_passage(from, if to > from { to } else { from + usual_passage })
}

pub fn end_passage_here() {
  to = playback.playhead
  from = @passage?.from else to
  choose_passage(if from < to { from } else { max(to - usual_passage, 0) }, to)
}

pub fn take_out_chosen() {
  match copy @choice {
    :dragging(chosen) | :passage(chosen) => cut(chosen)
    :strokes(ids) => if not ids.is_empty() { remove(ids) }
    :nothing => {}
  }
}

pub fn cut(stretch: Passage) {
  kept_ticks = forecast_of(document.open.lesson, stretch).questions
  clear()
  document.edit_lesson(document.open.lesson.cut(stretch))
  playback.seek(stretch.from + kept_ticks)
  toasts.show(say(:time_was_cut(seconds_text(stretch.length()))), kind: :success)
}

// Adds strokes to those that are chosen, or takes them away if they already were. Picking none, as
// a click on bare paper does, starts afresh.
pub fn toggle_strokes(ids: [Int]) {
  others = @strokes.filter(id => not ids.has(id))
  if ids.is_empty() {
    clear()
  } else if ids.all(id => @strokes.has(id)) {
    @choice = :strokes(others)
  } else {
    @choice = :strokes(others + ids)
  }
}

pub fn choose_next_stroke(is_forward: Bool) {
  playback.pause()
  if next_to(playback.board, @strokes, is_forward) is some(id) { @choice = :strokes([id]) }
}

pub fn remove(ids: [Int]) {
  clear()
  document.edit_lesson(document.open.lesson.without(ids))
  toasts.show(say(:strokes_were_removed(ids.size)), kind: :success)
}

pub fn show_passage(stretch: Passage) {
  @choice = :passage(stretch)
  playback.seek(stretch.from)
}

pub fn show_slip(slip: Slip) {
  @choice = :strokes(slip.ids())
  playback.seek(slip.seen_at)
}

// The playhead stays on the same board, which is now earlier in the lesson.
pub fn cut_silences() {
  now = time_without(silences_of(document.open.lesson), playback.playhead)
  cut_in_all = @silences.sum(silence => silence.length())
  clear()
  document.edit_lesson(without_silences(document.open.lesson))
  playback.seek(now)
  toasts.show(say(:time_was_cut(seconds_text(cut_in_all))), kind: :success)
}
