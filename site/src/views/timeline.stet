// The whole lesson from left to right: its questions, what the pen was doing, and the playhead.
import ../rules/activity { ruler_times, stretches_of }
import ../rules/timing { Passage, Time, clock_text, second }
import ../state/document
import ../state/playback
import ../state/pointers
import ../state/stage { Stage }
import ../state/tidying
import ../words { say }

// The strip is drawn in these units, and stretched to fit.
const stretch_count = 200
const stretch_width = 5
const strip_height = 48

// In pixels: how far a press can wander and still be a click, and how near it has to be to an end
// of the passage to take hold of it.
const click_slack = 4.0
const grip_reach = 8.0

// `anchor` is the end of the passage that stays put. A finger that doesn't go sideways is left to
// scroll the page.
data Drag {
  pointer: Int,
  from_x: F64,
  from_y: F64,
  anchor: Time,
  has_moved: Bool = false,
  is_sideways: Bool = false,
}

// While recording, it only shows how the lesson is growing, or where a take goes.
pub view Timeline(stage: Stage) {
  <div class="timeline" inert={stage == :record}>
    <Flags/>
    <Strip can_choose={stage == :tidy}/>
    <Ruler/>
    if document.splice is some(splice) {
      <div class="needle" style.left="{percent(splice.moment)}%"></div>
    } else if stage != :record {
      <div class="needle" style.left="{percent(playback.playhead)}%"></div>
    }
  </div>
}

fn percent(time: Int) -> F64 { 100.0 * F64(time) / F64(max(document.open.lesson.length, 1)) }

fn time_under(event: PointerEvent) -> Int {
  length = document.open.lesson.length
  (event.x / event.width * F64(length)).round().to_int_clamped(0, length)
}

// A click moves the playhead, and a drag chooses a passage or moves one of its ends.
view Strip(can_choose: Bool) {
  var drag: Drag? = none

  fn press(event: PointerEvent) {
    if not pointers.admit(event, @drag?.pointer) { return }
    pointers.move_focus(event)
    @drag = Drag { pointer: event.id, from_x: event.x, from_y: event.y, anchor: anchor_for(event) }
    playback.seek(time_under(event))
  }

  fn follow(event: PointerEvent) {
    held = @drag else return
    if held.pointer != event.id { return }
    across = (event.x - held.from_x).abs()
    if not held.has_moved and across < click_slack { return }
    is_sideways = held.is_sideways or across > (event.y - held.from_y).abs()
    @drag = Drag { ..held, has_moved: true, is_sideways }
    if can_choose { tidying.drag_passage(held.anchor, time_under(event)) }
    playback.seek(time_under(event))
  }

  fn release(event: PointerEvent) {
    if @drag?.pointer != event.id { return }
    @drag = none
    tidying.end_drag()
  }

  <div
    class="strip"
    on.pointerdown={press(event)}
    on.pointermove={follow(event)}
    on.pointerup={release(event)}
    on.pointercancel={release(event)}
    on.touchmove={if @drag is some(held) and held.is_sideways { pointers.prevent_fling(event) }}
  >
    for silence in tidying.silences key silence.from { <Span class="silence" passage={silence}/> }
    <Activity/>
    if tidying.passage is some(passage) { <Span class="chosen" passage={passage}/> }
    if tidying.biography is some(biography) { <Span class="life" passage={biography.life}/> }
  </div>
}

fn anchor_for(event: PointerEvent) -> Time {
  if tidying.passage is some(passage) {
    if is_near(event, passage.to) { return passage.from }
    if is_near(event, passage.from) { return passage.to }
  }

  time_under(event)
}

fn is_near(event: PointerEvent, time: Time) -> Bool {
  (percent(time) * event.width / 100.0 - event.x).abs() <= grip_reach
}

view Span(passage: Passage, ...div) {
  <div style.left="{percent(passage.from)}%" style.width="{percent(passage.length())}%" ...></div>
}

view Flags() {
  <div class="flags">
    for question in document.open.lesson.questions {
      <button
        class="plain flag"
        style.left="{percent(question.at)}%"
        aria-label={say(:go_to_question(clock_text(question.at)))}
        data-tip={question.text}
        on.click={playback.seek(question.at)}
      >
        "?"
      </button>
    }
  </div>
}

// Writing is a bar in its own ink, a move is a dot, and an erasure hangs from the top.
view Activity() {
  live stretches = stretches_of(document.open.lesson, stretch_count)
  live most_points = @stretches.map(stretch => stretch.points).max() else 0

  <svg
    viewBox="0 0 {stretch_count * stretch_width} {strip_height}"
    preserveAspectRatio="none"
    aria-hidden="true"
  >
    for i, stretch in @stretches key i {
      x = i * stretch_width + 1
      if stretch.points > 0 {
        height = 6 + 28 * stretch.points / @most_points
        <rect
          class="wrote"
          x={x}
          y={(strip_height - height) / 2}
          width="3"
          height={height}
          rx="1.5"
          fill={stretch.ink.color}
        />
      }
      if stretch.has_move {
        <rect class="moved" x={x} y={strip_height / 2 - 2} width="3" height="4"/>
      }
      if stretch.erased > 0 {
        <rect
          class="erased"
          x={x}
          y="0"
          width="3"
          height={min(8 + 3 * stretch.erased, strip_height)}
        />
      }
    }
  </svg>
}

view Ruler() {
  <div class="ruler">
    for time in ruler_times(document.open.lesson.length) {
      <span style.left="{percent(time)}%" class.is-last={percent(time) > 94.0} aria-hidden="true">
        {clock_text(time)}
      </span>
    }
    <input
      type="range"
      aria-label={say(:playhead)}
      aria-valuetext={clock_text(playback.playhead)}
      min="0"
      max={document.open.lesson.length}
      value={playback.playhead}
      on.input={playback.seek(value)}
      on.pointerdown={pointers.move_focus(event)}
      on.keydown.space.prevent={playback.toggle()}
      on.keydown.left.prevent={playback.seek(playback.playhead - second)}
      on.keydown.right.prevent={playback.seek(playback.playhead + second)}
    />
  </div>
}

pub view Legend() {
  <div class="legend" aria-hidden="true">
    <span><i class="moved"></i>{say(:key_moved)}</span>
    <span><i class="erased"></i>{say(:key_erased)}</span>
    <span><i class="silence"></i>{say(:key_waiting)}</span>
  </div>
}
