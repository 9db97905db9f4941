// The whole lesson from left to right: its questions, what the pen was doing, and the playhead.
import ../rules/activity { ruler_times, stretches_of }
import ../rules/timing { clock_text, second }
import ../state/document
import ../state/playback
import ../words { say }

// The strip is drawn in these units, and stretched to fit.
const stretch_count = 200
const stretch_width = 5
const strip_height = 48

pub view Timeline() {
  <div class="timeline">
    <Flags/>
    <div class="strip" on.pointerdown={playback.seek(time_under(event))}>
      <Activity/>
    </div>
    <Ruler/>
    <div class="needle" style.left="{percent(playback.playhead)}%"></div>
  </div>
}

fn percent(time: Int) -> F64 { 100.0 * F64(time) / F64(max(document.lesson.length, 1)) }

fn time_under(event: PointerEvent) -> Int {
  length = document.lesson.length
  (event.x / event.width * F64(length)).round().to_int_clamped(0, length)
}

view Flags() {
  <div class="flags">
    for question in document.lesson.questions {
      <button
        class="plain flag"
        style.left="{percent(question.at)}%"
        aria-label={say(:go_to_question(clock_text(question.at)))}
        data-tip={question.text}
        on.click={playback.seek(question.at)}
      >
        "?"
      </button>
    }
  </div>
}

// Writing is a bar in its own ink, a move is a dot, and an erasure hangs from the top.
view Activity() {
  live stretches = stretches_of(document.lesson, stretch_count)
  live most_points = @stretches.map(stretch => stretch.points).max() else 0

  <svg
    viewBox="0 0 {stretch_count * stretch_width} {strip_height}"
    preserveAspectRatio="none"
    aria-hidden="true"
  >
    for i, stretch in @stretches key i {
      x = i * stretch_width + 1
      if stretch.points > 0 {
        height = 6 + 28 * stretch.points / @most_points
        <rect
          class="wrote"
          x={x}
          y={(strip_height - height) / 2}
          width="3"
          height={height}
          rx="1.5"
          fill={stretch.ink.color}
        />
      }
      if stretch.has_move {
        <rect class="moved" x={x} y={strip_height / 2 - 2} width="3" height="4"/>
      }
      if stretch.erased > 0 {
        <rect
          class="erased"
          x={x}
          y="0"
          width="3"
          height={min(8 + 3 * stretch.erased, strip_height)}
        />
      }
    }
  </svg>
}

view Ruler() {
  <div class="ruler">
    for time in ruler_times(document.lesson.length) {
      <span style.left="{percent(time)}%" class.is-last={percent(time) > 94.0} aria-hidden="true">
        {clock_text(time)}
      </span>
    }
    <input
      type="range"
      aria-label={say(:playhead)}
      aria-valuetext={clock_text(playback.playhead)}
      min="0"
      max={document.lesson.length}
      value={playback.playhead}
      on.input={playback.seek(value)}
      on.keydown.left.prevent={playback.seek(playback.playhead - second)}
      on.keydown.right.prevent={playback.seek(playback.playhead + second)}
    />
  </div>
}
