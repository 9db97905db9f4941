// Where the playhead is, and playing the lesson as a pupil will see it.
import ../rules/stills { stills_of }
import ../rules/timing { Time, second }
import ./document

// A hidden tab gets no frames, and the lesson shouldn't leap ahead when it's shown again.
const longest_frame_ms = 250.0
const fastest = 4

var position: Time = fullest_moment()
pub var is_playing = false
pub var speed = 1

// An edit can shorten the lesson under the playhead.
pub live playhead: Time = min(@position, document.open.lesson.length)
pub live board = document.open.lesson.board_at(@playhead)
pub live question = document.open.lesson.question_at(@playhead)

// A lesson opens on its fullest board, since its first is blank. If several pages have the same
// strokes, the last has them as she left them.
pub fn fullest_moment() -> Time {
  pages = stills_of(document.open.lesson).map(still => (still.at, still.marks.map(mark => mark.id)))
  (_, fullest) = pages.max_by(((_, ids)) => ids.size) else return 0
  pages.last_where(((_, ids)) => ids == fullest)?.0 else 0
}

pub fn seek(time: Int) {
  @position = time.clamp(0, document.open.lesson.length)
  @is_playing = false
}

pub fn pause() { @is_playing = false }

pub fn play() {
  if @playhead == document.open.lesson.length {
    seek(0)
    if @question is not none { return }
  }

  @is_playing = true
}

pub fn toggle() {
  if @is_playing { pause() } else { play() }
}

pub fn change_speed() {
  @speed = if @speed < fastest { @speed * 2 } else { 1 }
}

task run {
  run while @is_playing

  var last_frame = await Window.next_frame(), ticks_due = 0.0
  loop {
    now = await Window.next_frame()
    ticks_due += min(now - last_frame, longest_frame_ms) * F64(@speed * second) / 1000.0
    last_frame = now
    ticks = ticks_due.floor().to_int() else 0
    ticks_due -= F64(ticks)
    advance(@playhead + ticks)
  }
}

fn advance(time: Int) {
  if document.open.lesson.question_between(@playhead, time) is some(question) {
    seek(question.at)
  } else if time >= document.open.lesson.length {
    seek(time)
  } else {
    @position = time
  }
}
