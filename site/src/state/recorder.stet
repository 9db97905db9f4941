// Recording, which adds to the end of the lesson or of a take. The clock starts by itself at the
// first touch.
import ../rules/erasures { earliest_erasing }
import ../rules/geometry { Spot }
import ../rules/gesture { Gesture, Tool }
import ../rules/timing { Time, second }
import ./document

// Recording begins this long after what's already there, so that the two don't run together.
const lead_in = second / 2

// The lesson's time was `from` when the device's clock read `since`.
data Run { from: Time, since: MonotonicTime }

pub var tool = Tool.pen(:blue)
pub var gesture: Gesture? = none
var held: List<Int> = []
var run: Run? = none
var shown_time: Time = 0

// Where the recording ended when the clock was last started.
var stopped_at: Time = 0

pub live is_running = @run is not none
pub live time = if @is_running { @shown_time } else { document.recording.length }
pub live board = @gesture?.board() else document.recording.board_at(document.recording.length)
pub live chosen: List<Int> = @gesture?.chosen else @held

task show_time {
  run while @is_running

  loop {
    await sleep(200ms)
    @shown_time = now()
  }
}

// Starts the clock if it isn't running.
fn now() -> Time {
  current = @run else Run { from: document.recording.length + lead_in, since: Clock.monotonic() }
  if @run is none {
    (@shown_time, @stopped_at) = (current.from, document.recording.length)
  }

  @run = current
  current.from + (Clock.monotonic() - current.since).ms() * second / 1000
}

// An erasure that follows a stop can be ahead of the clock, which then goes on from there.
fn catch_up() {
  recorded = @gesture?.time() else document.recording.length
  if recorded > now() { @run = Run { from: recorded, since: Clock.monotonic() } }
}

pub fn toggle() {
  if @is_running { stop() } else { _ = now() }
}

// Any wait since the last action isn't kept.
pub fn stop() {
  release()
  abandon()
}

// Stops without saving the gesture that's under way.
pub fn abandon() {
  @gesture = none
  @run = none
  @held = []
}

pub fn choose_tool(choice: Tool) {
  release()
  @tool = choice
  @held = []
}

pub fn press(spot: Spot) {
  release()
  at = now()
  erases_from = earliest_erasing(document.recording, @stopped_at)
  @gesture = Gesture(document.recording, @tool, @held, spot, at, erases_from: erases_from)
  catch_up()
}

pub fn drag(spot: Spot) {
  if @gesture is none { return }
  at = now()
  if edit @gesture is some(current) { current.follow(spot, at) }
  catch_up()
}

pub fn release() {
  finished = @gesture.take() else return
  @held = finished.chosen
  document.extend_recording(finished.finish(now()))
}

pub fn wipe() {
  release()
  if @board.is_empty() { return }
  var lesson = document.recording
  at = max(now(), lesson.length + 1)
  lesson.erase(@board.map(mark => mark.id), max(at, earliest_erasing(lesson, @stopped_at)))
  @held = []
  document.extend_recording(lesson)
  catch_up()
}
