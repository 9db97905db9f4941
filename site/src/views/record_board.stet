// The large board while a lesson or a take is being recorded.
import ../rules/gesture { handle_margin }
import ../rules/picking { area_of }
import ../state/document
import ../state/pointers
import ../state/recorder
import ../words { say }
import ./paper { Ghosts, Halos, Line, Marquee, Paper, spot_under }

pub view RecordBoard() {
  var pointer = 0
  live marks = recorder.board
  live older = document.splice?.board() else []
  live upcoming = document.splice?.upcoming() else []
  live replaced = document.splice?.replaced() else []

  fn press(event: PointerEvent) {
    holder: Int? = if recorder.gesture is none { none } else { @pointer }
    if not pointers.admit(event, holder) { return }

    // A stylus only takes over from a palm, whose mark isn't wanted.
    if holder is some(id) and id != event.id { recorder.abandon() }
    @pointer = event.id
    recorder.press(spot_under(event))
  }

  fn release(event: PointerEvent) {
    if event.id == @pointer { recorder.release() }
  }

  <Paper
    id="board"
    class="recording"
    class.moving={recorder.tool == :mover}
    class.erasing={recorder.tool == :eraser}
    marks={@marks}
    older={@older}
    on.pointerdown={press(event)}
    on.pointermove={if event.id == @pointer { recorder.drag(spot_under(event)) }}
    on.pointerup={release(event)}
    on.pointercancel={release(event)}
    on.touchmove={pointers.prevent_fling(event)}
  >
    <Halos marks={@marks} ids={recorder.chosen}/>
    if recorder.gesture?.box() is some(box) {
      <Marquee area={box}/>
    } else if area_of(@marks, recorder.chosen) is some(area) {
      <Marquee area={area.grown(handle_margin)}/>
    }
    if recorder.gesture?.wet_ink() is some(mark) { <Line mark={mark}/> }
  </Paper>
  if document.has_take { <Ghosts upcoming={@upcoming} replaced={@replaced}/> }
  if @marks.is_empty() and not recorder.is_running and not document.has_take {
    <p class="invitation">{say(:start_writing)}</p>
  }
}
