// The large board while a lesson is being tidied, where a click or a box chooses strokes.
import ../rules/geometry { Area, Spot }
import ../rules/picking { picked_by }
import ../state/playback
import ../state/pointers
import ../state/tidying
import ./paper { Halos, Marquee, Paper, spot_under }

data Drag { pointer: Int, from: Spot, to: Spot }

pub view TidyBoard() {
  var drag: Drag? = none

  fn press(event: PointerEvent) {
    if not pointers.admit(event, @drag?.pointer) { return }
    playback.pause()
    @drag = Drag { pointer: event.id, from: spot_under(event), to: spot_under(event) }
  }

  fn follow(event: PointerEvent) {
    if edit @drag is some(held) and held.pointer == event.id { held.to = spot_under(event) }
  }

  fn release(event: PointerEvent) {
    held = @drag else return
    if held.pointer != event.id { return }
    @drag = none
    tidying.toggle_strokes(picked_by(playback.board, held.from, held.to))
  }

  <Paper
    id="board"
    class="picking"
    marks={playback.board}
    on.pointerdown={press(event)}
    on.pointermove={follow(event)}
    on.pointerup={release(event)}
    on.pointercancel={if @drag?.pointer == event.id { @drag = none }}
    on.touchmove={pointers.prevent_fling(event)}
  >
    if tidying.forecast is some(forecast) {
      <Halos marks={playback.board} ids={forecast.appearing}/>
    }
    <Halos marks={playback.board} ids={tidying.strokes} is_doomed={true}/>
    if @drag is some(drag) { <Marquee area={Area.between(drag.from, drag.to)}/> }
  </Paper>
}
