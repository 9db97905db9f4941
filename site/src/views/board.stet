// The large board, and what the pointer does on it.
import ../state/document
import ../state/playback
import ../state/tidying
import ./paper { Halos, Paper }

pub view TidyBoard() {
  live marks = document.lesson.board_at(playback.playhead)

  <Paper id="board" marks={@marks}>
    if tidying.forecast is some(forecast) { <Halos marks={@marks} ids={forecast.appearing}/> }
  </Paper>
}
