// The side panel while a lesson is being recorded.
import icons { Icon }
import ../state/document
import ../state/editor
import ../state/opening
import ../words { say }

pub view RecordPanel() {
  <ul class="hints">
    <li><Icon name={icons.pen_line}/>{say(:pen_hint)}</li>
    <li><Icon name={icons.move}/>{say(:mover_hint)}</li>
    <li><Icon name={icons.eraser}/>{say(:eraser_hint)}</li>
    <li><Icon name={icons.hourglass}/>{say(:hurry_hint)}</li>
  </ul>
  if not document.open.lesson.is_empty() {
    <button class="primary" on.click={editor.go_to(:tidy)}>{say(:go_tidy)}</button>
    <p class="muted">
      {say(:adds_to_end)} " "
      <button class="link" on.click={opening.start_blank()}>{say(:start_afresh)}</button>
    </p>
  }
}
