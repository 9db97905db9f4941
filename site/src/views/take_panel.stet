// The side panel while a take is being recorded.
import icons { Icon }
import ../rules/forecast { page_changes }
import ../rules/takes { Splice }
import ../rules/timing { clock_text }
import ../state/document
import ../state/editor
import ../words { say }
import ./tidy_panel { PageWarnings }
import ./toolbox { PalmProofButton }

pub view TakePanel(splice: Splice) {
  title = say(:take_at(clock_text(max(splice.moment, 0))))

  <section class="take" aria-label={title}>
    <h2>{title}</h2>
    <div class="row">
      <button class="primary" on.click={editor.go_to(:tidy)}>
        <Icon name={icons.check}/>{say(:keep_take)}
      </button>
      <PalmProofButton on.press={editor.discard_take()}>{say(:discard_take)}</PalmProofButton>
    </div>
    <ul>
      if splice.erasure_time(document.recording) is some(at) {
        <li>{say(:take_is_erased(clock_text(at)))}</li>
      } else {
        <li>{say(:take_stays)}</li>
      }
      if not splice.rewritten.is_empty() { <li>{say(:rewritten_hint(splice.rewritten.size))}</li> }
      for question in document.recording.questions {
        <li>"{say(:question_at(clock_text(question.at)))}: {question.text}"</li>
      }
      <PageWarnings changes={page_changes(splice.lesson, splice.kept(document.recording))}/>
    </ul>
  </section>
  <ul class="hints">
    <li><Icon name={icons.pen_line}/>{say(:take_hint)}</li>
    <li><Icon name={icons.eraser}/>{say(:own_strokes_hint)}</li>
    <li><Icon name={icons.eye_off}/>{say(:upcoming_hint)}</li>
  </ul>
}
