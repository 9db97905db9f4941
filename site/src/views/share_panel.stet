// The side panel for what pupils get. Its still pages are also what the page prints.
import icons { Icon }
import locale
import ../rules/lesson { Question }
import ../rules/stills { Still, questions_under, stills_of }
import ../rules/timing { clock_text }
import ../state/document
import ../state/playback
import ../state/sharing
import ../words { say }
import ./paper { Paper }

// This is about what a 2G phone connection manages.
const slow_bytes_a_second = 6000

pub view SharePanel() {
  live stills = stills_of(document.lesson)

  if document.lesson.is_empty() {
    <p class="muted">{say(:nothing_recorded)}</p>
  } else {
    <Parcel/>
    <h2 class="printed-title">{sharing.title}</h2>
    <section class="group">
      <header>
        <h2>{say(:still_pages)}</h2>
        <button class="small" disabled={@stills.is_empty()} on.click={Window.print()}>
          <Icon name={icons.printer}/>{say(:print)}
        </button>
      </header>
      if @stills.is_empty() { <p class="muted">{say(:no_pages)}</p> }
      <ol class="stills">
        for i, still in @stills {
          <StillPage
            number={i + 1}
            still={still}
            questions={questions_under(document.lesson, @stills, i)}
          />
        }
      </ol>
    </section>
  }
}

view Parcel() {
  live bytes = sharing.replay().size

  <section class="parcel">
    <p>
      <b>{locale.file_size(@bytes)}</b> " "
      <span>{say(:download_time(@bytes.ceil_div(slow_bytes_a_second)))}</span>
    </p>
    <button class="primary" on.click={sharing.save_replay()}>
      <Icon name={icons.download}/>{say(:save_replay)}
    </button>
    <small class="muted">{say(:replay_hint)}</small>
  </section>
}

view StillPage(number: Int, still: Still, questions: [Question]) {
  <li>
    <button
      class="plain sheet"
      aria-label={say(:show_page(number))}
      aria-current={playback.playhead == still.at}
      on.click={playback.seek(still.at)}
    >
      <Paper marks={still.marks}/>
    </button>
    <div class="caption">
      <b>"{number} · {clock_text(still.at)}"</b> " "
      <span class="muted">{say(:page_reason(still.reason))}</span>
      for question in questions { <p>{question.text}</p> }
    </div>
  </li>
}
