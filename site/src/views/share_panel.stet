// The side panel for what pupils get. The still pages that are in are also what the page prints.
import icons { Icon }
import locale
import ../rules/pages { Page, pages_of }
import ../rules/timing { clock_text }
import ../state/document
import ../state/playback
import ../state/sharing
import ../words { say }
import ./paper { Paper }

// This is about what a 2G phone connection manages.
const slow_bytes_a_second = 6000

pub view SharePanel() {
  live pages = pages_of(document.open.lesson)

  if document.open.lesson.is_empty() {
    <p class="muted">{say(:nothing_recorded)}</p>
  } else {
    <Parcel/>
    <h2 class="printed-title">{sharing.title}</h2>
    <section class="group">
      <header>
        <h2>{say(:still_pages)}</h2>
        <button
          class="small"
          disabled={not @pages.any(page => page.is_in())}
          on.click={Window.print()}
        >
          <Icon name={icons.printer}/>{say(:print)}
        </button>
      </header>
      if @pages.is_empty() { <p class="muted">{say(:no_pages)}</p> }
      <ol class="stills">
        for page in @pages key page.still.at { <StillPage page={page}/> }
      </ol>
    </section>
  }
}

view Parcel() {
  live bytes = sharing.replay().size

  <section class="parcel">
    <p>
      <b>{locale.file_size(@bytes)}</b> " "
      <span>{say(:download_time(@bytes.ceil_div(slow_bytes_a_second)))}</span>
    </p>
    <button class="primary" on.click={sharing.save_replay()}>
      <Icon name={icons.download}/>{say(:save_replay)}
    </button>
    <small class="muted">{say(:replay_hint)}</small>
  </section>
}

view StillPage(page: Page) {
  still = page.still
  time = clock_text(still.at)

  <li class.is-out={not page.is_in()}>
    <button
      class="plain sheet"
      aria-label={say(
        if page.number is some(number) { :show_page(number) } else { :show_left_out(time) }
      )}
      aria-current={playback.playhead == still.at}
      on.click={playback.seek(still.at)}
    >
      <Paper marks={still.marks}/>
    </button>
    <div class="caption">
      <b>
        {if page.number is some(number) { "{number} · {time}" } else { time }}
      </b> " "
      <span class="muted">{say(:page_reason(still.reason))}</span>
      for question in page.questions { <p>{question.text}</p> }
    </div>
    if page.questions.is_empty() {
      // It's one button either way, so that it keeps the focus.
      <button
        class="small inclusion"
        aria-label={say(if page.is_in() { :leave_out_page(time) } else { :put_back_page(time) })}
        on.click={sharing.set_page(still.at, not page.is_in())}
      >
        {say(if page.is_in() { :leave_out } else { :put_back })}
      </button>
    } else {
      <small class="muted inclusion">{say(:question_needs_page)}</small>
    }
  </li>
}
