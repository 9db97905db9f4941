// The silences and slips that the page has found, each of which takes one press to tidy.
import icons { Icon }
import ../rules/suggestions { Slip }
import ../rules/timing { Passage, clock_text }
import ../state/document
import ../state/tidying
import ../words { say, seconds_text }
import ./paper { Snippet }

pub view SuggestionList() {
  <section class="group suggestions" tabindex="-1">
    <header>
      <h2>{say(:suggestions)}</h2>
      if tidying.silences.size > 1 {
        <button class="small" on.click={tidying.cut_silences()}>
          {say(:cut_silences(tidying.silences.size))}
        </button>
      }
    </header>
    if tidying.silences.is_empty() and tidying.slips.is_empty() {
      <p class="muted">
        {say(if document.open.lesson.is_empty() { :nothing_recorded } else { :nothing_to_tidy })}
      </p>
    }
    <ul class="rows">
      for slip in tidying.slips { <SlipRow slip={slip}/> }
      for silence in tidying.silences key silence.from { <SilenceRow silence={silence}/> }
    </ul>
  </section>
}

view SlipRow(slip: Slip) {
  time = clock_text(slip.seen_at)

  <li>
    <button class="plain subject" on.click={tidying.show_slip(slip)}>
      <Snippet marks={slip.marks}/>
      <span>{say(:slip)} " " <small>{time}</small></span>
    </button>
    <button
      class="small"
      aria-label={say(:remove_slip(time))}
      on.click={tidying.remove(slip.ids())}
    >
      {say(:remove_briefly)}
    </button>
  </li>
}

view SilenceRow(silence: Passage) {
  time = clock_text(silence.from)

  <li>
    <button class="plain subject" on.click={tidying.show_passage(silence)}>
      <span class="tile"><Icon name={icons.hourglass}/></span>
      <span>{say(:silence(seconds_text(silence.length())))} " " <small>{time}</small></span>
    </button>
    <button class="small" aria-label={say(:cut_silence(time))} on.click={tidying.cut(silence)}>
      {say(:cut)}
    </button>
  </li>
}
