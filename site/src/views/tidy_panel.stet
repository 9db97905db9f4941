// The side panel while a lesson is being tidied.
import icons { Icon }
import ../rules/forecast { Biography, Forecast, PageChanges }
import ../rules/timing { Passage, clock_text }
import ../state/document
import ../state/editor
import ../state/tidying
import ../words { say, seconds_text }
import ./paper { Snippet }
import ./question_list { QuestionList }
import ./suggestion_list { SuggestionList }

pub view TidyPanel() {
  if tidying.passage is some(passage) and tidying.forecast is some(forecast) {
    <CutCard passage={passage} forecast={forecast}/>
  } else if tidying.biography is some(biography) {
    <RemovalCard biography={biography}/>
  } else {
    <Hints/>
  }
  <button on.click={editor.record_here()}><Icon name={icons.pen_line}/>{say(:record_here)}</button>
  <SuggestionList/>
  <QuestionList/>
}

view Hints() {
  <ul class="hints">
    <li>
      <Icon name={icons.scissors}/>
      <span>
        {say(:cut_hint)} " "
        <button
          class="link"
          disabled={document.open.lesson.length == 0}
          on.click={tidying.choose_passage_here()}
        >
          {say(:choose_passage)}
        </button>
      </span>
    </li>
    <li><Icon name={icons.mouse_pointer_click}/><span>{say(:remove_hint)}</span></li>
  </ul>
}

view CutCard(passage: Passage, forecast: Forecast) {
  <section class="choice" aria-label={say(:chosen_passage)}>
    <h2>"{clock_text(passage.from)} – {clock_text(passage.to)}"</h2>
    <ul>
      <li>{say(:strokes_appear(forecast.appearing.size))}</li>
      if forecast.vanishing > 0 {
        <li class="danger">{say(:strokes_vanish(forecast.vanishing))}</li>
      }
      if forecast.cut_short > 0 {
        <li class="danger">{say(:strokes_cut_short(forecast.cut_short))}</li>
      }
      <PageWarnings changes={tidying.changes_to_pages}/>
      if forecast.questions > 0 { <li>{say(:questions_stay(forecast.questions))}</li> }
    </ul>
    <div class="row">
      <button class="small" on.click={tidying.start_passage_here()}>{say(:start_here)}</button>
      <button class="small" on.click={tidying.end_passage_here()}>{say(:end_here)}</button>
    </div>
    <div class="row">
      <button class="danger" on.click={tidying.take_out_chosen()}>
        <Icon name={icons.scissors}/> {say(:cut_time(seconds_text(passage.length())))}
      </button>
      <button class="ghost" on.click={tidying.clear()}>{say(:cancel)}</button>
    </div>
  </section>
}

view RemovalCard(biography: Biography) {
  <section class="choice" aria-label={say(:chosen_strokes(biography.marks.size))}>
    <div class="row">
      <Snippet marks={biography.marks}/><h2>{say(:chosen_strokes(biography.marks.size))}</h2>
    </div>
    <ul>
      <li>{say(:written_at(clock_text(biography.life.from)))}</li>
      if biography.is_moved { <li>{say(:moved_later)}</li> }
      if biography.is_erased { <li>{say(:erased_later)}</li> }
      <PageWarnings changes={tidying.changes_to_pages}/>
      if biography.questions > 0 {
        <li class="danger">{say(:seen_at_questions(biography.questions))}</li>
      }
    </ul>
    <div class="row">
      <button class="danger" on.click={tidying.take_out_chosen()}>
        <Icon name={icons.trash_2}/>{say(:remove)}
      </button>
      <button on.click={editor.rewrite()}>{say(:rewrite)}</button>
      <button class="ghost" on.click={tidying.clear()}>{say(:cancel)}</button>
    </div>
  </section>
}

pub view PageWarnings(changes: PageChanges) {
  if not changes.put_on.is_empty() {
    <li class="danger">{say(:strokes_join_pages(changes.put_on.size))}</li>
  }
  if not changes.taken_off.is_empty() {
    <li class="danger">{say(:strokes_leave_pages(changes.taken_off.size))}</li>
  }
}
