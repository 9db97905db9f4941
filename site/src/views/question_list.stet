import icons { Icon }
import widgets/dialog
import ../rules/lesson { Question }
import ../rules/timing { clock_text }
import ../state/asking
import ../state/document
import ../state/playback
import ../words { say }

pub view QuestionList() {
  <section class="group questions" tabindex="-1">
    <header>
      <h2>{say(:questions)}</h2>
      <button class="small" on.click={asking.begin(playback.playhead)}>
        <Icon name={icons.plus}/>{say(:add_question)}
      </button>
    </header>
    if document.open.lesson.questions.is_empty() { <p class="muted">{say(:no_questions)}</p> }
    <ul class="rows">
      for question in document.open.lesson.questions { <QuestionRow question={question}/> }
    </ul>
  </section>
}

view QuestionRow(question: Question) {
  time = clock_text(question.at)

  <li>
    <button class="plain subject" on.click={playback.seek(question.at)}>
      <span class="tile time">{time}</span> " " <span>{question.text}</span>
    </button>
    <button
      class="ghost icon small"
      aria-label={say(:reword_question(time))}
      on.click={asking.begin(question.at)}
    >
      <Icon name={icons.pencil}/>
    </button>
    <button
      class="ghost icon small"
      aria-label={say(:delete_question(time))}
      on.click={asking.delete(question.at)}
    >
      <Icon name={icons.x}/>
    </button>
  </li>
}

pub view QuestionDialog(draft: Question) {
  var text = draft.text

  title = say(:question_at(clock_text(draft.at)))

  <dialog.AlertDialog aria-label={title} on.close={asking.cancel()}>
    <form on.submit={asking.finish(@text)}>
      <h2>{title}</h2>
      <label>
        {say(:question_text)}
        <input autofocus maxlength="200" placeholder={say(:usual_question)} value={edit @text}/>
      </label>
      <p class="muted">{say(:question_hint)}</p>
      <footer>
        <button type="button" on.click={asking.cancel()}>{say(:cancel)}</button>
        <button class="primary">{say(:keep_question)}</button>
      </footer>
    </form>
  </dialog.AlertDialog>
}
