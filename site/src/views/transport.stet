// The controls that play the lesson.
import icons { Icon }
import ../rules/timing { clock_text }
import ../state/document
import ../state/playback
import ../words { say }
import ./timeline { Legend }

pub view Transport() {
  <div class="transport">
    <button
      class="primary play"
      disabled={document.open.lesson.length == 0}
      on.click={playback.toggle()}
    >
      if playback.is_playing {
        <Icon name={icons.pause}/> {say(:pause)}
      } else {
        <Icon name={icons.play}/> {say(:play)}
      }
    </button>
    <span class="clock" role="timer">
      <b>{clock_text(playback.playhead)}</b> " / {clock_text(document.open.lesson.length)}"
    </span>
    <button
      class="ghost small"
      aria-label={say(:speed)}
      data-tip={say(:speed)}
      on.click={playback.change_speed()}
    >
      "{playback.speed}×"
    </button>
    if playback.question is some(question) {
      <div class="asking" role="status">
        <p>{question.text}</p>
        if question.at < document.open.lesson.length {
          <button class="small" on.click={playback.play()}>{say(:go_on)}</button>
        }
      </div>
    } else {
      <Legend/>
    }
  </div>
}
