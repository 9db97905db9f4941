// Saving the lesson as a replay for pupils.
import locale
import widgets/toasts
import ../saving/replay { Labels, replay_of }
import ../words { say }
import ./document

pub live title = if document.lesson.title.is_blank() {
  say(:untitled)
} else {
  document.lesson.title
}

pub fn replay() -> Text {
  labels = Labels {
    language: locale.language(),
    title: @title,
    play: say(:play),
    pause: say(:pause),
    go_on: say(:go_on),
    speed: say(:speed),
    position: say(:playhead),
    pages: say(:still_pages),
    needs_browser: say(:needs_browser),
  }

  replay_of(document.lesson, labels)
}

pub fn save_replay() {
  Files.download(Files.from_bytes("{@title}.html", "text/html", replay().bytes))
  toasts.show(say(:replay_was_saved), kind: :success)
}
