// Choosing the pages that pupils get, and saving the lesson as a replay for them.
import locale
import widgets/toasts
import ../rules/pages { with_page }
import ../rules/timing { Time }
import ../saving/replay { Labels, replay_of }
import ../words { say }
import ./document

pub live title = if document.open.lesson.title.is_blank() {
  say(:untitled)
} else {
  document.open.lesson.title
}

pub fn set_page(at: Time, is_in: Bool) {
  document.replace_lesson(with_page(document.open.lesson, at, is_in))
}

pub fn replay() -> Text {
  labels = Labels {
    language: locale.language(),
    title: @title,
    play: say(:play),
    pause: say(:pause),
    go_on: say(:go_on),
    speed: say(:speed),
    position: say(:playhead),
    pages: say(:still_pages),
    needs_browser: say(:needs_browser),
  }

  replay_of(document.open.lesson, labels)
}

pub fn save_replay() {
  Files.download(Files.from_bytes("{@title}.html", "text/html", replay().bytes))
  toasts.show(say(:replay_was_saved), kind: :success)
}
