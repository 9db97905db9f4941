// Putting another lesson in place of the one that's open.
import widgets/dialog
import widgets/toasts
import ../rules/lesson { Lesson }
import ../saving/replay { lesson_in }
import ../words { say }
import ./document
import ./editor
import ./recorder

pub fn start_blank() { replace_with(Lesson()) }

pub fn open_sample() { replace_with(document.sample()) }

pub action open_replay(file: File) {
  skip if running

  text = await Files.read_text(file) else ""
  lesson = lesson_in(text) catch _ {
    toasts.show(say(:not_a_replay(Files.name(file))), kind: :error)
    return
  }

  replace_with(lesson)
}

// Undo can bring the old lesson back, but only until the page is closed, so this asks first.
action replace_with(lesson: Lesson) {
  skip if running

  recorder.stop()
  has_work = document.has_take_actions
    or (not document.open.lesson.is_empty() and document.open.lesson != document.sample())
  if has_work and not await is_sure() { return }
  editor.open(lesson)
}

fn is_sure() -> Bool {
  await dialog.confirm(
    say(:replace_question),
    detail: say(:replace_detail),
    accept: say(:replace),
    decline: say(:cancel),
    is_destructive: true,
  )
}
