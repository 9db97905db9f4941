// The keyboard's shortcuts, which depend on the stage.
import widgets/shortcuts { Command }
import ../rules/gesture { Tool }
import ../rules/stroke { Ink }
import ../rules/timing { second }
import ../words { say }
import ./editor
import ./playback
import ./recorder
import ./tidying

pub type Order =
  | undo
  | redo
  | ask
  | help
  | start_or_pause
  | tool(Tool)
  | step(ticks: Int)
  | start_here
  | end_here
  | next_stroke(is_forward: Bool)
  | take_out
  | deselect
  | record_here
  | rewrite

var listener = shortcuts.Listener()
pub var shows_help = false

pub live commands = match editor.desk {
  :record => recording_commands() + common_commands()
  :tidy => playing_commands() + tidying_commands() + common_commands()
  :share => playing_commands() + common_commands()
}

fn common_commands() -> List<Command<Order>> {
  [
    Command { id: :ask, label: say(:ask), keys: "q" },
    Command { id: :undo, label: say(:undo), keys: "mod+z" },
    Command { id: :redo, label: say(:redo), keys: "mod+shift+z" },
    Command { id: :help, label: say(:shortcuts), keys: "?" },
  ]
}

fn recording_commands() -> List<Command<Order>> {
  pens = Ink.all.map(ink => Command {
    id: Order.tool(:pen(ink)),
    label: say(:ink(ink)),
    keys: "{Int(ink) + 1}",
  })

  pens + [
    Command { id: :tool(:mover), label: say(:mover), keys: "m" },
    Command { id: :tool(:eraser), label: say(:eraser), keys: "e" },
    Command { id: :start_or_pause, label: say(:start_or_pause), keys: "space" },
  ]
}

fn playing_commands() -> List<Command<Order>> {
  [
    Command { id: :start_or_pause, label: say(:start_or_pause), keys: "space" },
    Command { id: :step(-second), label: say(:step_back), keys: "left" },
    Command { id: :step(second), label: say(:step_forward), keys: "right" },
  ]
}

fn tidying_commands() -> List<Command<Order>> {
  [
    Command { id: :start_here, label: say(:start_here), keys: "i" },
    Command { id: :end_here, label: say(:end_here), keys: "o" },
    Command { id: :next_stroke(false), label: say(:previous_stroke), keys: "p" },
    Command { id: :next_stroke(true), label: say(:next_stroke), keys: "n" },
    Command { id: :take_out, label: say(:take_out), keys: "x" },
    Command { id: :record_here, label: say(:record_here), keys: "r" },
    Command { id: :rewrite, label: say(:rewrite_chosen), keys: "w" },
    Command { id: :deselect, label: say(:deselect), keys: "escape" },
  ]
}

pub fn show_help(is_shown: Bool) { @shows_help = is_shown }

pub fn press(event: KeyEvent) {
  // A control that has the focus keeps the keys that work it.
  if event.key is " " | "ArrowLeft" | "ArrowRight" and not event.target_is_self { return }
  if editor.desk == :tidy and event.key is "Delete" | "Backspace" and not event.in_text_field {
    obey(:take_out)
  }

  if @listener.press(in_latin(event), @commands) is some(order) { obey(order) }
}

// On a Ukrainian keyboard, a key stands for the Latin letter that's printed on it too.
fn in_latin(event: KeyEvent) -> KeyEvent {
  letter = event.code.strip_prefix("Key") else return event
  if event.key.is_ascii() { event } else { KeyEvent { ..event, key: letter.lower_ascii() } }
}

fn obey(order: Order) {
  match order {
    :undo => editor.undo()
    :redo => editor.redo()
    :ask => editor.ask()
    :help => @shows_help = true
    :start_or_pause => if editor.desk == :record { recorder.toggle() } else { playback.toggle() }
    :tool(tool) => recorder.choose_tool(tool)
    :step(ticks) => playback.seek(playback.playhead + ticks)
    :start_here => tidying.start_passage_here()
    :end_here => tidying.end_passage_here()
    :next_stroke(is_forward) => tidying.choose_next_stroke(is_forward)
    :take_out => tidying.take_out_chosen()
    :deselect => tidying.clear()
    :record_here => editor.record_here()
    :rewrite => editor.rewrite()
  }
}
