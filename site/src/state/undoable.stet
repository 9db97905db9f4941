// A lesson that can be edited, with the steps that Undo and Redo go through. The open lesson is
// one of these, and so is a take's recording.
import json
import extra/undo
import ../rules/lesson { Lesson }
import ../rules/pages { with_same_pages_out }
import ../saving/packing { Packed, pack, unpack }

const most_undo_steps = 200

pub type Direction = back | forward

// `packed` is `lesson` in its saved form. A cut or a take retimes every later point and move, so
// the lessons before and after it share almost nothing. The history has them in that form, which
// is far smaller.
pub type Undoable {
  pub readonly lesson: Lesson,
  pub readonly packed: Packed,
  history: undo.History<Packed>,
}

pub fn Undoable.new(packed: Packed) -> Undoable {
  history = undo.History<Packed>.new(max_steps: most_undo_steps)
  Undoable { lesson: lesson_from(packed), packed, history }
}

fn lesson_from(packed: Packed) -> Lesson {
  unpack(packed) catch _ {
    panic("only a lesson that can be read is taken from storage or the history")
  }
}

// What an edit of the writing or the questions makes of the lesson. The same pages stay out, and
// the title stays too, even if that has changed since a gesture or a take began the edit.
pub fn Undoable.after_edit(self, take edited: Lesson) -> Lesson {
  edited.title = @lesson.title
  with_same_pages_out(@lesson, edited)
}

// Makes a step to this lesson, just as it is. Returns false, and makes none, if nothing differs.
pub fn Undoable.add_step(edit self, take next: Lesson) -> Bool {
  if next == @lesson { return false }

  // A browser keeps text in the tiny pieces that it was built from, so this reads it back in one.
  packed = json.try_decode<Packed>(json.encode(pack(next))) else panic("it's proved to read back")
  @history.record(replace(edit @packed, packed))
  @lesson = next
  true
}

pub fn Undoable.can_step(self, direction: Direction) -> Bool {
  match direction {
    :back => @history.can_undo()
    :forward => @history.can_redo()
  }
}

// Undoes or redoes a step. Returns false if there's none.
pub fn Undoable.step(edit self, direction: Direction) -> Bool {
  has_stepped = match direction {
    :back => @history.undo(edit @packed)
    :forward => @history.redo(edit @packed)
  }

  if has_stepped { @lesson = lesson_from(@packed) }
  has_stepped
}
