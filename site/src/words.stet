// Everything that the page says.
import locale
import messages
import ./rules/stills { Reason }
import ./rules/stroke { Ink }
import ./rules/timing { clock_text, second }
import ./state/stage { Stage }

pub table Say                      | text: Literal? {
  app_name                         | `Lesson Tidier`
  sample_title                     | `Pythagoras’ theorem`
  sample_first_question            | `If c² is 25, how long is c?`
  sample_second_question           | `How high up the wall does the ladder reach?`
  board(strokes: Int)              | `{strokes, plural, =0 {An empty board} one {A board with # stroke} other {A board with # strokes}}`
  play                             | `Play`
  pause                            | `Pause`
  go_on                            | `Go on`
  speed                            | `Speed`
  playhead                         | `Position in the lesson`
  lesson_title                     | `Lesson title`
  untitled                         | `Untitled lesson`
  undo                             | `Undo`
  redo                             | `Redo`
  unreadable                       | `The lesson that was saved in this browser couldn’t be read, so this is the sample.`
  leave_unsaved                    | `This browser hasn’t saved your latest work. To keep it, save the replay, under Share. Leave anyway?`
  unsaved_was_replaced             | `Another tab’s lesson has replaced one that this browser hadn’t saved.`
  bring_back                       | `Bring it back`
  go_to_question(time: Text)       | `Go to the question at {time}`
  seconds(number: Text)            | `{number} s`
  cancel                           | `Cancel`
  cut_hint                         | `Drag along the timeline to cut a slow passage.`
  choose_passage                   | `Or start from the playhead.`
  chosen_passage                   | `Chosen passage`
  strokes_appear(count: Int)       | `{count, plural, =0 {No new writing will appear.} one {# stroke will appear at once.} other {# strokes will appear at once.}}`
  strokes_vanish(count: Int)       | `{count, plural, one {# stroke is} other {# strokes are}} written and erased inside it, and will never be seen.`
  strokes_cut_short(count: Int)    | `{count, plural, one {# stroke is finished and erased inside it, so its end} other {# strokes are finished and erased inside it, so their ends}} will never be seen.`
  strokes_join_pages(count: Int)   | `{count, plural, one {# stroke that’s} other {# strokes that are}} on no still page now will be put on one.`
  strokes_leave_pages(count: Int)  | `{count, plural, one {# stroke} other {# strokes}} will no longer be on any still page.`
  questions_stay(count: Int)       | `{count, plural, one {# question stays, with its writing.} other {# questions stay, with their writing.}}`
  start_here                       | `Start at playhead`
  end_here                         | `End at playhead`
  cut_time(time: Text)             | `Cut {time}`
  time_was_cut(time: Text)         | `{time} cut. The board after it is unchanged.`
  remove_hint                      | `Click a stroke on the board, or drag a box round several, to remove a mistake.`
  chosen_strokes(count: Int)       | `{count, plural, one {# stroke} other {# strokes}}`
  written_at(time: Text)           | `Written at {time}.`
  moved_later                      | `Later moves go too. Other strokes still move.`
  erased_later                     | `The later erasure goes too. Other strokes are still erased.`
  seen_at_questions(count: Int)    | `On the board at {count, plural, one {# question, which} other {# questions, which}} may need it.`
  remove                           | `Remove everywhere`
  strokes_were_removed(count: Int) | `{count, plural, one {# stroke} other {# strokes}} removed from the whole lesson.`
  record_here                      | `Record here`
  rewrite                          | `Rewrite`
  take_at(time: Text)              | `A take at {time}`
  take_is_erased(time: Text)       | `What you leave on the board will be erased at {time}.`
  take_stays                       | `What you leave on the board will stay to the end.`
  keep_take                        | `Keep`
  discard_take                     | `Discard`
  take_hint                        | `Start writing, and the take starts with you. The rest of the lesson waits for it.`
  own_strokes_hint                 | `Move, Eraser and Wipe touch only what you write in this take.`
  upcoming_hint                    | `Faint writing is still to come, so leave room for it. Pupils don’t see it early.`
  rewritten_hint(count: Int)       | `{count, plural, one {The dotted stroke goes} other {The # dotted strokes go}} from the whole lesson if you keep what you record.`
  suggestions                      | `Worth a look`
  nothing_recorded                 | `Nothing has been recorded yet.`
  nothing_to_tidy                  | `No long waits or quick erasures are left.`
  slip                             | `Quickly erased`
  remove_briefly                   | `Remove`
  remove_slip(time: Text)          | `Remove the writing that’s erased at {time}`
  silence(length: Text)            | `{length} of waiting`
  cut                              | `Cut`
  cut_silence(time: Text)          | `Cut the waiting at {time}`
  cut_silences(count: Int)         | `{count, plural, other {Cut all # waits}}`
  questions                        | `Question pauses`
  no_questions                     | `None yet. Move the playhead to where pupils should stop and think.`
  add_question                     | `Add here`
  reword_question(time: Text)      | `Reword the question at {time}`
  delete_question(time: Text)      | `Delete the question at {time}`
  question_at(time: Text)          | `Question at {time}`
  question_text                    | `What should pupils think about?`
  question_hint                    | `The replay waits here, and all that’s on the board will be on a still page.`
  usual_question                   | `Any questions so far?`
  keep_question                    | `Keep question`
  stages                           | `Stages`
  stage(stage: Stage)              | `{stage, select, record {Record} tidy {Tidy} other {Share}}`
  start_recording                  | `Start`
  start_writing                    | `Start writing, and the recording starts with you.`
  tools                            | `Tools`
  ink(ink: Ink)                    | `{ink, select, blue {Blue pen} black {Black pen} red {Red pen} green {Green pen} other {Highlighter}}`
  mover                            | `Move`
  eraser                           | `Eraser`
  wipe                             | `Wipe the board`
  ask                              | `Ask a question`
  pen_hint                         | `Write with a stylus, a finger or the mouse.`
  mover_hint                       | `To move writing, drag a stroke, or box several and drag the box.`
  eraser_hint                      | `Pupils see what you erase. To hide a mistake altogether, remove it under Tidy.`
  hurry_hint                       | `Take your time. You can cut the slow parts afterward.`
  adds_to_end                      | `What you record goes at the end of this lesson.`
  still_pages                      | `Still pages`
  no_pages                         | `There are none, since the board ends blank and had no big erasure.`
  page_reason(reason: Reason)      | `{reason, select, big_erasure {Before a big erasure} question {Kept for a question} other {The last board}}`
  show_page(number: Int)           | `Show page {number}`
  show_left_out(time: Text)        | `Show the page at {time}, which is left out`
  leave_out                        | `Leave out`
  leave_out_page(time: Text)       | `Leave out the page at {time}`
  put_back                         | `Put back`
  put_back_page(time: Text)        | `Put back the page at {time}`
  question_needs_page              | `A page with a question can’t be left out.`
  print                            | `Print`
  download_time(seconds: Int)      | `about {seconds} s to fetch on 2G`
  save_replay                      | `Save the replay`
  replay_hint                      | `It’s one file, with the player and the still pages inside. It plays in a browser with no connection.`
  replay_was_saved                 | `The replay is in your downloads. Send it to your pupils like any file.`
  needs_browser                    | `To see the lesson, open this file in a web browser.`
  new_lesson                       | `New lesson`
  open_replay                      | `Open a replay`
  open_sample                      | `Open the sample lesson`
  more                             | `More`
  not_a_replay(name: Text)         | `“{name}” isn’t a replay that this page can open.`
  replace_question                 | `Replace this lesson?`
  replace_detail                   | `This browser keeps one lesson at a time. To come back to this one, save its replay first, under Share.`
  replace                          | `Replace it`
  shortcuts                        | `Keyboard shortcuts`
  close                            | `Close`
  start_or_pause                   | `Start or pause`
  step_back                        | `Back a second`
  step_forward                     | `Forward a second`
  previous_stroke                  | `Choose the previous stroke`
  next_stroke                      | `Choose the next stroke`
  take_out                         | `Cut or remove what’s chosen`
  rewrite_chosen                   | `Rewrite the chosen strokes`
  deselect                         | `Choose nothing`
  other_language                   | `Українська`
  key_moved                        | `moved`
  key_erased                       | `erased`
  key_waiting                      | `waiting`
  start_afresh                     | `Or start a new lesson.`
  go_tidy                          | `Done. Tidy it up`
}

pub Say is translated

// Writes a length of time, as in "2.5 s" or "1:30".
pub fn seconds_text(ticks: Int) -> Text {
  if ticks >= 60 * second { return clock_text(ticks) }
  say(
    :seconds(locale.number(F64(ticks) / F64(second), max_decimals: if ticks < 10 { 2 } else { 1 }))
  )
}
