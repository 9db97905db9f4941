# Whiteboard Lesson Tidier

This is an editor, in a web page, in which a teacher records a handwritten lesson, tidies it, and
saves it as one small file for pupils on weak connections. She can cut a slow passage, or remove a
mistake from the lesson's whole history, without losing writing that the lesson needs later. Pupils
get a replay that pauses for her questions, and still pages to keep as notes.

The editor has no server, records no sound, and is in English and Ukrainian. It's written in Stet,
whose web pages are experimental. It has been tried only in Chromium and on no real tablet, and no
native speaker has checked the Ukrainian.

## Try it

Run this in the project's folder, and open http://127.0.0.1:8080.

    stet run

A first visit opens a sample lesson on Pythagoras' theorem, which lasts 1:55. If you've been here
before, choose "Open the sample lesson" from the More menu (⋯).

1. Under "Worth a look", click "Quickly erased 0:47". The board shows a wrong "6 +" that the teacher
   rubbed out. Press "Remove everywhere", and it's as if she had never written it.
2. Press "Cut all 3 waits". The lesson now lasts 1:21, and has lost no writing.
3. Go to the Share tab, which lists four still pages, and press "Save the replay".
4. Open the download, `Pythagoras’ theorem.html`. It's about 14 kB, and plays with no network.

To make your own, press "New lesson". You write it in the Record tab, mend it in Tidy, and save or
print it in Share. Press `?` for the keys.

To publish the editor, run `stet release`. That writes the site to site/dist, which works from any
folder of any static host.

## The rules

A *stroke* is one line of the pen, from when it touches until it lifts. A *board* is the writing
that shows at one moment. A *page* is a still page, which is a picture of one board. A *take* is a
recording that goes into the middle of the lesson. The lesson's clock counts in *ticks*, which are
hundredths of a second.

**What's in bold is proved** for every lesson, whenever the code gives an answer, and the link
beside it leads to the claims. No other rule is proved, and [What's only tested](#whats-only-tested)
says how the rest is checked. Each subject ends with its limits.

### Recording

In Record, the teacher writes, moves and erases. The clock starts at her first touch, and each
action goes at the end of the lesson. A wait after the last action isn't kept. Pause, a question,
Undo, Redo, leaving Record and a reload all stop the clock. No toast covers the board while she
records.

- **A board has just the strokes that have been begun and not erased, once each. Each has its own
  ink and the points written so far, where its latest move put them.**
  ([lesson.stet](site/src/rules/lesson.stet), [stroke.stet](site/src/rules/stroke.stet))
- **Recording changes only the strokes that it acts on, and no earlier board. A new stroke goes on
  top, and erasing takes all the strokes that it's given. A move shifts each stroke as a whole,
  unless some of it would leave the board, which no stroke ever does.**
  ([recording.stet](site/src/rules/recording.stet), [stroke.stet](site/src/rules/stroke.stet))

Limits:

- Writing, moving and erasing single strokes need a pointer, wherever she records. All the rest of
  Tidy and Share can be done with the keyboard.
- Once a stylus has touched a board or the timeline's strip, a touch is taken to be a palm until the
  next reload. It's then ignored on the boards of Record and Tidy, on the strip, on Wipe the board
  and on a take's Discard. The other buttons and the slider always take a finger, so a palm that
  touches Eraser changes the tool.

### Questions

A question is a pause at which the replay waits for the pupil.

- **Adding a question loses no other, and changes no stroke. It lands at the moment that it's given,
  or at the next free tick.** ([questions.stet](site/src/rules/questions.stet))
- While she records, a question comes at her last action, since a wait before it isn't kept. One
  that's asked straight after another comes a tick later.
- Elsewhere it goes at the playhead, and adding one where there's one already opens that for
  rewording. Rewording or deleting a question leaves the others as they were.

Limit:

- A question that's added in the middle of a stroke goes to the stroke's end, even if a cut has
  joined that end to the clearing of the board. It's then asked about the cleared board. Add it
  before the stroke instead.

### Cutting time and removing strokes

In Tidy, she drags along the timeline to choose a passage to cut, or clicks or boxes strokes to
remove them from the whole lesson. A *preview* beside the board says what the edit will do.

- **Cutting time never changes what's on the board after the cut, or before it. Every question is
  kept, even inside the cut, with its words and the board that it had.**
  ([cutting.stet](site/src/rules/cutting.stet))
- Writing that's made inside a cut, and outlasts it, appears at once. **The preview misses no such
  stroke.** ([forecast.stet](site/src/rules/forecast.stet))
- Writing that's both made and erased inside a cut is gone from the replay and the pages, unless a
  question shows it. The preview says so before the cut is made.
- **Removing a stroke removes the later actions on that stroke alone. At every moment the board
  lacks that stroke and is otherwise the same. Every other stroke keeps its moves and its erasure,
  even those that the two shared.** ([removal.stet](site/src/rules/removal.stet))
- A removal leaves the stroke's time as a wait, which can then be cut. The preview warns if a
  question shows that stroke.

Limit:

- A stroke stays chosen when the playhead leaves its board, and is removed or rewritten with the
  others that are chosen. The preview counts it.

### Erasures and still pages

An eraser takes strokes one at a time, so the editor groups them. An *erasure* is a run of erasing
with no writing in it, and no rest of over five seconds. It's a *wipe* if it takes at least three
strokes that make up at least half of the board. It's *big* if it's a wipe, or takes at least twelve
strokes.

- **Only writing or a long rest splits an erasure in two.**
  ([erasures.stet](site/src/rules/erasures.stet)) A rest of over five seconds always does, which
  keeps an earlier mistake off a wipe's page.
- Stopping the clock also ends an erasure. If she erases again before she writes, the lesson keeps
  at least 5.01 s between the two.
- **Each page is the true board of its moment, and the pages are in order.**
  ([stills.stet](site/src/rules/stills.stet))
- **Each big erasure has a page from just before it, with every stroke that it takes.**
  ([stills.stet](site/src/rules/stills.stet)) A small erasure gets no page.
- **Whenever twelve strokes vanish at once, or three or more that were half of the board, each of
  them is on a page,** though she may leave that page out.
  ([stills.stet](site/src/rules/stills.stet))
- **The last board has the last page, unless it's blank.**
  ([stills.stet](site/src/rules/stills.stet))
- **Every stroke that stays through a question pause appears on at least one still page, whatever
  she leaves out.** This is the first claim of `pages_of`, in
  [pages.stet](site/src/rules/pages.stet).
- **Each question is listed once, under a page that pupils get and that's exactly the board of its
  pause. That's the first page at or after its moment. It gets a page of its own, even a blank one,
  only if the next page is a different board or there's none.**
  ([stills.stet](site/src/rules/stills.stet), [pages.stet](site/src/rules/pages.stet))
- Before a cut, a removal or a [take](#takes) is made, she's warned of what it will do to the
  pages. **The warnings count just the old strokes that would gain or lose a page: those that
  are on no page and would be put on one, and those that would stay in the lesson and be on none.
  Only pages that pupils get count.** ([forecast.stet](site/src/rules/forecast.stet)) During a drag,
  the warnings wait until it ends.

Limits:

- The pages are worked out from the tidied lesson, so an edit that keeps all these rules can still
  change them. A cut, a removal or a take can split or shrink a big erasure, which then has no page.
  It can also join two erasures, even two that she parted by stopping the clock, and their page then
  shows what was rubbed out first. She's warned, and the edit is still allowed.
- Nothing warns about what Record does to the pages.
- A mistake that's rubbed out within five seconds of a wipe is part of that wipe, and so is on its
  page, unless she stops the clock or writes in between.
- Clearing a board of one or two strokes gets no page. Nor does clearing a board a few strokes at a
  time, with writing in between. Add a question there to get one.

### Worth a look

Under "Worth a look", Tidy lists long waits, and *slips*, which are writing that was quickly erased.
Nothing goes until she presses a button. A suggestion's own Cut or Remove button acts at once, so to
see its preview, click the suggestion first.

- **Cut all waits cuts only passages in which nothing is written, moved, erased or asked. Every
  board is still shown, earlier by just the time that was cut before it, and every question keeps
  its words and its board.** ([suggestions.stet](site/src/rules/suggestions.stet))
- A suggested cut leaves 5.01 s of a wait that's all that parts two erasures. So they stay two, and
  the pages stay as they were.
- **A slip is never on a question's board or the last board.**
  ([suggestions.stet](site/src/rules/suggestions.stet)) It may still be on another page.

Limit:

- Cut time counts toward "quickly erased". A hint that stood for a minute is listed as a slip once
  that wait is cut.

### Takes

In Tidy, Record here (`R`) starts a take that adds to the lesson, and Rewrite (`W`) starts one that
replaces the chosen strokes. The claims about takes are in [takes.stet](site/src/rules/takes.stet)
and [insertion.stet](site/src/rules/insertion.stet).

A take starts at a moment of the lesson.

- **Record here starts just after the playhead, or after the stroke that's being written then. If a
  cut has joined that stroke to the next, it waits for the end of both.**
- **Rewrite starts just before the earliest of the chosen strokes. If a cut has made an erasure
  happen just as that stroke appears, the erasure comes first, as the take begins.**

She then records as in Record, on that moment's board.

- Move, Eraser, Wipe the board and Undo touch only the take's own work. A question that begins a
  take comes a tick after the take's moment.
- Old strokes that will be begun before the new writing is erased show faintly. They're where the
  pen wrote them, even if a cut has since hidden that from pupils. If Rewrite starts inside a stroke
  that a cut has joined to the chosen one, the rest of that stroke shows faintly too. The strokes
  that are being rewritten are dotted in red.
- The panel says where the take goes and when its writing will be erased, and has the warnings about
  pages. The timeline shows the lesson without the take, and marks its moment. No tab is selected.
- A title that's changed during a take is no part of it, and stays.

The take ends when she keeps or discards it.

- Keep puts it in as one step for Undo, and so does going to any tab. New lesson and Open a replay
  keep it first, for Undo. Discard changes nothing, and **nor does keeping a take with no action.**
- A take is saved after each action. So a reload keeps it, and another browser tab sees it as kept.
  If that tab then changes the lesson, the take ends as it stands.

These rules hold once it's kept.

- **A take lasts from its moment to its last action. If what it leaves on the board would be erased
  less than two seconds after that, the board stands still at its end for just long enough to make
  two seconds. So all that it leaves is there, whole, for two seconds, unless the lesson ends
  first.** The panel's time and warnings allow for that. A later cut can shorten it.
- **The rewritten strokes are removed, and no other old writing changes. Apart from the new strokes
  and the rewritten ones, every old board is still shown, in order. The old writing stands still
  during the take, once any erasure that comes first is done, and all else that came after its
  moment comes later by the take's length. Every question keeps its words and its place among the
  old writing.**
- **Each of the take's strokes and questions is in the lesson, with the ink, points and words that
  she gave it. Its strokes lie under later writing.** They lie over earlier writing.
- **What Rewrite leaves on the board is moved and erased with the chosen stroke that was erased last
  or never, or the first written of those that tie. At the board's edge it all goes only as far as
  fits.**
- **What Record here leaves never moves. It's erased with the last stroke of the first wipe that
  ends after the take's moment, in the lesson as it was.**
- **A correction is never shown with writing that was gone when the first rewritten stroke appeared,
  either while she records it, even faintly, or at any moment once it's kept.**
- **Every question that showed a rewritten stroke shows all the writing that the take left.**

Limits:

- If no wipe comes after Record here, its writing stays to the end, even over the next topic.
- The warnings don't count a take's own strokes, so a page can gain or lose them with no warning. If
  three wiped strokes are rewritten as two, their page goes with none.
- A take's mistake that's rubbed out within five seconds of the old lesson's wipe, with no writing
  after it, is on that wipe's page, even if she stops the clock.
- Discard can't be undone. A reload clears Undo, so one during Rewrite removes the old strokes for
  good, once the take has an action.

### Leaving a page out

In Share, Leave out keeps a page from the printout and from the replay's still pages. The page stays
in Share's list, dimmed and without a number, with a Put back button. Each press is one step for
Undo, and the choice is saved with the lesson and its replay. The claims about this are in
[pages.stet](site/src/rules/pages.stet).

- **A page is out just if she left it out and it has no question.** So a question that comes under a
  page that's out brings it in, for as long as it's there.
- **Every page is listed in its place, and those that are in are numbered from 1, with no gaps.** If
  none is in, Print is disabled.
- **Leaving a page out, or putting it back, changes nothing in how the lesson plays: no board, no
  question and not its length. Nor does it change her choice for any other page.**
- **After an edit, a page is out just if it shows exactly a board that she had left out, and has no
  question.** So it stays out, however edits move it in time, while it has the same strokes, with as
  much of each written, in the same places. A last board stays out if it's then wiped in one go.
- If an edit changes what a page shows, even by one stroke, it's a new page and is in, even if a
  later edit changes it back. A whole take is one edit. If an edit takes a page away altogether, the
  choice goes with it, until that's undone.

Limits:

- A page with a question under it can't be left out, since the question has to be printed under its
  board. Share says so beside the page. To leave it out, delete the question.
- A page that's left out can come back in with no warning. A last board does if it's rubbed out in
  several sweeps, and any page does if a suggestion's Remove button takes a slip off it.

### Saving and Undo

The browser keeps one lesson. The *replay* is one HTML file with the lesson, a player and the still
pages, and Open a replay brings a saved one back. A made-up lesson of 45 minutes and 3,000 strokes
has a replay of under 200 kB.

- **A saved lesson reads back with the same board at every moment, and with its title, length,
  questions and the moments of the pages that are out.**
  ([packing.stet](site/src/saving/packing.stet)) That's for a lesson that lasts under a century,
  with fewer than 2^39 points and moves in each stroke. The proof covers writing the lesson as JSON
  and reading it in the editor, and assumes that the browser's JSON parser is right.
- If the browser can't save, the editor asks before it's left. If another tab's lesson then replaces
  the unsaved one, the editor offers that back.

Limits:

- Undo goes back 200 steps, and each stroke is a step. A reload, or an edit in another tab, clears
  it.
- A replay needs scripts. Where they don't run, as in some messengers' previews, it shows just its
  title and a notice to open it in a browser. Ready-drawn pages would make it much larger.

## What's only tested

    stet prove             # proves the claims
    stet test --scripts    # runs the tests, and the scripts in test/, which need Chromium

The proofs are about the boards and pages that the editor works out. They don't show that the code
never hangs or panics. That a cut, a question or a take lies inside the lesson, that a new action
comes after its end, and that all of a take comes after its moment, are checked on every call.

Tests are all that check these parts of the rules:

- They check which moment a question is given, and that rewording or deleting one leaves the others.
- They check that a cut's preview counts no other strokes as appearing, and its counts of writing
  that will never be seen.
- They check that a long rest always ends an erasure, that stopping the clock does even after Cut
  all waits, and that a small erasure gets no page.
- They check how long waits and slips are found, how much is left of each wait, and that cutting the
  waits leaves the pages as they were.
- They check that a take's strokes always lie over earlier writing, that the moves she makes in it
  play at the right moments, that nothing moves while the board stands at its end, and which strokes
  show faintly.
- They check that every edit goes through the rule for pages that are out, that leaving out one page
  never takes a second with it, and that a lesson has the same pages after one is left out, and
  after it's saved and opened.

Tests are also all that check the editor itself:

- They check that it draws the boards and pages that the rules give, and that each button and
  gesture hands the rules what she chose. The printout and the replay must have just the pages that
  are in.
- They cover the gestures, playing, Undo, two tabs at once, a browser that can't save, and keeping
  or discarding a take, including by a reload. They try five shapes of window for a toast over the
  board, and follow the example above.
- They cover putting the JSON in the browser's storage or a replay's HTML and finding it again. They
  check that a damaged lesson is refused, and that the saved form is still the one that older files
  have.

The scripts in test/ check the rest in Chromium:

- [replay.mjs](test/replay.mjs) runs the pupil's player, which no proof reaches. The player is about
  100 lines of JavaScript with its own reader of the saved form, so that a replay needn't carry the
  editor. The script compares its boards, pages and pauses with the editor's, and checks that just
  the title and the notice show where it doesn't run.
- [palm.mjs](test/palm.mjs) gives pen and touch input, and checks that a palm is ignored.
- [focus.mjs](test/focus.mjs) checks that a finger or a stylus leaves the focus where the mouse
  would, after a drag on a board or the timeline.
- [flick.mjs](test/flick.mjs) checks that a button takes the first tap after a finger's quick drag
  on a board or the strip, and that fingers can still zoom Tidy's board and scroll from the strip.
- [layout.mjs](test/layout.mjs) tries the shortcuts on a Ukrainian keyboard.
- [speed.mjs](test/speed.mjs) checks that each cut, removal and drag stays quick on a lesson of 45
  minutes, and that writing in a take is about as quick as in Record. With every page out, a stroke
  may take up to twice as long.
- [many_cuts.mjs](test/many_cuts.mjs) checks that 199 cuts in a row stay as quick as the first, and
  can all be undone.
- [memory.mjs](test/memory.mjs) checks that a step for Undo takes about as much memory as the saved
  lesson, whatever the edit.

## The code

`stet run --watch` serves the editor and rebuilds it as you edit. The code is in site/src.

- rules/ has the lesson and all that can be done to it, with no vars or views. The claims are beside
  the code, and the lemmas that prove them are in rules/proofs/.
- saving/ has the file format and the replay, with its longer proofs in saving/proofs/.
- state/ and views/ are the editor. Its words are in words.stet, and in site/catalogs/uk.json.
- sample/ writes the sample at build time.

The page tests share their helpers in driving.tests, and the scripts share theirs in test/browser/.

The editor uses Stet's look, icons, tabs, menus, dialogs, toasts, tooltips, shortcuts, file button
and undo history. It leaves out these parts:

- It has no range_slider, since a passage is dragged out on the timeline itself, where a click also
  seeks.
- It has no zoomable, since a drag on the board has to write or choose.
- It has no panes, since the board keeps its shape and takes whatever room there is.
- It has no data_table or sortable, since the lists have no columns, and their order is the
  lesson's.
