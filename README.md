# Whiteboard Lesson Tidier

A page for recording a handwritten lesson, tidying its history, and saving it as one small file for
pupils on weak connections. It has no server, records no sound, and is in English and Ukrainian.
It's written in Stet, whose pages are experimental, and has been tried only in Chromium.

    stet run --watch    # serves it at http://127.0.0.1:8080
    stet release        # writes the site to site/dist, for any folder of any static host

## Limits

- **A page with a question under it can't be left out,** since a question's strokes are on a still
  page, and each question is printed under exactly its board. Share says so beside the page. To
  leave it out, delete the question.
- **A page that's left out can come back in with no warning.** A last board does if it's rubbed out
  in several sweeps, and any page does if a suggestion's Remove button takes a slip off it.
- **The pages are worked out from the tidied lesson.** So a cut, a removal or a take can split or
  shrink a big erasure, which then has no page. It can also join two erasures, whose page then shows
  what was rubbed out first. The preview or the take's panel warns of the old strokes that would
  lose or gain a page, and the edit is still allowed. Nothing warns about what Record does to the
  pages, or about a take's own strokes. So if three wiped strokes are rewritten as two, their page
  goes with no warning.
- **Erasing within five seconds, with the clock running, is one erasure.** So a mistake that's
  rubbed out just before a wipe is on the wipe's page, unless she stops the clock or writes in
  between. So is a take's mistake that's rubbed out within five seconds of the old lesson's wipe,
  with no writing after it.
- **A wipe of one or two strokes gets no page.** Nor does a board that's cleared a few strokes at a
  time, with writing in between. Add a question there to get one.
- **What Record here adds never moves, and is only erased by the next wipe.** That's the first
  erasure, ending after the take's moment, that took at least three strokes and at least half of the
  board, in the lesson as it was. The new writing goes with its last stroke. If there's no such
  erasure, it stays to the end, even over the next topic.
- **Cut time counts toward "quickly erased".** A hint that stood for a minute is listed as a slip
  once that wait is cut. Nothing goes unless you press Remove.
- **A question that's added in the middle of a stroke goes to the stroke's end,** even if a cut has
  joined that to a wipe. It's then asked about the wiped board. Add it before the stroke instead.
- **A stroke stays chosen when the playhead leaves its board,** and is removed or rewritten with the
  others. The panel counts it.
- **Undo goes back 200 steps,** and each stroke is a step. A reload, or an edit in another tab,
  clears it. So a reload during Rewrite removes the old strokes for good, once the take has an
  action. Discard can't be undone.
- **Record and takes need a pointer** to write, move and erase single strokes. All the rest of Tidy
  and Share can be done with the keyboard.
- **Touch is ignored from a stylus's first use until a reload,** on both boards, the timeline's
  strip, Wipe the board and a take's Discard, since it's taken to be a palm. A stylus counts as used
  once it has touched a board or the strip. The other buttons and the slider always take a finger,
  so a palm that touches Eraser changes the tool.
- **A replay needs scripts.** Where they don't run, as in some messengers' previews, it shows just
  its title and a notice to open it in a browser. Ready-drawn pages would make it much larger.

## Using it

A first visit opens a sample that has slips and long waits in it. **New lesson** starts your own.

- **Record.** Write, move and erase. The clock starts at the first touch, and each action goes at
  the end of the lesson. A wait after the last action isn't kept. Stopping the clock ends an
  erasure, here and in a take. Pause, a question, Undo, Redo, leaving Record and a reload all stop
  it. If she erases again before she writes, the lesson keeps at least 5.01 s between the two. Cut
  all waits spares that, but cutting it by hand joins them.
- **Tidy.** Drag along the timeline to cut a passage. Click or box strokes to remove them from the
  whole lesson. Add question pauses, or record a take into the middle. The page also lists long
  waits and quickly erased writing.
- **Share.** Save the replay, which is one HTML file with a player and the still pages, and needs
  no network. The two-minute sample is 14 kB, and a made-up lesson of 45 minutes and 3,000 strokes
  is under 200 kB. The pages can be printed too, or left out.

The browser keeps one lesson, and **Open a replay** brings back a saved one. The last 200 edits can
be undone. If the browser can't save, the page asks before it's left, and if another tab's lesson
then replaces the unsaved one, it offers that back. Press `?` for the keys.

### Takes

- **Starting.** Record here (`R`) starts a take just after the playhead, or after the stroke that's
  being written then. Rewrite (`W`) starts one just before the earliest of the chosen strokes, and
  keeping it removes them. If a cut has made an erasure happen just as that stroke appears, the
  erasure comes first, as the take begins.
- **Recording** is as in Record, on that moment's board. Move, Eraser, Wipe and Undo touch only the
  take's own work. Old strokes that will be begun before the new writing is erased show faintly, and
  those being rewritten are dotted in red. The panel says where the take goes and when its writing
  will be erased, and warns of old strokes that would lose or gain a page. No toast covers the
  board, here or in Record.
- **Keep** puts it in as one step for Undo, and so does going to any tab. A reload keeps it too. All
  else that came after its moment comes later by the take's length. Discard, or a take with no
  action, changes nothing.
- **A take lasts** from its moment to its last action. If what it leaves on the board would be
  erased less than two seconds after that, the board stands still at its end for just long enough
  to make two seconds. The panel's time and warnings allow for that.
- **Afterward,** what Rewrite leaves on the board is moved and erased with the chosen stroke that
  was erased last or never, or the first written of those that tie. At the board's edge it all goes
  only as far as fits. For Record here, see Limits.

### Leaving a page out

- **Leave out,** in Share, keeps a page from the printout and from the replay's still pages. The
  lesson plays as it did. The page stays in Share's list, dimmed and without a number, with
  **Put back**. Each is one step for Undo, and the choice is saved with the lesson and its replay.
- **The pages that are in** are numbered from 1, with no gaps. If there are none, Print is disabled.
  The warnings in a preview or a take's panel count only these pages.
- **A page stays out through edits,** however they move it in time, for as long as it shows the same
  strokes, with as much of each written, in the same places. If an edit changes that, it's a new
  page and is in, even if a later edit changes it back. A whole take is one edit.
- **A question that comes under a page that's out brings it in,** for as long as it's there.

## The rules, and what's proved

Each rule in bold is proved for every lesson, whenever the code gives an answer. That it never hangs
or panics isn't proved. A *board* is the writing that shows at one moment, and a *page* is a still
page.

The proofs are about the boards and pages that the editor works out. That each button and gesture
hands them what she chose is only tested, and so is all that pupils see in the replay, which has its
own player.

### Boards

An edit that keeps these rules can still change the pages. See Limits.

- **A board has just the strokes that have been begun and not erased,** once each. Each has its own
  ink and the points written so far, where its latest move put them.
  ([lesson.stet](site/src/rules/lesson.stet), [stroke.stet](site/src/rules/stroke.stet))
- **Recording changes only the strokes that it acts on, and no earlier board.** A new stroke goes on
  top, and an erasure takes all of its strokes. A move shifts each stroke as a whole, unless some of
  it would leave the board, which no stroke ever does.
  ([recording.stet](site/src/rules/recording.stet), [stroke.stet](site/src/rules/stroke.stet))
- **Cutting time never changes what's on the board after the cut,** or before it. Every question is
  kept, even inside the cut, with its words and the board that it had.
  ([cutting.stet](site/src/rules/cutting.stet))
- **Cut all waits loses no board and no question.** It cuts only passages in which nothing is
  written, moved, erased or asked. Every board is still shown, earlier by just the time that was cut
  before it, and every question keeps its words and its board. That it finds the long waits, how
  much it leaves of each, and that the pages stay as they were, are only tested.
  ([suggestions.stet](site/src/rules/suggestions.stet))
- **Removing a stroke removes the later actions on that stroke alone.** At every moment the board
  lacks that stroke and is otherwise the same. Every other stroke keeps its moves and its erasure,
  even those that the two shared.
  ([removal.stet](site/src/rules/removal.stet))
- **Writing that's listed as quickly erased is never on a question's board or the last board.** It
  may still be on another page. Finding such writing is only tested.
  ([suggestions.stet](site/src/rules/suggestions.stet))
- **Adding a question loses no other,** and changes no stroke. It lands at the moment that it's
  given, or at the next free hundredth of a second. Choosing that moment, such as the end of the
  stroke that's being written, is only tested. So is that rewording or deleting one leaves the
  others.
  ([questions.stet](site/src/rules/questions.stet))

### Takes

- **A take changes no old writing but what it rewrites.** Apart from the new strokes and the
  rewritten ones, every old board is still shown, in order. The old writing stands still during the
  take, once any erasure that comes first is done. Every question keeps its words and its place
  among the old writing. A take with no action changes nothing.
  ([takes.stet](site/src/rules/takes.stet), [insertion.stet](site/src/rules/insertion.stet))
- **A correction is never shown with writing that was gone when the first rewritten stroke
  appeared,** either while she records it, even faintly, or at any moment once it's kept.
  ([takes.stet](site/src/rules/takes.stet))
- **Every question that showed a rewritten stroke shows all the writing that the take left.**
  ([takes.stet](site/src/rules/takes.stet))
- **All that a take leaves on the board is there, whole, for two seconds from its last action,**
  unless the lesson ends first. A later cut can shorten that.
  ([takes.stet](site/src/rules/takes.stet))
- **A take starts and lasts, and what it leaves is moved and erased, as Using it and Limits say.**
  Each of its strokes and questions is in the lesson, with the ink, points and words that she gave
  it, and its strokes lie under later writing. That they always lie over earlier writing, that the
  moves she makes in the take play at the right moments, that they don't move while the board stands
  at its end, and which strokes show faintly, are only tested.
  ([takes.stet](site/src/rules/takes.stet))

### Pages

- **Each page is the true board of its moment,** and the pages are in order.
  ([stills.stet](site/src/rules/stills.stet))
- **Every stroke that stays through a question pause appears on at least one still page,** whatever
  is left out. Each question is listed once, under a page that's in and is exactly the board of its
  pause. That's the first page at or after its moment. It gets a page of its own, even a blank one,
  only if the next page is a different board or there's none.
  ([stills.stet](site/src/rules/stills.stet), [pages.stet](site/src/rules/pages.stet))
- **Each big erasure has a page from just before it,** with every stroke that it takes. Only writing
  or a long rest splits an erasure in two. That a rest of over five seconds always does, which keeps
  an earlier mistake off a wipe's page, is only tested. So is that a small erasure gets no page.
  ([erasures.stet](site/src/rules/erasures.stet), [stills.stet](site/src/rules/stills.stet))
- **Whenever twelve strokes vanish at once, or three or more that were half of the board, each of
  them is on a page,** though she may leave it out. ([stills.stet](site/src/rules/stills.stet))
- **The last board has the last page,** unless it's blank.
  ([stills.stet](site/src/rules/stills.stet))
- **A page is out just if she left it out and it has no question.** Every page is listed in its
  place, and those that are in are numbered from 1, with no gaps.
  ([pages.stet](site/src/rules/pages.stet))
- **Leaving a page out, or putting it back, changes nothing in how the lesson plays:** no board, no
  question and not its length. Nor does it change her choice for any other page.
  ([pages.stet](site/src/rules/pages.stet))
- **After an edit, a page is out just if it shows exactly a board that she had left out,** and has
  no question. So one stroke more or less brings it in. That every edit goes through this rule, and
  that leaving out one page never takes a second with it, are only tested.
  ([pages.stet](site/src/rules/pages.stet))
- **The warnings about pages count just the old strokes that would gain or lose a page:** those that
  are on no page and would be put on one, and those that would stay in the lesson and be on none.
  Only pages that are in count. A take's own strokes don't count, so a page can gain or lose them
  with no warning.
  ([forecast.stet](site/src/rules/forecast.stet))
- **A cut's preview misses no stroke that would appear at once.** That it counts no others, and its
  counts of writing that will never be seen, are only tested.
  ([forecast.stet](site/src/rules/forecast.stet))

### Saving

- **A saved lesson reads back with the same board at every moment,** and with its title, length,
  questions and the moments of the pages that are out. That's for a lesson that lasts under a
  century, with fewer than 2^39 points and moves in each stroke. The proof covers writing the lesson
  as JSON and reading it in the editor, and assumes that the browser's JSON parser is right.
  ([packing.stet](site/src/saving/packing.stet))

That a cut, a question or a take lies inside the lesson, that a new action comes after its end, and
that all of a take comes after its moment, are checked on every call.

## What's only tested

- That the page draws the boards and pages that the rules give, and passes them what she chose.
- That the printout and the replay have just the pages that are in, and that a lesson has the same
  pages after one is left out, and after it's saved and opened.
- That stopping the clock ends an erasure, even after Cut all waits.
- The gestures, playing, Undo, two tabs at once, and a browser that can't save.
- Keeping or discarding a take from the page, and keeping it by a reload. That no toast covers the
  board, in five shapes of window.
- Putting the JSON in the browser's storage or in a replay's HTML, and finding it there again. That
  a damaged lesson is refused, and that the saved form is still the one that older files have.
- The pupil's player, which has its own reader of the saved form. It's about 100 lines of
  JavaScript, so that a replay needn't carry the editor. [test/replay.mjs](test/replay.mjs) runs it
  in Chromium, and compares its boards, pages and pauses with the editor's. It also checks that
  just the title and a notice show where the player doesn't run.
- Ignoring a palm. [test/palm.mjs](test/palm.mjs) gives the built page pen and touch input in
  Chromium.
- That a finger or a stylus leaves the focus where the mouse would, after a drag on a board or the
  timeline, in [test/focus.mjs](test/focus.mjs).
- That a button takes the first tap after a finger's quick drag on a board or the strip, and that
  fingers can still zoom Tidy's board and scroll from the strip, in [test/flick.mjs](test/flick.mjs).
- That each cut, removal and drag stays quick on a lesson of 45 minutes, and that writing in a take
  is about as quick as in Record. With every page out, a stroke may take up to twice as long.
  [test/speed.mjs](test/speed.mjs) times them in the built page.
- That 199 cuts in a row stay as quick as the first, and can all be undone, in
  [test/many_cuts.mjs](test/many_cuts.mjs). That a step for Undo takes about as much memory as the
  saved lesson, whatever the edit, in [test/memory.mjs](test/memory.mjs).
- The shortcuts on a Ukrainian keyboard, in [test/layout.mjs](test/layout.mjs).

No real tablet has been tried, and no native speaker has checked the Ukrainian.

## Where the brief was silent

- An erasure is a run of erasing with no writing in it, and no rest of over five seconds. It's big
  if it takes twelve strokes, or at least three that make up half of the board.
- A suggested cut leaves five seconds of a wait that's all that parts two erasures, so that they
  stay two.
- The last board gets a page too, unless it's blank.
- Writing that's both made and erased inside a cut is gone from the replay and the pages, unless a
  question shows it. The preview says so before the cut is made.
- A preview's warnings about the pages wait until a drag ends. A suggestion's own Remove or Cut
  button acts at once, so to see its preview, click the suggestion first.
- A removal leaves the stroke's time as a wait, which can then be cut. It warns if a question shows
  that stroke.
- In Record, a question that's asked straight after another comes a tick later. Elsewhere, adding
  one where there's one already opens it for rewording.
- As in Record, a take's question comes at its last action, since a wait before it isn't kept. One
  that begins a take comes a tick after the take's moment.
- If a cut has joined one stroke to the next, Record here waits for the end of both. If Rewrite
  starts inside such a stroke, the rest of it shows faintly.
- Faint strokes are where the pen wrote them, even if a cut has since hidden that from pupils.
- No tab is selected during a take. The timeline shows the lesson without it, and marks its moment.
- A take is saved after each action, so another tab sees it as kept. If that tab then changes the
  lesson, the take ends as it stands. New lesson and Open a replay keep it first, for Undo.
- A title that's changed during a take is no part of it, and stays.
- A last board that's left out stays out if it's then wiped in one go, since its page shows the
  same. If an edit takes a page away altogether, the choice goes with it, until that's undone.

## The code

In site/src, rules/ has the lesson and all that can be done to it, with no vars or views. saving/
has the file format and the replay, state/ and views/ are the page, and sample/ writes the sample at
build time. The page's words are in words.stet, and in site/catalogs/uk.json. The longer proofs'
steps are in rules/proofs/ and saving/proofs/, and the claims are beside the code.

It uses Stet's look, icons, tabs, menus, dialogs, toasts, tooltips, shortcuts, file button and undo
history. It leaves these parts:

- range_slider, since a passage is dragged out on the timeline itself, where a click also seeks.
- zoomable, since a drag on the board has to write or choose.
- panes, since the board keeps its shape and takes whatever room there is.
- data_table and sortable, since the lists have no columns, and their order is the lesson's.
