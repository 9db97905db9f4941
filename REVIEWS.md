# Reviews

## 2027-01-09, at 6dff3ef

I drove the released site in Chromium, with the mouse and the keyboard. Several inputs below start
from **the ticket's lesson**, which is 23 s long. Each stroke takes a second. A, B and C are begun
at 0:01, 0:03 and 0:05, and wiped at 9.5 s. D to G are begun at 0:11, 0:13, 0:15 and 0:17, and
wiped at 19.5 s. H is begun at 0:22.

**Tried, and found right:** Leave out through the edits in the ticket's cases, and through a saved
replay; printing from Share and from a replay; long titles, and titles and questions with markup; a
replay that's cut short; two tabs; Back after a change of language; double clicks; keys under a
dialog; and a stroke that ends off the board. About 1,700 random cuts, removals, takes, questions,
Leave outs, Undos and reloads gave no panic. Their pages, and their boards after a cut, agreed with
a separate model, and the replays' pages with Share's. On a lesson of 106 minutes and 6,000 strokes,
no edit that I timed took over about 1.5 s.

**Not tried:** touch, a stylus, full storage, a replay without scripts, and any other browser.

### Bugs, worst first

1. **Wiping a last board that's left out brings it back in, with a rubbed-out mistake on it.**
   - *Input:* In a new lesson, write five strokes, and rub out the fifth with the eraser. In Share,
     leave out the only page, which has four strokes. Go back to Record, even after a reload, and
     press Wipe the board.
   - *Right:* The page has four strokes and is still out. README.md says that "a last board that's
     left out stays out if it's then wiped in one go", and it does if nothing was rubbed out last.
   - *Seen:* The page is in, as page 1, with all five strokes, in Share and in the saved replay.
     There's no warning.
   - *Also:* The mistake comes back without Leave out. Rub it out, press Pause, wait ten seconds and
     wipe, and the page has five strokes. Ask a question in place of Pause, and it has five too.
     With the clock left running for those ten seconds, it has four.

2. **After a cut over a wipe, Rewrite puts the correction on the previous topic's page.**
   - *Input:* In the ticket's lesson, cut from 8 s to 14.5 s, so that the wipe, D and E happen at
     once. At 8.5 s choose D, press Rewrite, write one stroke, and Keep.
   - *Right:* The new stroke takes D's place, on the second page alone. D was never on the board
     with A, B and C, so the first page still has just those. At the least, she's warned.
   - *Seen:* The take is recorded on the board of A, B and C, before their wipe. The first page now
     has four strokes, one of them from the next topic. The panel gives no warning.

3. **Undo stops after 200 steps, and each stroke is a step.**
   - *Input:* With the ticket's lesson open, press New lesson and Replace it. Write 200 strokes,
     and press Undo until it's disabled.
   - *Right:* The ticket's lesson comes back. README.md says that "edits can be undone until the
     page is reloaded", and gives no other limit.
   - *Seen:* Undo ends at the blank lesson, and the old one is gone. One edit in a second tab also
     takes away all of the first tab's Undo.

4. **A question that's added just before a cut can land on a blank board.**
   - *Input:* In the ticket's lesson, cut from 17.5 s to 20.5 s, which begins inside G and takes in
     the wipe. At 17.2 s, where the board has D, E, F and the start of G, add a question.
   - *Right:* The pause shows D to G, which she was looking at when she asked.
   - *Seen:* The question goes to 17.5 s, where the board is already wiped. It's listed under a new,
     blank page, which can't be left out.

### For the owner to decide

README.md or a ticket allows each of these. I saw each one, and each could hurt.

1. **A mistake that's rubbed out in a take can be printed, with no warning.** In the ticket's
   lesson, Record here at 0:07, write two strokes, rub out the second, and Keep. The first page has
   both. The warnings count only old strokes, as the ticket for takes asked.
2. **A take can lose a page, with no warning,** for the same reason. Rewrite A, B and C as two
   strokes. Their page is gone, and the new writing is on no page.
3. **A page with a question can't be left out,** though the ticket makes no exception. That's two
   of the sample's four pages. Leave out 0:19 and add a question at 18.5 s, and the page is in.
4. **Rough working that's left out can come back in, with no warning.** Leave out a last board of
   four strokes, and rub it out in Record in two sweeps. Its page shows just what it did, and is in.
   A suggestion's Remove button also brings a page in, if the slip was on it.
5. **Reloading during a Rewrite removes the old strokes for good.** Rewrite B, make one dot, and
   reload. B is gone, the dot is in its place, and there's no Undo. Discard has no Undo either.
6. **A wipe of two strokes gets no page,** and what Record here adds before it stays over the next
   topic, and is on that topic's page.
7. **Cutting a wait can make a hint look like a slip.** A stroke that stood for a minute is listed
   as "Quickly erased" once that wait is cut, and one press then removes it.

## 2027-01-09, a second review, at 55271a2

The code is as it was, so the four bugs above stand. I drove the released site in Chromium, where
that review didn't look. Touch and the stylus were emulated.

**Tried, and found right:** full storage and blocked storage; killing the browser while recording;
closing the tab straight after a stroke; a frozen tab that wakes after another has edited; a replay
without scripts, and on a phone's screen; printing in dark mode; a site in a folder with a Cyrillic
name; titles that look like the replay's own markup or like a path; Caps Lock; and Ctrl+Z in the
title. In windows from 320 to 1,400 pixels wide, in both languages, the board doesn't shift when the
clock starts. About 7,500 random finger, stylus, mouse, key and button events, which overlapped in
mid-gesture, gave no panic, and Record's board always had as many strokes as were saved.

**Not tried:** a real tablet, and any other browser.

### Bugs, worst first

1. **Cutting a long lesson's waits one by one freezes the page.**
   - *Input:* Open a lesson of 46 minutes, with 3,000 strokes of 20 points, a wipe after every 150
     strokes, and a wait of about five seconds after every 15. On each board, the first 131 strokes
     are moved together once, in a drag of two seconds (60 steps). In Tidy, press Cut on each listed
     wait in turn, without reloading.
   - *Right:* Each cut takes about as long as the first, which is under a second. README.md says
     that each cut "stays quick on a lesson of 45 minutes".
   - *Seen:* A few cuts took about five seconds, and the script's memory grew to about 1 GB. At the
     101st cut the tab stopped answering, and it hadn't come back when I gave up, 280 s later. A
     new tab had the first 100 cuts, so what's lost is that cut and all of Undo.
   - *Also:* With two such drags on each board it froze at the 59th cut, and with one drag of a
     second at the 158th. With no moves, it took 199 cuts well, but a lesson of 6,000 strokes froze
     at the 177th. Cutting with the keys froze it too.

2. **After writing with a finger, Space can undo a stroke when it should pause.**
   - *Input:* On a touch screen with a keyboard, in Record, write two strokes with a finger and tap
     Undo. Write three more, and press Space.
   - *Right:* The clock stops and the writing stays, as it does with the mouse. The list of keys
     gives Space as "Start or pause".
   - *Seen:* The clock stops, so it looks like a pause, but the last stroke is undone too. Once she
     writes again, Redo is disabled and that stroke is gone for good.

3. **Writing with a finger loses a title that has just been typed.**
   - *Input:* On a touch screen, press New lesson, tap the title and type "Fractions". Write a
     stroke on the board with a finger, tap nothing else, and reload.
   - *Right:* The lesson has its title and the stroke, as it does with the mouse. The title had
     already been saved before the stroke, and was on the screen until the reload.
   - *Seen:* It has the stroke, and no title.
   - *Also:* Until she taps something, the shortcuts go into the title. Pressing E for the eraser
     made it "Fractionse".

### For the owner to decide

README.md allows each of these, or is silent. I saw each one, and each could hurt.

1. **Record here, pressed where a lesson opens, can erase the new writing as soon as it's
   finished.** A lesson opens on its fullest page, which is often a hundredth of a second before a
   wipe. In the ticket's lesson, press Record here at once, write a stroke, wait six seconds and
   Keep. The replay shows the finished stroke for 0.01 s. The panel does give the erasure's time.
2. **A stroke stays chosen when it's no longer on the board.** In the ticket's lesson, click A at
   0:07, go to 0:19, click D and press Delete. A goes too, though only D was marked on the board.
   The panel does say "2 strokes".
3. **A palm still works the tools, which lie just under the board.** One that touches Eraser while
   the stylus is writing changes the tool, and the stylus's next stroke rubs out what it crosses.
