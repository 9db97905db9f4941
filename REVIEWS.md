# Reviews

## 2027-01-09, at 6dff3ef

I drove the released site in Chromium, with the mouse and the keyboard. Several inputs below start
from **the ticket's lesson**, which is 23 s long. Each stroke takes a second. A, B and C are begun
at 0:01, 0:03 and 0:05, and wiped at 9.5 s. D to G are begun at 0:11, 0:13, 0:15 and 0:17, and
wiped at 19.5 s. H is begun at 0:22.

**Tried, and found right:** Leave out through the edits in the ticket's cases, and through a saved
replay; printing from Share and from a replay; long titles, and titles and questions with markup; a
replay that's cut short; two tabs; Back after a change of language; double clicks; keys under a
dialog; and a stroke that ends off the board. About 1,700 random cuts, removals, takes, questions,
Leave outs, Undos and reloads gave no panic. Their pages, and their boards after a cut, agreed with
a separate model, and the replays' pages with Share's. On a lesson of 106 minutes and 6,000 strokes,
no edit that I timed took over about 1.5 s.

**Not tried:** touch, a stylus, full storage, a replay without scripts, and any other browser.

### Bugs, worst first

1. **Wiping a last board that's left out brings it back in, with a rubbed-out mistake on it.**
   - *Input:* In a new lesson, write five strokes, and rub out the fifth with the eraser. In Share,
     leave out the only page, which has four strokes. Go back to Record, even after a reload, and
     press Wipe the board.
   - *Right:* The page has four strokes and is still out. README.md says that "a last board that's
     left out stays out if it's then wiped in one go", and it does if nothing was rubbed out last.
   - *Seen:* The page is in, as page 1, with all five strokes, in Share and in the saved replay.
     There's no warning.
   - *Also:* The mistake comes back without Leave out. Rub it out, press Pause, wait ten seconds and
     wipe, and the page has five strokes. Ask a question in place of Pause, and it has five too.
     With the clock left running for those ten seconds, it has four.

2. **After a cut over a wipe, Rewrite puts the correction on the previous topic's page.**
   - *Input:* In the ticket's lesson, cut from 8 s to 14.5 s, so that the wipe, D and E happen at
     once. At 8.5 s choose D, press Rewrite, write one stroke, and Keep.
   - *Right:* The new stroke takes D's place, on the second page alone. D was never on the board
     with A, B and C, so the first page still has just those. At the least, she's warned.
   - *Seen:* The take is recorded on the board of A, B and C, before their wipe. The first page now
     has four strokes, one of them from the next topic. The panel gives no warning.

3. **Undo stops after 200 steps, and each stroke is a step.**
   - *Input:* With the ticket's lesson open, press New lesson and Replace it. Write 200 strokes,
     and press Undo until it's disabled.
   - *Right:* The ticket's lesson comes back. README.md says that "edits can be undone until the
     page is reloaded", and gives no other limit.
   - *Seen:* Undo ends at the blank lesson, and the old one is gone. One edit in a second tab also
     takes away all of the first tab's Undo.

4. **A question that's added just before a cut can land on a blank board.**
   - *Input:* In the ticket's lesson, cut from 17.5 s to 20.5 s, which begins inside G and takes in
     the wipe. At 17.2 s, where the board has D, E, F and the start of G, add a question.
   - *Right:* The pause shows D to G, which she was looking at when she asked.
   - *Seen:* The question goes to 17.5 s, where the board is already wiped. It's listed under a new,
     blank page, which can't be left out.

### For the owner to decide

README.md or a ticket allows each of these. I saw each one, and each could hurt.

1. **A mistake that's rubbed out in a take can be printed, with no warning.** In the ticket's
   lesson, Record here at 0:07, write two strokes, rub out the second, and Keep. The first page has
   both. The warnings count only old strokes, as the ticket for takes asked.
2. **A take can lose a page, with no warning,** for the same reason. Rewrite A, B and C as two
   strokes. Their page is gone, and the new writing is on no page.
3. **A page with a question can't be left out,** though the ticket makes no exception. That's two
   of the sample's four pages. Leave out 0:19 and add a question at 18.5 s, and the page is in.
4. **Rough working that's left out can come back in, with no warning.** Leave out a last board of
   four strokes, and rub it out in Record in two sweeps. Its page shows just what it did, and is in.
   A suggestion's Remove button also brings a page in, if the slip was on it.
5. **Reloading during a Rewrite removes the old strokes for good.** Rewrite B, make one dot, and
   reload. B is gone, the dot is in its place, and there's no Undo. Discard has no Undo either.
6. **A wipe of two strokes gets no page,** and what Record here adds before it stays over the next
   topic, and is on that topic's page.
7. **Cutting a wait can make a hint look like a slip.** A stroke that stood for a minute is listed
   as "Quickly erased" once that wait is cut, and one press then removes it.
