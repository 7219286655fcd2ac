# Reviews

## 2027-01-08, a second look (7ee6517)

One small bug was found, and nothing that loses a tale or breaks a rule. This review looked where the one below didn't, whose bug and questions still stand. All of it was tried on the built page, in Chromium on Linux, with phones emulated.

### Bug: on a short screen, Endings opens scrolled to its end

Find The Full Stop and The Telling, so that the saved list of endings is `["full_stop","telling"]`. On a phone held sideways, at 844 by 390, press Endings.

**Right:** it opens at its heading, "2 of 10 endings found", with those two under it. That's what the button is pressed for, and How to play opens at its heading on the same screen.

**Seen:** it opens at Close. The count and both endings are out of sight until you scroll up, and every title in view is "Untold", as if none had been found. With none found, the heading is also out of sight at 360 by 640, 375 by 553 and 320 by 568. It's in sight at 390 by 664 and 390 by 800.

### For the owner to decide

- **Should a Hint lead to a fold in which its answer would burst you?** Lay ↖ → ↖ ← ← ↗ → → ↘ ↘ ↙ ↙ ← ↖ ↖ ↙, shoving through the wheels and nodding to the moth. Follow the Hint on "Set your first words free". After its three tugs, the card says "This would burst you", and has no Hint any more. Five other tugs make the gift safe: WE ↙ ← ↖, and then EVERYTHING ← ↖. Of 189 hints that found a way, 11 ended like that, eight of them on "Link arms with the gutter", and one after 23 tugs. The card is always marked.
- **Should an answer be marked if no fold can survive it?** README.md says that an unmarked move may lead to a dead end, and here's one. Lay → → → ↘ ← ↘ ←, explain that they don't exist, lay ↖ ← ↘ ↘ →, and claim her as part of the prize. That leaves a membrane of 14, and the tightest coil of seventeen words needs 15. So the Parliament is out of reach, and the tale can only end by letting go or bursting. Nothing says so. After → ↗, the page still says "Try dragging words about to make some", offers a hint, and counts down to the Parliament. Claiming her after shoving through the wheels leaves even less membrane.

### What was tried, and was sound

- Twenty jams, by swallows and by answers, against a separate model of the rules. All 996 places and answers before and after them were offered and marked as it said. So was the prompt, through Undo and Redo.
- 267 hints, at 70 encounters from random games. Each that found a way opened its answer, and none of the 78 that didn't had missed a way of one or two tugs. Another 19 were followed by Enter alone.
- Storage that's blocked outright, and storage that fills up in the middle of a tale. The page says so and plays on, and Back doesn't lose the unsaved moves.
- Double clicks and taps on the dialogs' buttons, which never pressed what lay beneath.
- Pinching with both fingers on words, a broad fingertip on each of 29 words at 320 by 568, and 66 drags that were then held nearly still. None jittered, and each was one Undo.
- Windows down to 320 by 200, large text and forced colors. Forced colors hide the membrane's bar, but not its figures.
- A processor slowed six times. With a thousand steps, Undo and Redo take half a second at most, and a hint that finds no way took 2.3 s. Memory was level over 90 s of animation.

Not settled: if the mouse's release never reaches the page, as a context menu might cause, the word goes on following the pointer with no button down. That was seen only with simulated events, so it isn't counted as a bug.

## 2027-01-08, after Redo (a0b2601)

One small bug was found. All of this was tried on the built page, in Chromium on Linux.

### Bug: after the browser's Back, Redo can bring in a tale that's been left

1. In a new tale, swallow YOU, and lay → ↖. Undo three times, so that the amoeba is empty.
2. In that tab, go to another page.
3. In a second tab, swallow YOU, and lay ← ←. Start over, and say yes.
4. In the first tab, press the browser's Back. Chromium brings the page back without reloading it.

**Right:** Redo is disabled. README.md says that what's waiting is forgotten when another tab changes the tale, and the ticket that Redo never brings in a step from a tale that's been left. Without steps 2 and 4, it is disabled.

**Seen:** Redo is enabled. Three presses bring back the first tale, → ↖ at 6 of 14, which is saved and shows in the second tab.

It also happens after one Undo, if the second tab lays THE to the right and undoes that. Then it costs the second tab its own Redo. It wasn't seen when the second tab left a different tale from the one that it found.

### For the owner to decide

- **Should Start over ask when the tale has ended?** It asks only about an unfinished one. So one press forgets an ended tale and all of its steps for good, though Undo could have gone back to try another ending. Its button is now next to Redo. And at 1920 by 1080, "Be another amoeba" appears right where "Come to a full stop" was. A double click there is safe, but two clicks 0.6 s apart erased thirty words and 36 steps.
- **Should the player be told when the list of endings can't be read?** Cut short to `["sea","moon","ri`, it shows 0 of 10 found, with no notice. The browser keeps the old text under "endings.unread".

### What was tried, and was sound

- 1,276 random actions in two tabs, against a separate model of the rules: swallows, tugs, answers, Undo, Redo, reloads, dialogs, frozen tabs and Start over. The saved tale, the beliefs, the open answers, the marks on places and both buttons always agreed with it. No jam came up.
- All ten endings, and 36 hints. 34 led to their belief in as many tugs as they said, and two offered no way. The endings' passages were read against the lives that reach them.
- Undo and Redo after a drag by mouse or finger, in the middle of one, behind a dialog, with Caps Lock, a Russian layout and a simulated Mac, and with the keys held down up to a burst.
- Double clicks and taps on answers and endings, and the flood on a phone of 390 by 800.
- A tale and its steps cut short, an unknown ending, and a full browser.
- A thousand steps of thirty words. They load in 0.4 s, and 100 Undos and 100 Redos gave back the same save.
