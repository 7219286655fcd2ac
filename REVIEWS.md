# Reviews

## 2027-01-08, after Redo (a0b2601)

One small bug was found. All of this was tried on the built page, in Chromium on Linux.

### Bug: after the browser's Back, Redo can bring in a tale that's been left

1. In a new tale, swallow YOU, and lay → ↖. Undo three times, so that the amoeba is empty.
2. In that tab, go to another page.
3. In a second tab, swallow YOU, and lay ← ←. Start over, and say yes.
4. In the first tab, press the browser's Back. Chromium brings the page back without reloading it.

**Right:** Redo is disabled. README.md says that what's waiting is forgotten when another tab changes the tale, and the ticket that Redo never brings in a step from a tale that's been left. Without steps 2 and 4, it is disabled.

**Seen:** Redo is enabled. Three presses bring back the first tale, → ↖ at 6 of 14, which is saved and shows in the second tab.

It also happens after one Undo, if the second tab lays THE to the right and undoes that. Then it costs the second tab its own Redo. It wasn't seen when the second tab left a different tale from the one that it found.

### For the owner to decide

- **Should Start over ask when the tale has ended?** It asks only about an unfinished one. So one press forgets an ended tale and all of its steps for good, though Undo could have gone back to try another ending. Its button is now next to Redo. And at 1920 by 1080, "Be another amoeba" appears right where "Come to a full stop" was. A double click there is safe, but two clicks 0.6 s apart erased thirty words and 36 steps.
- **Should the player be told when the list of endings can't be read?** Cut short to `["sea","moon","ri`, it shows 0 of 10 found, with no notice. The browser keeps the old text under "endings.unread".

### What was tried, and was sound

- 1,276 random actions in two tabs, against a separate model of the rules: swallows, tugs, answers, Undo, Redo, reloads, dialogs, frozen tabs and Start over. The saved tale, the beliefs, the open answers, the marks on places and both buttons always agreed with it. No jam came up.
- All ten endings, and 36 hints. 34 led to their belief in as many tugs as they said, and two offered no way. The endings' passages were read against the lives that reach them.
- Undo and Redo after a drag by mouse or finger, in the middle of one, behind a dialog, with Caps Lock, a Russian layout and a simulated Mac, and with the keys held down up to a burst.
- Double clicks and taps on answers and endings, and the flood on a phone of 390 by 800.
- A tale and its steps cut short, an unknown ending, and a full browser.
- A thousand steps of thirty words. They load in 0.4 s, and 100 Undos and 100 Redos gave back the same save.
