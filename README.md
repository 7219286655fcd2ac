# The Amoeba and the Sentence

An epic on a wet shopfront, in HTML and SVG. An amoeba swallows a neon sentence of thirty words, one at a time, and believes everything so far. On the way it meets the gutter's rotifers, a prophetic moth and a flood. There are 24 beliefs to fold and nine endings.

    stet run    # serves the page, and prints its address
    stet test
    stet prove

It's written in Stet, whose pages are experimental. It has only been tried in Chromium.

## How to play

- **Swallow** each word by choosing a place for it beside the last one. Words lie like bricks, so each can touch six others. A place's number is how much it would stretch the membrane. A gold place makes a belief, and a red one would burst you.
- **Refold** by dragging a word, or by pressing it and then a place. The sentence trails after it like a rope. Tab and Enter work too.
- **Answer** those you meet. Most answers need a belief, and you can refold while they wait. Hint leads you there a tug at a time, if it can find a way.
- **End** by finishing the sentence, letting go, dividing or bursting, or in what you make of the flood.

The tale and the endings that you've found are kept in the browser. Undo goes back as far as the last reload.

## The rules, and how they're kept

The rules are in site/src/rules, which has no vars or views. The proofs cover calls that return, so they don't rule out a panic.

**A belief is available exactly when its words are touching.**
- Proved: a belief is listed exactly when its words are inside one living amoeba, each touching the next. An answer is allowed exactly when its encounter is waiting and any belief that it needs is held. Dividing is allowed exactly when HALF EVERYTHING is held, until the tale ends.
- Only tested: finding a belief's words from its phrase, and when each encounter comes.

**Swallowed words keep their order, and none disappears unaccounted for.**
- Proved: the coil is an unbroken run of the sentence, in which each word touches the next and no two share a place. The ledger lists every word at just one place, in order. A word leaves the sign only by being swallowed in its turn, leaves the amoeba only as a gift or at an ending, and then stays put. Dividing shares out the words in order, and the halves differ by one word at most.
- Undo and Start over aren't moves. They bring back a whole earlier tale, or a new one.

**You're warned before any choice that could burst you.**
- Proved: the amoeba has burst exactly when its stretch is more than its membrane, and a move's forecast says that it bursts exactly when it would. `game.advance`, which makes every move, is never given a burst unless the player has just said yes in a dialog. From the first word on, a living tale can always end by letting go instead.
- Only tested: how the stretch is counted, the dialog's wording, and the red markings.

**Every ending can be reached.**
- Proved: the build plays a walkthrough to each ending through the real rules.
- Only tested: that the same walkthroughs work through the page's controls, and that between them they give every answer.

All that's drawn is only tested, as are dragging, hints, Undo, saving, two open tabs, and keeping the coil, its beliefs and its membrane on a phone's screen.

## The code

| In site/src | What it has |
|-|-|
| rules/ | The coil, beliefs, encounters, the tale, its ledger, the search for hints, and the walkthroughs, which are spoilers |
| story/ | The verses, scenes and epilogues |
| game.stet, hand.stet, hint.stet | The state: the tale, the gesture in progress, and the hint being followed |
| stage/ | The picture, including an alphabet of neon tubes |
| panel/ | The text and controls round the picture |

It uses Stet's look, icons, dialog, toasts, tooltips, shortcuts and extra/undo. It leaves out extra/zoomable, which would enlarge a long coil on a phone, because that pans on a drag and here a drag refolds. The picture allows the browser's own pinch zoom instead.
