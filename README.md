# The Amoeba and the Sentence

This is a game of folding words, told as an epic on a wet shopfront. You're an amoeba who swallows a neon sentence of thirty words, one at a time, and believes everything so far. The sentence only fits if you coil it, and words that a fold presses together become beliefs. These decide what you can say to the gutter's rotifers, a prophetic moth and a flood. There are 25 beliefs to fold, two friends or foes to make, and ten endings to find.

## How to run and play it

It's a web page of HTML and SVG, written in Stet. Run this in the project's folder, and open the address that it prints:

    stet run

Here's a first game.

1. Press Swallow, and YOU is inside the amoeba.
2. Lay ARE, THE and ONE, each by pressing the place to the right of the last word. The gauge under the picture says "Stretched 9 of 14: supple".
3. Lay MILLIONTH down and to the left. The place to its left is now gold, so lay CUSTOMER there. It touches THE, and you believe THE CUSTOMER.
4. Lay TO and WIN, each to the left. You now believe TO YOU and YOU WIN too, and the rotifers bar your way.
5. Press "Tell them that they win", which YOU WIN has opened. Your membrane grows, and the gauge says "Stretched 11 of 18: supple".

From there, go on until you finish the sentence, let go, divide or burst, or end in what you make of the flood.

- **To refold,** drag a word with the left button or a finger, or press it and then a place. Tab and Enter work too.
- **To open an answer,** refold while its encounter waits. Hint leads you there a tug at a time, if it can find a way.
- **To go back,** press Undo or Ctrl+Z. Redo is Ctrl+Shift+Z. On a Mac, use Cmd.

Stet's pages are experimental, and this one has only been tried in Chromium. It has one known limit: if the mouse's release never reaches the page, a drag goes on.

## The rules

These add to the brief in SPEC.md.

### Folding

Words lie like bricks, so each can touch six others. The next word can be laid in any empty place beside the last, unless an encounter is waiting. A word can be tugged to any empty place beside it, if it's at an end of the coil or would still touch the word before or after it. The sentence trails after it like a rope, and the other words move only to stay in touch.

A belief's words have to be inside one living amoeba, and touch in order. So YOU ARE LOVED needs LOVED against ARE, and against YOU won't do. A gold place makes a belief.

### Bursting and jams

The stretch is half of the coil's bare sides, and a place's number is how much it would add. The amoeba bursts when its stretch is more than its membrane. A place that would burst it is red.

An amoeba is jammed when its tale hasn't ended, and every swallow, tug and answer that's allowed would burst it. Each place or answer that would leave it so is marked. The mark looks just one move ahead, so an unmarked move may still lead to a dead end that isn't yet a jam. A jammed amoeba is told so, and which of Undo, dividing and letting go it has. It isn't offered the hint on making room.

### Encounters

An encounter waits from when its word is swallowed until it's answered. Meanwhile, an answer is open exactly when the amoeba has any belief and any friend that it needs, and no foe refuses it. A Hint finds a belief, and doesn't promise that its answer is safe, which the card's mark tells.

While an encounter is still some words away, an omen counts down to it, and names the beliefs and friends that would help. It doesn't urge a belief whose answer can no longer open, because a standing has closed it or one of its words was given away.

The next encounter is out of reach when the least stretch of the n words that would then be inside is more than the membrane. That's the square root of 12n − 3, rounded up, and words given away don't count. Being in reach doesn't promise a safe way to that fold, and the rule looks no further than that encounter. An open answer that would leave the tale going on, with the next encounter out of reach, says so on its card, alongside any jam mark. The omen then names the encounter, says that it's out of reach, and gives the membrane that it needs, with no countdown, beliefs or friends. The hint on making room is offered even then.

### Regard

The rotifers and the moth each have a regard for the amoeba, which is the sum of this tale's answers to them. At 2 or more they're a friend, at −2 or less a foe, and otherwise a stranger. The strip under the picture shows it from each one's first encounter, and a card shows any change and any new standing.

| Change | The rotifers | The moth |
|-|-|-|
| +3 | Set your first words free | Give her your oldest word |
| +2 | Propose their health; Tell them that they are enough | Ask whether you will die; Show her the void within; Tell her that she is loved; Tell her the whole truth |
| +1 | Tell them that they win | Tell her that you both exist; Show her your own reading |
| −1 | Explain that they don’t exist | |
| −3 | Eat the Speaker | Claim her as part of the prize |

At the flood, "Let the rotifers moor you" and "Shelter under her wings" each need that friend and no belief, and cost 1 membrane. As foes, the rotifers close "Link arms with the gutter", and the moth "Wait to be rescued". "Stay with your friends" needs both friends and LOVED AGAIN, and leads to The Regulars. A card that's closed by a standing says so, and has no Hint.

The Parliament and The Moth Despairs open by recalling the earlier answer. An ending has a passage on each creature that was answered, by its standing, and never contradicts the life.

### Gifts and ways out

A word leaves the amoeba only as a gift or at an ending, and then stays put. From the first word on, a living amoeba can always let go, and it can divide exactly when it holds HALF EVERYTHING. The halves share out the words in order, differ by one word at most, and keep their folds. The page says which half holds each belief.

While a gift or Divide in two is open, its card names the beliefs that it would lose. For a gift that would burst the amoeba, that's all of them.

### Questions

The page asks before a move or a Redo that would burst the amoeba, and before Start over or "Be another amoeba", whether or not the tale has ended. Everything else goes ahead unasked, including a jam, a gift, dividing and letting go. A no changes nothing. The no to starting over reads "Keep going", even for an ended tale.

If another tab plays while a question is open, a yes to Redo or Start over lapses, even if that tab ends just where it began. A yes to a move lapses only if the tale is now different. No notice says that a yes has lapsed.

### Undo and Redo

Each move is a step, and so is a whole drag. Undo takes back the newest of up to a thousand, and Start over clears them. An ending that's undone stays found.

Redo puts back the step that Undo last took back, just as it was, and then those that followed it, in order. Each is then an ordinary step again. Redo puts down any word in hand, and has no jam mark. With nothing to put back, its button is disabled and its keys do nothing. It stops short of an answer that's closed, which is forgotten with all that followed it.

What's waiting for Redo belongs to the tab, and isn't saved. It's forgotten on any new move, Start over or a reload, and when another tab changes the tale, even back to where it began. Returning by the browser's Back always forgets it too. Picking up a word, a Hint or a dialog doesn't.

### Saves

The browser keeps the tale, Undo's steps and the endings found, and every tab shares them. If it can't save, the game goes on.

A saved tale has to add up. Its coil is whole, and within a billion cells of the start. Its encounters were answered in turn, and no answer needed a word that had been given away or a friend that hadn't been made. Its membrane and gifts are just what those answers gave, and any ending was earned. A save that fails is replaced by a new tale, and the player is told until the first swallow. The browser keeps the old text under "tale.unread".

A save needn't prove how it was played, since whoever edits one fools only themselves. So nothing checks that its folds were reached safely, that an earlier answer's words were touching, or that its endings were really found. A save from before there was regard opens with the regard that its answers earned, even if a foe would now refuse one. Once undone, that answer is closed.

Saved steps are all dropped unless they lead to this very tale, and each is an unfinished tale that adds up. Steps that are damaged, or that there's no room for, never cost the tale or the endings. In the list of endings, each counts once, and an unknown name costs none of the others. An unreadable list counts as none found, with no notice.

### The screen

On a phone, the coil, its beliefs, its membrane and the standings stay in sight, and Show answers brings the answers into view with one tap. At 390 by 800, the title and all five buttons fit on one line. Endings and How to play open at their headings on any screen. The flood is drawn as a black wave, with a paper cup at its head.

## What's proved, and what's only tested

`stet prove` checks the proofs, and `stet test` runs the tests. Most proofs are about the rules alone. All that's drawn or said on the page is only tested, and so is whether each button, key and drag makes the right move.

| Subject | What's proved | What's only tested |
|-|-|-|
| Folding | Just the swallows and tugs above are allowed, and each word lands or trails as they say. The coil is an unbroken run of the sentence, with no two words in one place. A belief is listed exactly when its words touch, and a forecast lists exactly those gained and lost. | The page offers a place for each move, and draws touching words as touching. |
| Bursting and jams | The amoeba bursts and jams exactly as defined, and a forecast says so exactly when it would. After any other move that doesn't end the tale, there's one to make besides bursting, dividing and letting go. | The marks, the gauge and the prompt show it. |
| Encounters | They wait and their answers open exactly as stated, taking each one's place, belief and cost as given. Some answer is always open, though it may burst you. An omen leaves out exactly the answers that a standing or a gift has closed, and no swallow or tug reopens one. Reach and the membrane needed follow the formula, a forecast agrees with the omen that follows, and no swallow or tug that's survived changes reach. | The formula is the least stretch for up to thirty words. A Hint's tugs lead to its belief. |
| Regard | A regard and a standing follow the table and its limits. A new tale's is 0, and only an answer to that creature changes it. | A standing is right after a reload or an Undo, and the passages vary as they should. That no ending contradicts the life was checked by reading. |
| Gifts and ways out | The ledger lists every word at just one place, in order, and words leave the sign and the amoeba only as stated. Letting go and dividing are open as stated, and dividing loses only the beliefs that spanned the cut. The build plays a walkthrough to every ending. | The walkthroughs work through the page's controls, and with one more game they give every answer. |
| Questions | No move or Redo bursts the amoeba without a yes about that very burst, and starting over never forgets a tale without a yes about it just as it stands. These two proofs cover the whole page, and rest on Stet's experimental model of one. | A yes goes ahead, a no changes nothing, and a yes lapses after another tab has ended where it began. |
| Undo and Redo | The newest thousand steps are kept, and Undo brings them back in order, but never an ending. Redo brings back just what Undo took, in order, unless it comes to a closed answer, which no move made by today's rules can be. A move, Start over or loading a tale leaves nothing for Redo, and Start over leaves no steps. | A drag is one step. Back or another tab's play forgets what's waiting, even in a frozen tab, and a word in hand, a Hint or a dialog doesn't. |
| Saves | Every move leaves a tale that adds up, apart from its distance from the start. An ending counts once. | The right tale and steps are loaded and saved, in two tabs or a full browser. Honest saves open, including every run of answers from before there was regard. |

Working out a move, its forecast or the ledger is proved not to crash, unless a word is some two billion cells from the start. The rest of the code has no such proof.

Whether a save and its steps add up is checked each time they're read. The compiler checks that only `game.resumed` loads a tale, that only `game.save` saves one, and that the page has no other way to end one. It also stops a change that would refuse honest saves, such as a new cost for an answer. It couldn't prove that of saves from before there was regard, so saved/ vouches for them.

## The code

| In site/src | What it has |
|-|-|
| rules/ | The coil, beliefs, encounters, regard, the tale, its ledger, the session, reading saves, the search for hints, and the walkthroughs, which are spoilers. It has no vars or views |
| story/ | The verses, scenes and epilogues, and how creatures and numbers are spoken of |
| game.stet, hand.stet, hint.stet | The state: the session, the gesture in progress, and the hint being followed |
| autosave.stet | The browser's storage, and what a tab hears of the others |
| stage/ | The picture, including an alphabet of neon tubes |
| panel/ | The text and controls round the picture |

Tests lie beside the code that they try, and those of game.stet and autosave.stet are in game/, by subject. The lives that they share are in rules/helpers.tests.

The page uses Stet's look, icons, dialog, toasts, tooltips and shortcuts. It leaves out extra/undo, whose steps can't be listed or saved. It also leaves out extra/zoomable, which would enlarge a long coil on a phone, because that pans on a drag and here a drag refolds. The picture allows the browser's own pinch zoom instead.
