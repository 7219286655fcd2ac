# The Amoeba and the Sentence

An epic on a wet shopfront, in HTML and SVG. An amoeba swallows a neon sentence of thirty words, one at a time, and believes everything so far. On the way it meets the gutter's rotifers, a prophetic moth and a flood. There are 25 beliefs to fold, two friends or foes to make, and ten endings.

    stet run    # serves the page, and prints its address
    stet test
    stet prove

It's written in Stet, whose pages are experimental. It has only been tried in Chromium. It has one known limit: if the mouse's release never reaches the page, a drag goes on.

## What the owner has decided

- **Undo's steps belong to the tale.** There are up to a thousand, a drag is one, and they outlast a reload and reach every tab. An ending that's undone stays found. Start over clears the steps. Steps that are damaged, or that the browser has no room for, may be lost, but never cost the tale or the endings.
- **Start over and "Be another amoeba" ask first,** whether or not the tale has ended. A no changes nothing.
- **Redo puts back the step that Undo last took back,** just as it was, and then those that followed it, in order. It puts down any word in hand. With nothing to put back, its button is disabled and its keys do nothing. A step that's put back is an ordinary step again, which is saved, reaches other tabs and can be undone.
- **Redo asks before it puts back a burst,** and a no leaves the burst waiting. It puts back a jam unasked.
- **What's waiting for Redo belongs to the tab,** and isn't saved. It's forgotten on any new move, Start over or a reload, and when another tab changes the tale, even if that ends just where it began. Leaving the page and returning by the browser's Back forgets it too, whether or not another tab has played. Picking up a word, a Hint or a dialog doesn't forget it.
- **On a phone of 390 by 800, the title and all five buttons fit on one line.**
- **Endings opens at its heading,** on any screen, and so does How to play.
- **An amoeba may jam.** It's jammed when its tale hasn't ended, and every swallow, tug and answer that's allowed would burst it. Each place or answer that would leave it so is marked, and goes ahead unasked. The mark looks just one move ahead, so an unmarked move may still lead to a dead end. A jammed amoeba is told so, and which of Undo, dividing and letting go it has.
- **An encounter may be out of reach.** The least stretch of n words is the square root of 12n − 3, rounded up. The next encounter is out of reach when that, for the words that would then be inside, is more than the membrane. Words given away don't count. Being in reach doesn't promise a safe way to that fold, and the rule doesn't look beyond that encounter.
  - An open answer that would leave the tale going on, with the next encounter out of reach, says so on its card, alongside any jam mark. It goes ahead unasked.
  - The omen then names the encounter, says that it's out of reach, and gives the membrane that it needs. It has no countdown, and urges no belief or friend.
- **A Hint finds a belief,** and doesn't promise that its answer is safe. The card's mark tells that.
- **Gifts, dividing and letting go don't ask first.** While a gift or Divide in two is open, its card names the beliefs that it would lose. For a gift that would burst the amoeba, that's all of them.
- **The player is told of a save that can't be read,** until the first swallow of the new tale. The browser keeps the old text, under "tale.unread".
- **An unreadable list of endings counts as none found,** with no notice.
- **A belief of three words must touch in order.** YOU ARE LOVED needs LOVED against ARE, and against YOU won't do.
- **A save needn't prove how it was played,** since whoever edits one fools only themselves.
- **The rotifers and the moth each have a regard for the amoeba,** which is the sum of this tale's answers to them. At 2 or more they're a friend, at −2 or less a foe, and otherwise a stranger. It's shown from each one's first encounter, and a card shows any change and any new standing.

  | Change | The rotifers | The moth |
  |-|-|-|
  | +3 | Set your first words free | Give her your oldest word |
  | +2 | Propose their health; Tell them that they are enough | Ask whether you will die; Show her the void within; Tell her that she is loved; Tell her the whole truth |
  | +1 | Tell them that they win | Tell her that you both exist; Show her your own reading |
  | −1 | Explain that they don’t exist | |
  | −3 | Eat the Speaker | Claim her as part of the prize |

- **Friends open answers, and foes close them.** At the flood, "Let the rotifers moor you" and "Shelter under her wings" each need that friend and no belief, and cost 1 membrane. As foes, the rotifers close "Link arms with the gutter", and the moth "Wait to be rescued". "Stay with your friends" needs both friends and LOVED AGAIN, and leads to The Regulars. A card that's closed by someone's standing says so, and has no Hint.
- **An omen names the friends who'd help,** and doesn't urge a belief whose answer can no longer open, whether a standing has closed it or one of its words was given away.
- **The telling remembers.** The Parliament and The Moth Despairs open by recalling the earlier answer. An ending has a passage on each creature that was answered, by its standing, and never contradicts the life.
- **Saves from before there was regard still open,** with the regard that their answers earned, even if a foe would now refuse one of them. Once undone, that answer is closed. Redo stops short of it, and it's forgotten with all that followed it. Earlier steps can still be put back.
- **The flood is drawn as a black wave,** with a paper cup at its head. On a phone, the answers are one tap away at most, with the coil still showing. After dividing, the page says which half holds each belief.

## How to play

- **Swallow** each word by choosing a place for it beside the last one. Words lie like bricks, so each can touch six others. A place's number is how much it would stretch the membrane. A gold place makes a belief, and a red one would burst you. One that says JAMS leaves no safe move to follow it.
- **Refold** by dragging a word, or by pressing it and then a place. The sentence trails after it like a rope. Tab and Enter work too.
- **Answer** those you meet. Most answers need a belief, and you can refold while they wait. Hint leads you there a tug at a time, if it can find a way. Show answers brings them into view. A card says if it would put the next encounter out of reach.
- **Be remembered.** The strip under the picture shows how you stand with the rotifers and the moth. Friends open answers at the flood and after it, and foes refuse you.
- **Go back** with Undo, or Ctrl+Z. Redo, or Ctrl+Shift+Z, puts back what Undo took. On a Mac, use Cmd.
- **End** by finishing the sentence, letting go, dividing or bursting, or in what you make of the flood.

The tale, Undo's steps and the endings that you've found are kept in the browser. What's waiting for Redo isn't.

## The rules, and how they're kept

The rules are in site/src/rules, which has no vars or views. Most proofs are about those rules alone. Whether each button and key makes the right move is only tested. The two proofs that say "of the whole page" cover every control, and rest on Stet's experimental model of a page.

Working out a move, its forecast or the ledger of where the words are is proved not to crash, unless a word is some two billion cells from the start. The rest of the code has no such proof.

**A belief is available exactly when its words are touching.**
- Proved: a belief is listed exactly when the words of its phrase are inside one living amoeba, each touching the next. A forecast lists exactly the beliefs that its move would gain and lose.
- Proved: until the tale ends, an encounter waits from when its word is swallowed until it's answered. An answer is allowed exactly when its encounter is waiting, any belief that it needs is held, any friend that it needs is a friend, and no foe refuses it. Whoever is waiting, some answer is allowed, though it may burst you. Dividing is allowed exactly when HALF EVERYTHING is held.
- Only tested: that words which touch are drawn touching, and that the page shows those beliefs, answers and forecasts, each card's price, which half holds each belief, and the news of the last move. The proofs take each encounter's place, and each answer's belief and cost, as given.

**Each regard is exactly the sum of this tale's answers.**
- Proved: a regard is the sum of the tale's answers by the owner's table above, and a standing follows from it by the owner's limits. A new tale's is 0. No move but an answer changes it, and an answer changes only its own creature's. It isn't stored, so whatever brings back a tale brings back its regard.
- Proved: an omen, which tells of the next encounter, leaves out an answer only if a standing or a gift has closed it, and leaves out all of those. No swallow or tug could open one again.
- Only tested: what the strip, the cards and the omens say, when a standing is first shown, and that it's right after a reload, an Undo or a new life. So are the recollections, the endings' passages and how friends and foes are drawn. That no ending contradicts the life was checked by reading, and the phrases that vary are tested.

**Swallowed words keep their order, and none disappears unaccounted for.**
- Proved: the coil is an unbroken run of the sentence, in which each word touches the next and no two share a place. The ledger lists every word at just one place, in order. A word leaves the sign only by being swallowed in its turn, leaves the amoeba only as a gift or at an ending, and then stays put.
- Proved: dividing shares out the words in order, and the halves differ by one word at most. Each keeps its folds, and so loses only the beliefs that spanned the cut.
- Only tested: the ledger's headings, and the words shown under them.
- Proved of the whole page: Start over and "Be another amoeba" forget a tale, ended or not, only after a yes about that tale, just as it stands. That a no changes nothing, that a yes lapses if another tab has played meanwhile, even back to the same tale, and that a new tale otherwise begins, are only tested.

**You choose where to fold.**
- Proved: until the tale ends, the next word can be laid in any empty place beside the last, unless an encounter is waiting. A word can be tugged to any empty place beside it, if it's at an end of the coil or would still touch the word before or after it. No other swallow or tug is allowed.
- Proved: the word lands where it was put. The others move only in a tug, and only to stay in touch.
- Only tested: that the page offers a place for each of those moves, and says when the coil is too taut for any.

**You're warned before any choice that could burst you.**
- Proved: the amoeba has burst exactly when its stretch, which is half of the coil's bare sides, is more than its membrane. A move's forecast says that it bursts exactly when it would. From the first word on, a living tale can always end by letting go instead.
- Proved of the whole page: no move or Redo bursts the amoeba unless the player has just said yes to the warning about that very burst.
- Checked by the compiler: the page has no other way to end a tale, apart from loading one that has ended. Only `game.resumed` loads a tale, and only `game.save` saves one. That the right tale is loaded, saved and drawn is only tested.
- Only tested: the dialog's figures and buttons, that a yes goes ahead, the red markings, and how thin the membrane is said and drawn to be.

**A move is marked as jamming exactly when it would leave the amoeba jammed.**
- Proved: a move's forecast says that it jams exactly when the tale would go on, and every swallow, tug and answer that's then allowed would burst the amoeba. After any other move that doesn't end the tale, there's one more to make besides bursting, dividing and letting go.
- Only tested: that the places, the answers and the prompt show it, and that a jammed amoeba is told its ways out, whatever is in hand. It isn't offered the hint on making room. Redo has no such mark, and puts back a jam unasked.

**An answer is marked as putting the next encounter out of reach exactly when the omen would then say so.**
- Proved: the next encounter counts as out of reach exactly when the owner's formula, for the words that would then be inside, gives more than the membrane, and that figure is what it needs. An answer's forecast says so exactly when the tale would go on, with an omen of such an encounter. No swallow or tug that the amoeba survives changes what's in reach.
- Only tested: that the card and the omen show it. So is the formula itself: for every length up to thirty, a spiral has just that stretch, and no smaller one has room for the words.

**Every ending can be reached.**
- Proved: the build plays a walkthrough to each ending through the real rules.
- Only tested: that the same walkthroughs work through the page's controls, and that with one more game they give every answer.

**Undo brings back the same tales in the same order, reloaded or not.**
- Proved: each move keeps the tale before it as a step, unless the page says that it's part of the same drag. The newest thousand steps are kept. Undo brings back the newest, and Start over clears them. Undo never brings back an ending, so it can't burst the amoeba.
- Checked at run time whenever steps are read: they're saved for this very tale, and each is an unfinished tale that adds up. Otherwise they're all dropped.
- Only tested: that a drag is one step and any other move is its own, that Undo is enabled when there's a step, that the steps come back after a reload and in other tabs, and that they make way for the tale and the endings in a full browser.

**Redo puts back exactly what Undo took back, and never a step from a tale that's been left, or an answer that's closed.**
- Proved: Redo brings back the tale that Undo last left, with the same folds, answers, gifts and membrane, and then the later ones in order. Each can be undone again, and no older step is lost. With nothing waiting, Redo changes nothing.
- Proved: Redo gives an answer only if it's open. Undoing one that's closed forgets it and all that followed. That's the one exception to the line above, and it never applies to a move made by today's rules.
- Proved: a move or Start over in this tab forgets all that's waiting, and a tale that has just been loaded has nothing waiting.
- Only tested: that a reload, Back or another tab's change forgets what's waiting, even in a tab that was frozen, and that a word in hand, a Hint or a dialog doesn't. So are putting down the word, that a drag comes back whole, that what's put back is saved, and that the buttons fit on a phone.

**A saved tale has to add up.**
- Proved of every move, and checked at run time whenever a save is read: the coil is whole, and the encounters were answered in turn. No answer needed a word that had been given away, or a friend that hadn't been made. The membrane and the gifts are just what those answers gave, and any ending was earned.
- A save that fails is replaced by a new tale, as is one that's over a billion cells from the start. So changing what an answer costs would refuse honest saves, and `stet check` stops that until they're dealt with.
- Proved: an ending counts once, however often it's in the saved list.
- Only tested: that an honest save is accepted, that the player is told of one that isn't, and that an unknown name in the list of endings is dropped without costing the others.
- Only tested: that saves from before there was regard still open. `stet check` couldn't prove it, so saved/ vouches for it, and a test reads every run of answers that such a tale could go on from.
- Not checked: that no foe would have refused a saved answer, since older saves may hold one. And a save has no list of moves, so it can't show that its folds were reached safely, or that an earlier answer's words were touching at the time. The list of endings found is taken on trust.

All that's drawn is only tested, as are dragging, keys, hints, saving, two open tabs, where a dialog opens, and keeping the coil, its beliefs, its membrane and the standings on a phone's screen, with the answers a tap away.

## The code

| In site/src | What it has |
|-|-|
| rules/ | The coil, beliefs, encounters, regard, the tale, its ledger, the session, reading saves, the search for hints, and the walkthroughs, which are spoilers |
| story/ | The verses, scenes and epilogues, and what's said of the rotifers and the moth |
| game.stet, hand.stet, hint.stet | The state: the session, the gesture in progress, and the hint being followed |
| stage/ | The picture, including an alphabet of neon tubes |
| panel/ | The text and controls round the picture |

It uses Stet's look, icons, dialog, toasts, tooltips and shortcuts. It leaves out extra/undo, whose steps can't be listed or saved. It also leaves out extra/zoomable, which would enlarge a long coil on a phone, because that pans on a drag and here a drag refolds. The picture allows the browser's own pinch zoom instead.
