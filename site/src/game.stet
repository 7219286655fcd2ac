// The tale that's being played, and all that can change it. Only this file can.
import widgets/dialog
import ./autosave { OutsideChange }
import ./rules/ledger
import ./rules/session { Session }
import ./rules/tale { Move, Tale }

live saved = autosave.keeper(on.outside_change: follow_other_tab(value))

// How often this tab has heard that another may have played.
var interruptions = 0

// This is kept apart from what's saved, so that the tale goes on in a browser that won't save it.
var playing = resumed()

// This lasts until the first swallow here, saved or not, or until another tab saves a tale.
pub var was_unreadable = @saved.is_unreadable

pub live current = @playing.tale
pub live news = @playing.news
pub live beliefs = ledger.beliefs(@current)
pub live can_take_back = @playing.can_take_back()
pub live can_put_back = not @playing.undone.is_empty()
pub live endings_found = @saved.endings_found

pub action play(move: Move) {
  skip if running

  before = copy @current
  next = before.after(move) else return
  if next.ending == :burst {
    is_willing = await agrees_to_burst(next)

    // Another tab may have moved the tale on while the question was open.
    if not is_willing or @current != before { return }
  }

  advance(move)
}

fn agrees_to_burst(next: Tale) -> Bool {
  claim if result { dialog.confirm(title: "This will burst you") returned true }

  await dialog.confirm(
    "This will burst you",
    detail: "That would stretch the membrane to {next.coil.stretch()},"
      + " when it could bear only {next.membrane}.",
    accept: "Burst anyway",
    decline: "Hold together",
    is_destructive: true,
  )
}

// Every move ends up here. The claims in app.stet see to that, and say when one may burst the
// amoeba.
pub fn advance(move: Move, is_same_step: Bool = false) {
  @playing.play(move, is_same_step)
  @was_unreadable = false
  save()
}

pub fn take_back() {
  if not @can_take_back { return }
  @playing.take_back()
  save()
}

pub action put_back() {
  skip if running

  next = copy (@playing.undone.first() else return)
  if next.ending == :burst {
    is_willing = await agrees_to_burst(next)

    // It's no longer waiting if another tab changed the tale while the question was open.
    if not is_willing or @playing.undone.first() != next { return }
  }

  @playing.put_back()
  save()
}

pub action start_over() {
  skip if running

  (before, interruptions_before) = (copy @current, @interruptions)
  is_sure = await agrees_to_forget(before)

  // A tale that another tab has played since may look the same, and still be a different one.
  if not is_sure or @current != before or @interruptions != interruptions_before { return }

  @playing.start_over()
  save()
}

fn agrees_to_forget(told: Tale) -> Bool {
  claim if result { dialog.confirm(title: "Start over?") returned true }

  await dialog.confirm(
    "Start over?",
    detail: "This amoeba and its {told.coil.cells.size.with_noun("word", "words")}"
      + " will be forgotten. The endings that you've found won't be.",
    accept: "Forget it",
    decline: "Keep going",
  )
}

fn save() { @saved.save(@current, @playing.steps) }

fn resumed() -> Session { Session(@saved.tale, @saved.read_steps() else []) }

// This is all that another tab, or a return by Back, can do to this one. It always costs Redo its
// steps. But the tale is replaced only if what's saved has changed, since it may have moves that
// there was no room to save.
fn follow_other_tab(change: OutsideChange) {
  @interruptions += 1
  @playing.forget_undone()
  is_outdated = match change {
    :different_tale => true
    :tale_written => false
    :steps_written => @saved.read_steps() is some(steps) and steps != @playing.steps
  }

  if is_outdated {
    @playing = resumed()
    @was_unreadable = false
  }
}
