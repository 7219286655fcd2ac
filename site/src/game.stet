// The tale that's being played, and all that can change it. Only this file can.
import widgets/dialog
import ./autosave { OutsideChange }
import ./rules/ledger
import ./rules/session { Session }
import ./rules/tale { Move, Tale }

live saved = autosave.keeper(on.outside_change: follow_other_tab(value))

// How often this tab has heard that another may have played.
var interruptions = 0

// This is kept apart from what's saved, so that the tale goes on in a browser that won't save it.
var playing = resumed()

// This lasts until the first swallow here, saved or not, or until another tab saves a tale.
pub var was_unreadable = @saved.is_unreadable

pub live current = @playing.tale
pub live news = @playing.news
pub live beliefs = ledger.beliefs(@current)
pub live can_take_back = @playing.can_take_back()
pub live can_put_back = not @playing.undone.is_empty()
pub live endings_found = @saved.endings_found

pub action play(move: Move) {
  skip if running

  next = @current.after(move) else return
  if next.ending == :burst {
    asked = Question.move(from: copy @current)
    is_willing = await agrees_to_burst(next)
    if not is_willing or not still_stands(asked) { return }
  }

  advance(move)
}

// Every move ends up here. The claims in app.stet see to that, and say when one may burst the
// amoeba.
pub fn advance(move: Move, is_same_step: Bool = false) {
  @playing.play(move, is_same_step)
  @was_unreadable = false
  save()
}

pub fn take_back() {
  if not @can_take_back { return }
  @playing.take_back()
  save()
}

pub action put_back() {
  skip if running

  next = copy (@playing.undone.first() else return)
  if next.ending == :burst {
    is_willing = await agrees_to_burst(next)
    if not is_willing or not still_stands(:redo(to: next)) { return }
  }

  @playing.put_back()
  save()
}

pub action start_over() {
  skip if running

  told = copy @current
  asked = Question.start_over(told, interruptions: @interruptions)
  is_sure = await agrees_to_forget(told)
  if not is_sure or not still_stands(asked) { return }

  @playing.start_over()
  save()
}

// What the player was asked about, as it was when the question opened.
type Question = move(from: Tale) | redo(to: Tale) | start_over(told: Tale, interruptions: Int)

// Another tab may play while a question is open, and this says if a yes is still good. The three
// differ when that tab has ended up just where it began.
fn still_stands(asked: Question) -> Bool {
  match asked {
    // A move's yes stands then, since it's the very same burst.
    :move(from) => @current == from
    // Redo's lapses, since any play in another tab leaves nothing waiting.
    :redo(to) => @playing.undone.first() == to
    // Start over's lapses too, since a tale may look the same and still be a different one.
    :start_over(told, interruptions) => @current == told and @interruptions == interruptions
  }
}

fn agrees_to_burst(next: Tale) -> Bool {
  claim if result { dialog.confirm(title: "This will burst you") returned true }

  await dialog.confirm(
    "This will burst you",
    detail: "That would stretch the membrane to {next.coil.stretch()},"
      + " when it could bear only {next.membrane}.",
    accept: "Burst anyway",
    decline: "Hold together",
    is_destructive: true,
  )
}

fn agrees_to_forget(told: Tale) -> Bool {
  claim if result { dialog.confirm(title: "Start over?") returned true }

  await dialog.confirm(
    "Start over?",
    detail: "This amoeba and its {told.coil.cells.size.with_noun("word", "words")}"
      + " will be forgotten. The endings that you've found won't be.",
    accept: "Forget it",
    decline: "Keep going",
  )
}

fn save() { @saved.save(@current, @playing.steps) }

fn resumed() -> Session { Session(@saved.tale, @saved.read_steps() else []) }

// This is all that another tab, or a return by Back, can do to this one. It always costs Redo its
// steps. But the tale is replaced only if what's saved has changed, since it may have moves that
// there was no room to save.
fn follow_other_tab(change: OutsideChange) {
  @interruptions += 1
  @playing.forget_undone()
  is_outdated = match change {
    :different_tale => true
    :tale_written => false
    :steps_written => @saved.read_steps() is some(steps) and steps != @playing.steps
  }

  if is_outdated {
    @playing = resumed()
    @was_unreadable = false
  }
}
