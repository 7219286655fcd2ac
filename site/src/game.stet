// The tale that's being played, and the endings found so far. Only this file can change them.
import storage
import widgets/dialog
import ./rules/ending { Ending }
import ./rules/ledger
import ./rules/saves
import ./rules/session { Session, Steps }
import ./rules/tale { Move, Tale }

live saved_tale =
  storage.slot("tale", Tale(), from_text: saves.read_tale, on.outside_change: follow_other_tab())

live saved_endings = storage.slot("endings", List<Ending>(), from_text: saves.read_endings)

// Undo's steps have no slot, since a slot keeps a copy of damaged text, which could crowd out the
// tale.
const steps_key = "steps"

live steps_watch = storage.watch(steps_key, on.outside_change: follow_other_steps())

// The slot is silent if another tab's changes end where they began, and this isn't.
live tale_watch = storage.watch("tale", on.outside_change: note_interruption())

// How often another tab may have played. A return by Back counts, since anything may have been
// missed.
var interruptions = 0

// This is kept apart from the slot, so that the tale goes on in a browser that won't save it.
var playing = resumed()

// This lasts until the first swallow here, saved or not, or until another tab saves a tale.
pub var was_unreadable = @saved_tale.is_unreadable

pub live current = @playing.tale
pub live news = @playing.news
pub live beliefs = ledger.beliefs(@current)
pub live can_take_back = @playing.can_take_back()
pub live can_put_back = not @playing.undone.is_empty()
pub live endings_found = saves.endings_found(@saved_endings.value)

pub action play(move: Move) {
  skip if running

  before = copy @current
  next = before.after(move) else return
  if next.ending == :burst {
    is_willing = await agrees_to_burst(next)

    // Another tab may have moved the tale on while the question was open.
    if not is_willing or @current != before { return }
  }

  advance(move)
}

fn agrees_to_burst(next: Tale) -> Bool {
  claim if result { dialog.confirm(title: "This will burst you") returned true }

  await dialog.confirm(
    "This will burst you",
    detail: "That would stretch the membrane to {next.coil.stretch()},"
      + " when it could bear only {next.membrane}.",
    accept: "Burst anyway",
    decline: "Hold together",
    is_destructive: true,
  )
}

// Every move ends up here. The claims in app.stet see to that, and say when one may burst the
// amoeba.
pub fn advance(move: Move, is_same_step: Bool = false) {
  @playing.play(move, is_same_step)
  @was_unreadable = false
  save()
}

pub fn take_back() {
  if not @can_take_back { return }
  @playing.take_back()
  save()
}

pub action put_back() {
  skip if running

  next = copy (@playing.undone.first() else return)
  if next.ending == :burst {
    is_willing = await agrees_to_burst(next)

    // It's no longer waiting if another tab changed the tale while the question was open.
    if not is_willing or @playing.undone.first() != next { return }
  }

  @playing.put_back()
  save()
}

pub action start_over() {
  skip if running

  (before, interruptions_before) = (copy @current, @interruptions)
  is_sure = await agrees_to_forget(before)

  // A tale that another tab has played since may look the same, and still be a different one.
  if not is_sure or @current != before or @interruptions != interruptions_before { return }

  @playing.start_over()
  save()
}

fn agrees_to_forget(told: Tale) -> Bool {
  claim if result { dialog.confirm(title: "Start over?") returned true }

  await dialog.confirm(
    "Start over?",
    detail: "This amoeba and its {told.coil.cells.size.with_noun("word", "words")}"
      + " will be forgotten. The endings that you've found won't be.",
    accept: "Forget it",
    decline: "Keep going",
  )
}

// The steps get only the room that's left once the tale and the endings have had theirs.
fn save() {
  _ = Storage.set(:local, steps_key, none)
  @saved_tale.set(@current)
  if @current.ending is some(outcome) {
    @saved_endings.change(found => if not found.has(outcome) { found.push(outcome) })
  }

  _ = Storage.set(:local, steps_key, saves.write_steps(@current, @playing.steps))
}

fn saved_steps() -> Steps? {
  saves.read_steps(@saved_tale.value, try Storage.get(:local, steps_key))
}

fn resumed() -> Session { Session(@saved_tale.value, saved_steps() else []) }

fn follow_other_tab() {
  @playing = resumed()
  @was_unreadable = false
}

// Another tab's steps may come after its tale, or change while the tale stays the same.
fn follow_other_steps() {
  note_interruption()
  if saved_steps() is some(steps) and steps != @playing.steps { follow_other_tab() }
}

// This leaves the tale alone, since it may have moves that there was no room to save.
fn note_interruption() {
  @interruptions += 1
  @playing.forget_undone()
}
