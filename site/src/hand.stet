// What the player is doing between moves: holding a word, dragging one, or weighing up a move.
import ./game
import ./hint
import ./rules/belief { Belief }
import ./rules/cell { Direction }
import ./rules/instinct { Wish }
import ./rules/sentence { Word }
import ./rules/tale { Move, Tale }
import ./stage/camera { Camera, Pose }

// The camera holds still during a drag, or the cells would slide about under the pointer. `tale` is
// as the drag last left it, and `withheld` is the tug that it stopped short of, which would burst.
pub data Drag {
  word: Word,
  pointer: Int,
  pressed_at: Pose,
  lens: Camera,
  tale: Tale,
  withheld: Move? = none,
}

// A press may slip by this many pixels without becoming a drag.
const slip = 8.0

// A place keeps the pointer and the focus from one move to the next, so it's known by its
// direction.
pub type Control = place(Direction) | offer(Move)

var picked: Word? = none
var has_dragged = false
var pointed_belief: Belief? = none
var hovered: Control? = none
var focused: Control? = none

pub var drag: Drag? = none

pub live held: Word? = if @drag is some(drag) and @has_dragged {
  drag.word
} else if hint.advice is some(advice) {
  advice.word
} else {
  @picked
}

live aim: Control? = if @focused is none { @hovered } else { @focused }

// The move that the prompt forecasts.
pub live considered: Move? = match @aim {
  _ if @drag is some(drag) => drag.withheld
  some(:place(direction)) if @held is some(word) => Move.tug(word, direction)
  some(:place(direction)) => Move.swallow(direction)
  some(:offer(move)) => move
  none => none
}

// The belief whose words are picked out in the coil.
pub live sought: Belief? = if @pointed_belief is none { hint.goal } else { @pointed_belief }

// Once the tale has changed, whatever the player had in mind is out of date.
task follow_tale {
  restart on game.current

  @picked = none
  @pointed_belief = none
  if hint.advice is none { hint.forget() }

  // A drag goes on through the changes that it makes itself.
  if @drag?.tale != game.current { @drag = none }
}

// The pointer takes over from the keyboard, until the focus next moves.
pub fn hover(control: Control?) {
  @hovered = control
  @focused = none
}

pub fn focus(control: Control?) { @focused = control }

// Each control draws this, since one that's removed isn't told that it has lost the pointer or
// focus.
pub view Presence(control: Control) {
  task forget_when_gone {
    on_exit(() => {
      if @hovered == control { @hovered = none }
      if @focused == control { @focused = none }
    })

    await sleep(forever)
  }
}

pub fn point_at(wanted: Belief?) { @pointed_belief = wanted }

pub fn ask_instinct(wish: Wish) {
  put_down()
  hint.ask(wish)
}

pub fn put_down() {
  hint.forget()
  @picked = none
  @drag = none
}

pub fn toggle(word: Word) {
  was_held = @held == word
  put_down()
  if not was_held { @picked = word }
}

// A browser ends a drag with a click, which shouldn't pick the word up again.
pub fn click(word: Word) {
  if @has_dragged { @has_dragged = false } else { toggle(word) }
}

pub fn grab(word: Word, event: PointerEvent, lens: Camera) {
  if not can_drag_with(event) { return }
  @drag = Drag { word, pointer: event.id, pressed_at: in_window(event), lens, tale: game.current }
  @has_dragged = false
}

fn can_drag_with(press: PointerEvent) -> Bool { press.button == 0 }

fn in_window(event: PointerEvent) -> Pose { Pose { x: event.client_x, y: event.client_y } }

pub fn release(event: PointerEvent) {
  if @drag?.pointer == event.id { @drag = none }
}

// Tugs the dragged word after the pointer, as far as it can safely go.
pub fn follow(event: PointerEvent) {
  while @drag is some(drag) and drag.pointer == event.id {
    if not @has_dragged and drag.pressed_at.distance(in_window(event)) <= slip { return }
    move = tug_toward(drag, camera.pointed_at(event)) else return withhold(none)
    next = game.current.safely_after(move) else return withhold(move)
    game.advance(move, is_same_step: @has_dragged)
    @has_dragged = true
    @drag = Drag { ..drag, tale: next }
  }
}

fn withhold(move: Move?) {
  if edit @drag is some(drag) { drag.withheld = move }
}

// The tug that brings the word nearest, and keeps it in sight. It has to gain some ground, so that
// a word doesn't jitter on the line between two cells.
fn tug_toward(dragged: Drag, pointer: Pose) -> Move? {
  here = try dragged.tale.coil.cell_of(dragged.word)
  pose = dragged.lens.pose(here)
  var nearest = pose.distance(pointer) - 14.0 * pose.size
  var best: Move? = none
  for direction in Direction.all {
    there = dragged.lens.pose(here.step(direction))
    if not there.is_in_sight() { continue }
    distance = there.distance(pointer)
    if distance < nearest and dragged.tale.allows(:tug(dragged.word, direction)) {
      nearest = distance
      best = :tug(dragged.word, direction)
    }
  }

  best
}
