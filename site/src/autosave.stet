// Keeps the tale, Undo's steps and the endings found in the browser, where every tab shares them.
import storage
import ./rules/ending { Ending }
import ./rules/saves
import ./rules/session { Steps }
import ./rules/tale { Tale }

// What a tab hears when another one saves, in any order. A tab that's away hears nothing, and Back
// brings it back without a reload. Since it may have missed anything, it then hears both
// `tale_written` and `steps_written`, and `different_tale` too if that's so.
pub type OutsideChange =
  | different_tale  // The saved tale isn't the one that this tab last read or saved.
  | tale_written    // This comes even if the other tab's changes ended just where they began.
  | steps_written   // These may come after their tale, or change while the tale stays the same.

const tale_key = "tale"
const steps_key = "steps"

pub helper keeper(on.outside_change: OutsideChange) {
  live saved_tale = storage.slot(
    tale_key,
    Tale(),
    from_text: saves.read_tale,
    on.outside_change: on.outside_change(:different_tale),
  )

  live saved_endings = storage.slot("endings", List<Ending>(), from_text: saves.read_endings)

  // The steps have no slot, since a slot keeps a copy of damaged text, which could crowd out the
  // tale.
  live steps_watch = storage.watch(steps_key, on.outside_change: on.outside_change(:steps_written))
  live tale_watch = storage.watch(tale_key, on.outside_change: on.outside_change(:tale_written))

  pub live tale = @saved_tale.value
  pub live is_unreadable = @saved_tale.is_unreadable
  pub live endings_found = saves.endings_found(@saved_endings.value)

  // It's none unless the saved steps are sound, and lead to the saved tale.
  pub fn read_steps() -> Steps? { saves.read_steps(@tale, try Storage.get(:local, steps_key)) }

  // The steps get only the room that's left once the tale and the endings have had theirs.
  pub fn save(current: Tale, steps: Steps) {
    _ = Storage.set(:local, steps_key, none)
    @saved_tale.set(current)
    if current.ending is some(outcome) {
      @saved_endings.change(found => if not found.has(outcome) { found.push(outcome) })
    }

    _ = Storage.set(:local, steps_key, saves.write_steps(current, steps))
  }
}
