// Instinct's advice, which is given one tug at a time for as long as the player follows it.
import widgets/toasts
import ./game
import ./rules/belief { Belief }
import ./rules/instinct { Wish }
import ./rules/sentence { Word }
import ./rules/tale { Move, Tale }

// `tugs_left` includes this one.
pub data Advice { tale: Tale, wish: Wish, word: Word, move: Move, tugs_left: Int }

var plan: List<Advice> = []

pub live advice: Advice? = @plan.first_where(step => step.tale == game.current)
pub live goal: Belief? = if @advice?.wish is some(:believe(wanted)) { wanted } else { none }

pub fn ask(wish: Wish) {
  if instinct.find_tugs(game.current, wish) is some(tugs) {
    @plan = plan_from(game.current, wish, tugs)
  } else {
    toasts.show("Instinct finds no way from here, and there may be none.")
  }
}

pub fn forget() { @plan = [] }

fn plan_from(tale: Tale, wish: Wish, tugs: [Move]) -> List<Advice> {
  move = tugs.first() else return []
  :tug(word, _) = move else panic("instinct only tugs")
  next = tale.safely_after(move) else panic("instinct's tugs are safe")
  [Advice { tale, wish, word, move, tugs_left: tugs.size }] + plan_from(next, wish, tugs[1..])
}
