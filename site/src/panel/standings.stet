// How the amoeba stands with each creature that it has met.
import ../game
import ../rules/encounter { Creature }
import ../rules/regard
import ../story/creatures
import ../story/numerals

pub view Standings() {
  <ul class="standings" aria-label="Regard" aria-live="polite">
    for creature in Creature.all.filter(it => game.current.has_met(it)) {
      (standing, amount) = (game.current.standing(creature), game.current.regard(creature))
      <li data-standing={standing.name} aria-atomic="true">
        "{creatures.title(creature)}: "
        <b>"{creatures.noun(creature, standing)} at {numerals.plain(amount)}"</b>
      </li>
    }
  </ul>
}

// What an answer would do to a creature's regard.
pub view Impression(creature: Creature, change: Int) {
  live next = regard.standing_at(game.current.regard(creature) + change)

  <span class="impression" data-standing={@next.name}>
    " {creatures.title(creature)} {numerals.signed(change)}"
    if @next != game.current.standing(creature) {
      ", " <b>"makes {creatures.pronoun(creature)} {creatures.noun(creature, @next)}"</b>
    }
    " "
  </span>
}
