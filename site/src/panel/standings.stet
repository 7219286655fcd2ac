// How the amoeba stands with each creature that it has met.
import ../game
import ../rules/encounter { Creature }
import ../story/creatures

pub view Standings() {
  <ul class="standings" aria-label="Regard" aria-live="polite">
    for creature in Creature.all.filter(it => game.current.has_met(it)) {
      (standing, regard) = (game.current.standing(creature), game.current.regard(creature))
      <li data-standing={standing.name} aria-atomic="true">
        "{creatures.title(creature)}: "
        <b>
          "{creatures.noun(creature, standing)} at {if regard < 0 { "−" } else { "" }}{regard.abs()}"
        </b>
      </li>
    }
  </ul>
}
