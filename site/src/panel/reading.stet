// The sentence so far, and what the amoeba now believes that it means.
import ../game
import ../rules/ledger { Place }
import ../rules/sentence
import ../stage/sign
import ../story/verses

pub view Recital() {
  <p class="recital">
    for word in sentence.span(0, game.current.coil.end()) {
      <span style.--hue={sign.hue(word)} class.given={word < game.current.coil.first}>
        {sentence.spell(word)}
      </span>
      " "
    }
  </p>
}

pub view Faith(swallowed: Int) {
  <section class="verse">
    if swallowed > 0 {
      <p class="lapsed"><del>{verses.after(swallowed - 1).faith}</del></p>
    }
    <h2>"“{verses.after(swallowed).faith}”"</h2>
    <p>{verses.after(swallowed).telling}</p>
  </section>
}

// The words on the sign are only counted, so that they can still come as news.
pub view Ledger() {
  <section class="ledger">
    <h3>"Where the {sentence.length} words are"</h3>
    <dl>
      for place in Place.all {
        words = ledger.words_at(game.current, place)
        if words.is_empty() { continue }
        <dt>"{place.label}: {words.size}"</dt>
        <dd>
          if place == :sign { {"· ".repeat(words.size)} } else { {sentence.quote(words)} }
        </dd>
      }
    </dl>
  </section>
}
