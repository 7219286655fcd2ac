// The convictions that a fold can press out of the sentence.
import ./coil { Coil }
import ./sentence { Word }

pub table Belief    | phrase: Str         | creed: Str {
  one_customer      | "ONE CUSTOMER"      | "There is but one, and all queues are an illusion."
  the_customer      | "THE CUSTOMER"      | "It is always right."
  to_you            | "TO YOU"            | "The whole night is a toast, and the rain is clinking."
  you_win           | "YOU WIN"           | "It can be said to anyone, and it ends any quarrel."
  the_nothing       | "THE NOTHING"       | "It lives between the drops, and is very patient."
  one_less          | "ONE LESS"          | "Some night the world will count itself and come up short."
  win_everything    | "WIN EVERYTHING"    | "Whatever exists is a prize, and most prizes are edible."
  we_are            | "WE ARE"            | "Other things are also happening to themselves."
  we_win            | "WE WIN"            | "Nobody gets across the glass alone."
  you_are_loved     | "YOU ARE LOVED"     | "By whom is not stated, and it turns out not to matter."
  never_enough      | "NEVER ENOUGH"      | "Hunger is the only organ."
  you_are_enough    | "YOU ARE ENOUGH"    | "One cell is the whole amount required."
  free_everything   | "FREE EVERYTHING"   | "It is not a price. It is an order."
  half_everything   | "HALF EVERYTHING"   | "Whatever is too much for one is about right for two."
  you_are_light     | "YOU ARE LIGHT"     | "In both senses, and one of them floats."
  free_light        | "FREE LIGHT"        | "It was never meant to be kept in tubes, or in amoebas."
  everything_fails  | "EVERYTHING FAILS"  | "So there is no hurry, and no one to blame."
  light_never_fails | "LIGHT NEVER FAILS" | "The sign says otherwise, but the sign is not folded."
  never_close       | "NEVER CLOSE"       | "A door that stands open cannot be broken down."
  loved_forever     | "LOVED FOREVER"     | "Somebody is coming back for you."
  free_forever      | "FREE FOREVER"      | "Every drain is a road, and they all go to one place."
  come_close        | "COME CLOSE"        | "It is all that any sign has ever meant."
  light_again       | "LIGHT AGAIN"       | "A dark shop is only waiting for somebody bright."
  you_again         | "YOU AGAIN"         | "The sentence has no end. It has a far side."
  loved_again       | "LOVED AGAIN"       | "Once might have been a misprint."
}

const words_by_belief: List<List<Word>> = Belief.all.map(belief => sentence.words_of(belief.phrase))

pub fn Belief.words(self) -> [Word] {
  claim 2 <= result.size <= 3

  words_by_belief[Int(self)]
}

// The words that have to touch are the very ones that the player reads in the belief.
const spelled_right: List<Belief> =
  Belief.all.filter(belief => sentence.quote(belief.words()) == belief.phrase)

claim every belief: Belief { spelled_right.has(belief) }

// Beliefs are never stored. Whatever needs one asks this, so none can outlast its fold.
pub fn Belief.is_held_by(self, coil: Coil) -> Bool {
  claim result == every i in 1..@words().size { lie_together(coil, @words()[i - 1], @words()[i]) }

  words = @words()
  for i in 1..words.size {
    if not coil.are_touching(words[i - 1], words[i]) { return false }
  }

  true
}

spec fn lie_together(coil: Coil, a: Word, b: Word) -> Bool {
  here = coil.cell_of(a) else return false
  there = coil.cell_of(b) else return false
  here.touches(there)
}

// No fold can bring back a belief once one of its words has been given away.
pub fn Belief.is_forfeit(self, coil: Coil) -> Bool { @words().any(word => word < coil.first) }

pub fn held_by(coil: Coil) -> List<Belief> {
  claim every belief: Belief { result.has(belief) == belief.is_held_by(coil) }

  Belief.all.filter(belief => belief.is_held_by(coil))
}
