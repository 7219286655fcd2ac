// Accounts for every word of the sentence, and says who is left to believe it.
import ./belief { Belief }
import ./coil { Coil }
import ./encounter { Creature }
import ./sentence { Word }
import ./tale { Move, Tale }

pub table Place | label: Str {
  rotifers      | "Given to the rotifers"
  moth          | "Given to the moth"
  inside        | "Inside the amoeba"
  elder         | "In the elder half"
  younger       | "In the younger half"
  sill          | "Set down on the sill"
  gutter        | "Spilled in the gutter"
  sign          | "Still on the sign"
}

// The coils that are inside a living membrane.
pub fn bodies(tale: Tale) -> List<Coil> {
  claim result.is_empty() == (tale.ending is some(:let_go | :burst))
  claim if tale.ending is not some(:let_go | :burst | :divided) { result == [tale.coil] }

  // The halves share out the words in order, each where it lay, and the elder gets any odd one.
  claim if tale.ending == :divided {
    result is [elder, younger]
      and elder.first == tale.coil.first
      and elder.end() == younger.first
      and younger.end() == tale.coil.end()
      and elder.cells + younger.cells == tale.coil.cells
      and 0 <= elder.cells.size - younger.cells.size <= 1
  }

  if tale.ending == :let_go or tale.ending == :burst { return [] }
  if tale.ending != :divided { return [tale.coil] }
  (elder, younger) = tale.coil.cut(elder_share(tale.coil))
  [elder, younger]
}

fn elder_share(coil: Coil) -> Int { coil.cells.size.ceil_div(2) }

pub fn beliefs(tale: Tale) -> List<Belief> {
  claim every held: Belief {
    result.has(held) == any body in bodies(tale) { held.is_held_by(body) }
  }

  living = bodies(tale)
  Belief.all.filter(held => living.any(body => held.is_held_by(body)))
}

// Dividing makes no belief, and breaks only those whose words go to different halves.
pub proof fn each_half_keeps_its_beliefs(tale: Tale, held: Belief) {
  claim if tale.after(:divide) is some(next) {
    beliefs(next).has(held)
      == (held.is_held_by(tale.coil) and any half in bodies(next) {
        every word in held.words() { half.holds(word) }
      })
  }
}

pub fn place_of(tale: Tale, word: Word) -> Place {
  claim (result == :sign) == (word >= tale.coil.end())
  claim (result is :inside | :elder | :younger) == any body in bodies(tale) { body.holds(word) }
  claim (result == :elder) == (bodies(tale) is [elder, _] and elder.holds(word))
  claim (result == :younger) == (bodies(tale) is [_, younger] and younger.holds(word))

  if word >= tale.coil.end() { return :sign }
  if word < tale.coil.first { return place_with(tale.gifts[word]) }
  match tale.ending {
    some(:let_go) => :sill
    some(:burst) => :gutter
    some(:divided) if word < tale.coil.first + elder_share(tale.coil) => :elder
    some(:divided) => :younger
    else => :inside
  }
}

table place_with(keeper: Creature) -> Place {
  :rotifers => :rotifers
  :moth     => :moth
}

// Each word is listed at just one place, and in the sign's order.
pub fn words_at(tale: Tale, place: Place) -> List<Word> {
  claim never panics
  claim every word: Word { result.has(word) == (place_of(tale, word) == place) }
  claim every i in 1..result.size { result[i - 1] < result[i] }

  var words = List<Word>()
  for word in 0..sentence.length {
    if place_of(tale, word) == place { words.push(word) }
  }

  words
}

// A word leaves the sign only by being swallowed in its turn. It leaves the amoeba only as a gift
// or at an ending, and after that it stays where it is.
pub proof fn no_word_goes_astray(tale: Tale, move: Move, word: Word) {
  claim if tale.after(move) is some(next) and place_of(next, word) != place_of(tale, word) {
    match place_of(tale, word) {
      :sign => move is :swallow(_) and word == tale.coil.end()
      :inside => is_given(move, place_of(next, word)) or is_bequeathed(next, place_of(next, word))
      else => false
    }
  }
}

spec fn is_given(move: Move, place: Place) -> Bool {
  move is :choose(choice)
    and choice.outcome is :trade(keeper, _, _)
    and (keeper, place) is (:rotifers, :rotifers) | (:moth, :moth)
}

spec fn is_bequeathed(tale: Tale, place: Place) -> Bool {
  match place {
    :sill => tale.ending == :let_go
    :gutter => tale.ending == :burst
    :elder | :younger => tale.ending == :divided
    else => false
  }
}
