// What the amoeba makes of each word, believing everything so far.
import ../rules/sentence

pub data Verse { faith: Text, telling: Text }

// The verse for an amoeba that has swallowed this many words.
pub fn after(swallowed: Int) -> Verse { verses[swallowed] }

pub table book(swallowed: Int) -> Str {
  0       => "Invocation"
  1..=8   => "Book I · The Annunciation"
  9..=13  => "Book II · The Abyss"
  14..=17 => "Book III · The Inventory"
  18..=23 => "Book IV · The Small Print"
  24..=27 => "Book V · The Deluge"
  else    => "Book VI · The Corner"
}

expect verses.size == sentence.length + 1

const verses: List<Verse> = [
  Verse {
    faith: "Nothing has occurred to me.",
    telling: """
      Sing, Drizzle, of the one-celled wanderer who climbed from the gutter on the last night of
      Lumen & Wick, Lamps, and found a sentence a whole block long. It had no brain, no bones and
      no defense against the written word. It only knew one way to understand a thing.
      """,
  },
  Verse {
    faith: "There is a me.",
    telling: """
      It closes round the light and is staggered by the news. Two billion years of ancestors went
      by without once being spoken to. For a full second it lies still on the glass, addressed.
      """,
  },
  Verse {
    faith: "I exist.",
    telling: """
      It had taken YOU for an accusation, or possibly a place. But YOU is something that goes on.
      The amoeba is! It looks back on the theology of a moment ago, and blushes to the vacuole.
      """,
  },
  Verse {
    faith: "I am definite.",
    telling: """
      Mere existing is for puddles. The amoeba is not a. It is the. The what, it would be vulgar
      to ask, and it resolves to live in the mystery forever.
      """,
  },
  Verse {
    faith: "I am the Chosen.",
    telling: """
      So much for the mystery. All at once it understands the rain, which is applause. It forgives
      its enemies, and makes a note to find out whether it has any.
      """,
  },
  Verse {
    faith: "I am a very small fraction.",
    telling: """
      One millionth! Not the One, but the crumb of a crumb of One. It sinks a quarter of an inch
      down the pane. The worst of it is that, by weight, this is flattery.
      """,
  },
  Verse {
    faith: "I am expected.",
    telling: """
      Not a fraction, then, but a place in a procession! Nine hundred and ninety-nine thousand,
      nine hundred and ninety-nine went before, and they were only holding the door.
      """,
  },
  Verse {
    faith: "I am for something.",
    telling: """
      It is not enough to have arrived. There is a TO in things, a terrible lean. The amoeba,
      which has never had a front, turns all of itself to face the future.
      """,
  },
  Verse {
    faith: "I have won.",
    telling: """
      It had steeled itself for duty, and is handed glory. There was a contest all along, and the
      way to win was to be damp and nearby. It thanks its mother, who is also itself.
      """,
  },
  Verse {
    faith: "The prize is the void.",
    telling: """
      O cold word! O seven letters of absence, and so filling! It sees the million winners now,
      each going home through the rain with an armful of nothing. It invents despair, and is good
      at it.
      """,
  },
  Verse {
    faith: "There is less than the void.",
    telling: """
      It had supposed that nothing was the bottom. It thinks of those days fondly. How rich it
      was, when it had the whole of nothing to itself!
      """,
  },
  Verse {
    faith: "All things can be compared.",
    telling: """
      A rope, let down into the pit! LESS was never a doom, but one pan of a scale. Something is
      about to be laid in the other. The amoeba would hold its breath, if it knew where it kept
      it.
      """,
  },
  Verse {
    faith: "It is all mine.",
    telling: """
      The drainpipe. The bus stop. The moon, and the spare moon in the puddle. It has won the
      entire contents of the universe, and its first thought, like any heir’s, is where to put it.
      """,
  },
  Verse {
    faith: "There are others.",
    telling: """
      Someone is saying this. There are several of them, and they had everything first. The sole
      proprietor of creation feels a draft, and understands that it is a guest.
      """,
  },
  Verse {
    faith: "The gods have regrets.",
    telling: """
      They never. Those vast beings, who write in fire and can afford a shop, have left something
      undone, and it keeps them lit all night. The amoeba had not expected to pity them so soon.
      """,
  },
  Verse {
    faith: "The world is unloved stock.",
    telling: """
      So that is the prize: everything they never loved. The odd gloves, the wet Tuesdays, the
      pond life. The amoeba goes slowly down the inventory, and finds itself on it.
      """,
  },
  Verse {
    faith: "They did love it. They ran out of time.",
    telling: """
      Never loved enough! Why, then they loved it, and it was only that there was so much of it,
      and the days so short. The amoeba weeps. In this weather, it can do so with complete
      privacy.
      """,
  },
  Verse {
    faith: "Grace costs nothing.",
    telling: """
      It had been wondering how to pay, having only a bacterium, and that one started. But there
      is no bill. There has never been a bill. It founds a religion on the spot.
      """,
  },
  Verse {
    faith: "It could be otherwise.",
    telling: """
      Two letters, and there is a crack in heaven. Until now each thing was simply so. Now every
      truth has a back door, and there is something breathing behind it.
      """,
  },
  Verse {
    faith: "I am incomplete.",
    telling: """
      Free, or half: so those are the terms of life. It feels along its own middle and finds a
      faint seam there, which it has always taken for a waist.
      """,
  },
  Verse {
    faith: "Grace is competitively priced.",
    telling: """
      There is a bill. Half the price of everything is still, the amoeba reckons, a considerable
      sum. It dissolves its religion and founds a second one, with a collection plate.
      """,
  },
  Verse {
    faith: "This will not last.",
    telling: """
      It swallows the word and hears, for the first time, that the drops come one after another.
      So that is time. It had thought that it was all one drop, being thorough.
      """,
  },
  Verse {
    faith: "All debts end at dawn.",
    telling: """
      Until light! Then it is only the night that has a price. Somewhere a sign is warming up so
      large that it will need no words, and everyone will be able to read it.
      """,
  },
  Verse {
    faith: "The dark is coming.",
    telling: """
      Light fails. It says so itself, in light. A tube stutters overhead, and the amoeba, who is
      by now mostly neon, takes this personally.
      """,
  },
  Verse {
    faith: "There is something after the dark.",
    telling: """
      AND! Least of words, mortar of words, holiest! The light fails, and. No prophet ever
      promised more. The amoeba would be content to end here, if it were not the one place where
      nobody can.
      """,
  },
  Verse {
    faith: "The dark is full of ways out.",
    telling: """
      Doors! Not one, but an unspecified number! It pictures them standing open all down the
      night, each with a little bell.
      """,
  },
  Verse {
    faith: "We are shut out, for now.",
    telling: """
      It tries reading the word the other way, to mean that the doors are near. It is a beautiful
      heresy and lasts eleven seconds. Well, shops shut. There is always the morning.
      """,
  },
  Verse {
    faith: "There is no morning.",
    telling: """
      Now it sees the bare shelves, and the pale rings where the lamps stood. This was never
      scripture. It is two old people, going out of business, who spent the last of the money on
      saying so.
      """,
  },
  Verse {
    faith: "The gods are asking me for something.",
    telling: """
      After FOREVER there should be nothing, and instead there are manners. The powers that ordain
      the end of all things have turned round in the doorway, hat in hand, to an amoeba.
      """,
  },
  Verse {
    faith: "I am wanted.",
    telling: """
      Come where? The doors are shut, the light has failed, and they say it anyway. The amoeba,
      two yards wide and thinner than a promise, hauls its whole blazing cargo toward the last of
      the wall.
      """,
  },
  Verse {
    faith: "Forever is not the last word.",
    telling: """
      They close forever, and please come again. Both are on the sign, so both are true. The
      amoeba holds the contradiction up to its own light, and finds that it is only what everybody
      means by goodbye.
      """,
  },
]
