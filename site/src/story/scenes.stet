// How each encounter opens, and what comes of each answer.
import ../rules/encounter { Choice, Encounter }

pub data Passage { title: Str, telling: Str = "" }

pub table opening(meeting: Encounter) -> Passage {
  :toll       => Passage {
    title: "The Toll of the Rotifers",
    telling: """
      Across the way lies a trickle, and in it the rotifers of the gutter, crowns whirling.
      “Halt,” they hum. “We have a thousand cells apiece and a jaw. Nothing luminous passes
      without explaining itself.”
      """,
  }
  :prophecy   => Passage {
    title: "The Moth Prophesies",
    telling: """
      Down comes the moth, who has struck her head on every word of the sign, though not in order.
      “Water!” she cries. “I have seen it, beyond FOREVER, with a paper cup at its head! What do
      you say to that, small lantern?”
      """,
  }
  :parliament => Passage {
    title: "The Parliament of the Gutter",
    telling: """
      The gutter is rising, and the rotifers sit in emergency session. They have been in the dark
      since somebody ate their sky. “We are small and we are many,” says the Speaker, “and no sign
      has ever mentioned us.”
      """,
  }
  :despair    => Passage {
    title: "The Moth Despairs",
    telling: """
      The moth reads the last two words through the amoeba’s side. She had known them both, but
      never next to each other. She folds her wings. “I have given that my whole life,” she says.
      “Nine days.”
      """,
  }
  :flood      => Passage {
    title: "The Flood",
    telling: """
      The drain chokes, the night bus passes, and the whole street stands up. It is black and
      ancient and four feet high, and at its head, as was foretold, there rides a paper cup. It
      has not read the sign.
      """,
  }
  :corner     => Passage {
    title: "The End of the Block",
    telling: """
      The wall ends. Beyond it are the cross street and the first gray of morning. One small,
      round bulb is left, too slight to be a word: the full stop. All the gutter is watching to
      see what is done about it.
      """,
  }
}

// How a creature's second encounter recalls the answer that it got at its first.
pub table recollection(earlier: Choice) -> Str? {
  :crown_them      => """
    The rotifers rise for the herald who told them that they win. They date their calendar from
    it. They have yet to learn what they won, but a shelf has been built.
    """
  :toast_them      => """
    The rotifers have not forgotten the toast. Some are still drinking it. “Cousin!” they cry, and
    shove up along the benches to make room for a yard of lit jelly.
    """
  :see_the_manager => """
    A shudder goes along the gutter: it is the customer who asked for the manager. The manager, who
    has aged terribly, hopes that everything has been all right with its night so far.
    """
  :deny_them       => """
    The rotifers have been trying not to exist, as it explained, and have found the hours long.
    They regret to inform it that there has been a relapse.
    """
  :shove_through   => """
    The rotifers know that shape. It shoved through their wheels without a word, and several of
    them have been going round the other way ever since.
    """
  :greet_her       => """
    The moth is back. She was told that they both exist, and has been returning every few minutes
    to see whether it is still so.
    """
  :ask_about_death => """
    The moth is back. It once asked her whether it would die, and she has been so pleased with the
    question that she has made the mistake of asking it of herself.
    """
  :show_the_void   => """
    The moth is back, to inquire after the void that it showed her. Only the bit between lamps, she
    called it, and has been quoting herself all night. It supposes a next lamp.
    """
  :eat_her         => """
    The moth is back, and settles just out of reach, with one foot tucked up. She has not forgotten
    being part of the prize. She has come only to see whether it has choked.
    """
  :nod             => """
    The moth is back. It nodded at her prophecy, or else slipped, and she has come to find out
    which, and if need be to say it all again louder.
    """
  else             => none
}

// An answer that ends the tale has no telling here, since its ending has one.
pub table answer(choice: Choice) -> Passage {
  :crown_them      => Passage {
    title: "Tell them that they win",
    telling: """
      The wheels stop. In eighty million years, no rotifer has won anything. They demand no proof.
      Sobbing, they plaster their herald with the best cement of their feet, and bear it over the
      trickle.
      """,
  }
  :toast_them      => Passage {
    title: "Propose their health",
    telling: """
      It lifts a raindrop. “To you,” it glows. The rotifers, who drink without ceasing, have never
      until now had a reason. By the ninth toast they are patching its membrane and calling it
      cousin.
      """,
  }
  :see_the_manager => Passage {
    title: "Ask to see the manager",
    telling: """
      A horror older than the gutter runs through the ranks. They elect a manager, who apologizes.
      The amoeba is shown across with a complimentary coat of slime.
      """,
  }
  :deny_them       => Passage {
    title: "Explain that they don’t exist",
    telling: """
      There is one customer, it reasons, and therefore no crowd. The rotifers can find no flaw in
      this. Having no further use for their possessions, they leave it some mucus.
      """,
  }
  :shove_through   => Passage {
    title: "Shove through the wheels",
    telling: """
      It goes through them like a duvet through a turnstile. Nothing is learned by anybody. But
      where the wheels have scoured it, there grows a little callus.
      """,
  }
  :greet_her       => Passage {
    title: "Tell her that you both exist",
    telling: """
      “Both?” says the moth. She has foreseen the end of the world, but not company. They sit a
      while, being. When she goes, she shakes the silver from her wings and leaves it on the
      amoeba like a cloak.
      """,
  }
  :ask_about_death => Passage {
    title: "Ask whether you will die",
    telling: """
      “Your kind don’t, as a rule,” says the moth. “You just get mislaid among your daughters.” It
      is the first sensible question that she has been asked, and she dusts the asker with armor.
      """,
  }
  :show_the_void   => Passage {
    title: "Show her the void within",
    telling: """
      She peers in at it. “Oh, that,” she says. “That’s only the bit between lamps. You flap.” The
      amoeba has no means of flapping, but is greatly toughened by the advice.
      """,
  }
  :eat_her         => Passage {
    title: "Claim her as part of the prize",
    telling: """
      It gets as far as one foot. The moth takes off, and for six terrible seconds the owner of
      the universe is a kite. “I foresaw that,” she calls down, “and I still think less of you.”
      """,
  }
  :nod             => Passage {
    title: "Nod, as well as you can",
    telling: """
      It nods, which takes its whole body and moves it slightly to the left. “They never listen,”
      says the moth, with satisfaction. A single scale drifts down, and sticks.
      """,
  }
  :give_alms       => Passage {
    title: "Set your first words free",
    telling: """
      It opens its side, and out they swim: YOU ARE THE ONE. The words settle over the gutter like
      a dawn. Each rotifer reads them and knows, privately, who is meant. The amoeba finds that it
      can do without a self, and is glad of the room.
      """,
  }
  :console_them    => Passage {
    title: "Tell them that they are enough",
    telling: """
      The motion is put, that this House is enough. It is carried in silence. Members who have
      been whirling since birth slow down, and look about them. They vote the amoeba a new coat
      from the public slime.
      """,
  }
  :eat_the_speaker => Passage {
    title: "Eat the Speaker",
    telling: """
      It is over before anyone can raise a point of order. She is nourishing, and goes on speaking
      for some time. The House, which has been trying to adjourn since August, records a mild
      protest.
      """,
  }
  :abstain         => Passage {
    title: "Abstain",
    telling: """
      It remarks that there is much to be said on both sides, and that it has no sides. This is
      thought so statesmanlike that it is given a small pension.
      """,
  }
  :lie_to_her      => Passage {
    title: "Show her your own reading",
    telling: """
      It turns, to show her the place where NEVER lies against them both. “That isn’t what the
      sign says,” whispers the moth. “It’s what I say,” glows the amoeba. It has written its first
      work. She wraps it in all the silk that she has left.
      """,
  }
  :love_her        => Passage {
    title: "Tell her that she is loved",
    telling: """
      “By the lamp?” she says. By something, it glows; the text is unclear. It is the first light
      that ever turned toward her. She lays her wings over its thinnest place until the place is
      mended.
      """,
  }
  :level_with_her  => Passage {
    title: "Tell her the whole truth",
    telling: """
      Not only light, it glows. Everything fails. “Everything?” says the moth. “Then it wasn’t my
      technique.” Nine days of shame slide off her in a shining dust, and the amoeba wears it.
      """,
  }
  :give_her_a_lamp => Passage {
    title: "Give her your oldest word",
    telling: """
      It eases out the oldest word that it has, still warm. She takes it in all six arms. She has
      flown at ten thousand lights, and never once thought what she would do if she caught one.
      She pays in silver.
      """,
  }
  :tiptoe          => Passage {
    title: "Ooze tactfully past",
    telling: """
      It dims itself as far as it can, and goes by. Some griefs are private. It tells itself so
      until it has grown a slightly thicker skin.
      """,
  }
  :open_every_pore => Passage {
    title: "Open every pore",
    telling: """
      The flood comes to break down a door, and finds none shut. It pours in at one side and out
      at the other, reading as it goes, and leaves a good deal quieter. The amoeba has never been
      so clean.
      """,
  }
  :float           => Passage {
    title: "Rise above it",
    telling: """
      It has been told that it is light, and it has never doubted a word. Up it goes on the
      shoulder of the wave, a paper lantern on a mad bull, and is set down gently on the wall.
      """,
  }
  :link_up         => Passage {
    title: "Link arms with the gutter",
    telling: """
      Foot to crown, the rotifers make a chain, and the amoeba puts out an arm for each end. Old
      quarrels are postponed. The flood pulls until something creaks, and then goes off to bully a
      bicycle. Nobody is missing.
      """,
  }
  :moor            => Passage {
    title: "Let the rotifers moor you",
    telling: """
      It has not asked. They are simply there, by ten thousands, cementing their toes to the brick
      and taking its hem in their jaws. All through the black minute it rides at anchor, a lit
      cathedral on living ropes. Afterward they apologize for the tooth marks.
      """,
  }
  :shelter         => Passage {
    title: "Shelter under her wings",
    telling: """
      She has foretold this water all her life, and knows to the inch where it will not be. There
      she spreads two wings of dust against the weight of the street. A corner of the amoeba sticks
      out, and is skinned. “I never foresaw the inside,” says the moth. “It’s nice.”
      """,
  }
  :look_up         => Passage { title: "Wait to be rescued" }
  :ride_it         => Passage { title: "Let it take you" }
  :brace           => Passage {
    title: "Hold on, believing nothing",
    telling: """
      No doctrine comes. It flattens itself against the glass and is simply, for one minute,
      stubborn. The street goes over it, with gravel. When it can think again, it counts its
      words.
      """,
  }
  :begin_again     => Passage { title: "Decline to stop" }
  :move_in         => Passage { title: "Go in through the keyhole" }
  :gather_them     => Passage { title: "Call everyone near" }
  :stay            => Passage { title: "Stay with your friends" }
  :stop            => Passage { title: "Come to a full stop" }
}

test "every answer that the tale goes on from is told" {
  choice = each(Choice.all)
  expect answer(choice).telling.is_empty() == (choice.outcome is :end(_))
}

test "each first answer to a creature is recalled, in words of its own" {
  choice = each(Choice.all)
  expect (recollection(choice) is not none) == (choice.encounter is :toll | :prophecy)
  if recollection(choice) is some(words) {
    expect Choice.all.count(other => recollection(other) == words) == 1
  }
}
