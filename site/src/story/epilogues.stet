// How each ending is told.
import ../rules/ending { Ending }
import ../rules/sentence
import ../rules/tale { Tale }

pub table faith(outcome: Ending) -> Str {
  :full_stop => "I have been told something."
  :telling   => "It was given to me to pass on."
  :lamp      => "We are open."
  :ring      => "There is a me."
  :regulars  => "The usual, please."
  :moon      => "Somebody came."
  :sea       => "The offer is valid everywhere."
  :divided   => "There is more to it, and someone knows what."
  :let_go    => "That will do."
  :burst     => "Everyone should know about this."
}

pub data Epilogue { event: Text, legacy: Text }

pub fn of(outcome: Ending, tale: Tale) -> Epilogue {
  match outcome {
    :full_stop => Epilogue {
      event: """
        It takes in the little bulb, and {the_words(tale)} click shut into one remark. It is an
        advertisement. It was addressed to anybody.
        """,
      legacy: """
        The amoeba waits to be destroyed by this, and is not. To anybody! And of all the anybodies
        who hurried under that sign with their collars up, one stopped, and believed each word, and
        was changed by every one. No author has had more. It lies on the corner in the sunrise, the
        best-read creature in the world.
        """,
    }
    :telling => Epilogue {
      event: """
        They come: {the_audience(tale)}, and a water bear who has
        slept through everything. The amoeba turns slowly in the dark, so that the smallest can see,
        and tells it from the start{by_heart(tale)}.
        """,
      legacy: """
        They gasp at MILLIONTH. At NOTHING, the young have to be taken out. It is told again the
        next night, with more floods, and by spring there is not a puddle in the city that doesn’t
        know it. You have just heard the version that they tell on this street.
        """,
    }
    :lamp => Epilogue {
      event: """
        It goes through the keyhole a letter at a time, crosses the bare floor, climbs a bare flex,
        and hangs. The pale rings on the shelves turn rose, and violet, and blue.
        """,
      legacy: """
        At seven, Mrs. Lumen and Mr. Wick come to leave the keys for the landlord. They stand a long
        while on the wet pavement. “We never stocked that,” he says. “No,” she says, “but somebody
        came.” And she reaches in past him, and turns the card on the door around.
        """,
    }
    :ring => Epilogue {
      event: """
        It leaves the full stop where it hangs. Deep in the coil, AGAIN lies against YOU, and the
        current, finding no reason to end, jumps the gap. The amoeba reads on.
        """,
      legacy: """
        YOU! It is staggered by the news. ARE! It had no idea. Round and round goes the sentence,
        and it believes every word, and is ruined and ransomed every time. It is there now, a small
        halo on a wet wall. If you have ever woken up and been surprised to be somebody, you are of
        its church.
        """,
    }
    :regulars => Epilogue {
      event: """
        It looks at the cross street, and the morning, and all the rest of literature. Then it looks
        behind it. The rotifers are pretending that they were coming this way anyhow. The moth has
        something in her eye, in four hundred places. LOVED lies against AGAIN, and the amoeba, who
        has believed every word, at last understands one. It turns round.
        """,
      legacy: """
        They haul the paper cup ashore, cut a door in it, and hang out the full stop for a lamp.
        There, every wet night, the same company takes the same places. The moth announces the end
        of the world, the rotifers move that it be minuted, and the amoeba is begged to do the one
        about the customer. Empires have been founded on more, and not been so well attended. The
        shop has closed forever. They come again.
        """,
    }
    :moon => Epilogue {
      event: """
        It doesn’t brace, and it doesn’t run. It looks up, like a child outside a school. The wave
        leans over. The paper cup goes by. And six small feet take hold.{her_luggage(tale)}
        """,
      legacy: """
        No moth could lift it, but nobody has told her so in neon. They rise past the fascia and the
        chimneys and out through the roof of the rain, the prophet and the only light that ever
        waited for her. Astronomers put it down to a fault in the lens. The last three words burn on
        below, and it never needs them.
        """,
    }
    :sea => Epilogue {
      event: """
        It lets go of the glass and nothing else. Down the gutter it goes, down the grating, down
        the brick cathedrals under the town, lighting them for the first time since they were built.
        Then a river. Then no sides at all.
        """,
      legacy: """
        It never learns how the sentence ends, and so for the amoeba it doesn’t. Its descendants are
        past counting, and each has a spark of the text. On warm nights, when you put an oar in the
        water and it flashes, that is what they are trying to tell you. You have won.
        """,
    }
    :divided => Epilogue {
      event: """
        The seam draws in. There is a moment of being a figure 8, and a small, polite sound. Then
        there are two on the glass, and the thread between them has gone dark.
        """,
      legacy: """
        The elder has {a_beginning(tale)}, and lives in hope. The younger has what came after, and
        lives in wonder at what it can be about. Each thinks the other a heretic. But on wet nights
        they lie down end to end, not quite touching, and whoever comes along the street can read
        them straight through.
        """,
    }
    :let_go => Epilogue {
      event: """
        It looks {along_the_block(tale)}, and then at {its_side(tale)}. Nobody is making it do this.
        {setting_down(tale)}, for whoever comes next.
        """,
      legacy: """
        It is very small again, and quite dark. It believes nothing at all. But there is a place
        inside it, about the shape of a YOU, that never wholly closes, and it goes down the glass
        like someone who has been abroad.
        """,
    }
    :burst => Epilogue {
      event: """
        It was warned. It weighed the warning against the sentence, and thought the sentence more
        interesting. For an instant it is the thinnest thing that has ever had an opinion. Then,
        with a sound like a small kiss, it is published.
        """,
      legacy: """
        The words go out over the street, and every one is found by somebody. There are
        sects in that gutter to this day. They agree on nothing, except that there was once a
        creature who took in more than it could hold, and that this is the correct amount.
        """,
    }
  }
}

// The rest are the phrases that would be false of some lives if they were told one way.

fn the_words(tale: Tale) -> Str {
  if tale.gifts.is_empty() { return "the thirty words, which have been thirty gospels," }
  "the words that it has not given away, each of which has been a gospel,"
}

fn the_audience(tale: Tale) -> Text {
  rotifers = if tale.standing(:rotifers) == :foe {
    "under protest"
  } else {
    "by their constituencies"
  }

  moth = if tale.standing(:moth) == :foe { "to heckle" } else { "on foot" }
  "the rotifers {rotifers}, the moth {moth}"
}

fn by_heart(tale: Tale) -> Str {
  if tale.gifts.is_empty() { "" } else { ", which it gave away, and has by heart" }
}

fn her_luggage(tale: Tale) -> Str {
  if tale.gifts.has(:moth) { " To free them, she is wearing her word as a hat." } else { "" }
}

fn a_beginning(tale: Tale) -> Str {
  if tale.gifts.is_empty() { "a beginning" } else { "the place where a beginning used to be" }
}

fn along_the_block(tale: Tale) -> Str {
  if 2 * tale.coil.end() <= sentence.length { return "down the long blaze of the block" }
  "back along the dark that it has made of the block"
}

fn its_side(tale: Tale) -> Str {
  if tale.slack() <= 4 { "its own thin side" } else { "its own side, which could hold more" }
}

fn setting_down(tale: Tale) -> Str {
  if tale.coil.cells.size == 1 {
    return "It draws out its one word, wipes it, and sets it on the sill"
  }

  "One by one it draws the words out, wipes them, and sets them on the sill in their right order"
}
