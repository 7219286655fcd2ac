// How the rotifers and the moth are spoken of.
import ../rules/encounter { Creature }
import ../rules/ending { Ending }
import ../rules/regard { Standing }

pub table title(creature: Creature) -> Str {
  :rotifers => "Rotifers"
  :moth     => "Moth"
}

pub table noun(creature: Creature, standing: Standing) -> Str {
  :rotifers | :friend   => "friends"
  :rotifers | :stranger => "strangers"
  :rotifers | :foe      => "foes"
  :moth     | :friend   => "a friend"
  :moth     | :stranger => "a stranger"
  :moth     | :foe      => "a foe"
}

pub table pronoun(creature: Creature) -> Str {
  :rotifers => "them"
  :moth     => "her"
}

// Why a creature's standing has closed an answer.
pub table objection(creature: Creature, is_friend_needed: Bool) -> Str {
  :rotifers | true  => "The rotifers aren't friends."
  :rotifers | false => "The rotifers are foes, and refuse you."
  :moth     | true  => "The moth isn't a friend."
  :moth     | false => "The moth is a foe, and refuses you."
}

// What an ending says of a creature. Each passage has to be true of every life that can lead to it,
// and it may count on one thing: that a foe has been bitten.
pub table farewell(creature: Creature, standing: Standing, outcome: Ending) -> Str {
  :rotifers | :friend   | _     => """
    In the gutter they keep its day. The wheels are stopped, the young are held up to the glass,
    and the oldest rotifer, who is three weeks old, tells how something vast and burning once came
    among the least of creatures, and was nice to them. They have no word for a god. They use the
    word for a friend.
    """
  :rotifers | :stranger | _     => """
    The rotifers have never made up their minds. A committee was appointed to find whether it was
    a blessing, a calamity or a kind of weather, and the committee’s granddaughters are sitting
    still. Meanwhile it stands in the annals of the gutter as one stranger, luminous, purpose
    unknown.
    """
  :rotifers | :foe      | _     => """
    The rotifers do not forgive. The Speaker’s chair is kept empty, under a wreath of slime, and
    each session opens with the cursing of the foe, which takes until lunch. It is the only thing
    that they have ever agreed on. When their young will not settle, they are told that the
    Sentence will come and read them.
    """
  :moth     | :friend   | :moon => """
    The moth never mentions the weight. She had thought, all her nine days, that she was flying at
    the light and missing. It turns out that she was getting up the strength to carry a friend.
    """
  :moth     | :stranger | :moon => """
    The moth would have done as much for any stranger who looked up like that. Somewhere above the
    weather it occurs to them both that there is a long way to go, and that they had better be
    properly introduced.
    """
  // Only a tale that was saved before foes could refuse ends this way.
  :moth     | :foe      | :moon => """
    The moth has not forgiven it, and says so all the way up. One of those six feet is the one
    that it bit. But she had foreseen herself saving a foe, and a prophet would sooner be right
    than revenged.
    """
  :moth     | :friend   | _     => """
    The moth revises her prophecies. They had all been water and ruin, but now there is a late
    chapter, which she has to be asked for twice, about a light that answered when she spoke to
    it. “Ten thousand have I flown at,” it ends, “and I made a friend of one.”
    """
  :moth     | :stranger | _     => """
    The moth, when asked, says that she foresaw it all. Pressed for details, she recalls a
    stranger, lit from within; but she has struck her head on so many things. Only now and then,
    between one lamp and the next, she drops a wingbeat, and wonders what else they might have
    said.
    """
  :moth     | :foe      | _     => """
    The moth has a limp, and makes the most of it. She has put her foe into the prophecies, just
    ahead of the water, as the Lamp That Bites, and she preaches it under every porch in town.
    Moths have been warned against lights since the world began. This is the first time that one
    has listened.
    """
}

test "an ending tells friend from stranger from foe" {
  (creature, outcome, standing) = (each(Creature.all), each(Ending.all), each(Standing.all))
  passage = farewell(creature, standing, outcome)
  expect Standing.all.filter(it => passage.contains(it.name)) == [standing]
}
