// How the rotifers and the moth are spoken of.
import ../rules/encounter { Creature }
import ../rules/regard { Standing }

pub table title(creature: Creature) -> Str {
  :rotifers => "Rotifers"
  :moth     => "Moth"
}

pub table noun(creature: Creature, standing: Standing) -> Str {
  :rotifers | :friend   => "friends"
  :rotifers | :stranger => "strangers"
  :rotifers | :foe      => "foes"
  :moth     | :friend   => "a friend"
  :moth     | :stranger => "a stranger"
  :moth     | :foe      => "a foe"
}

pub table pronoun(creature: Creature) -> Str {
  :rotifers => "them"
  :moth     => "her"
}

// Why a creature's standing has closed an answer.
pub table objection(creature: Creature, is_friend_needed: Bool) -> Str {
  :rotifers | true => "The rotifers aren't friends."
  :rotifers | false => "The rotifers are foes, and refuse you."
  :moth | true => "The moth isn't a friend."
  :moth | false => "The moth is a foe, and refuses you."
}
