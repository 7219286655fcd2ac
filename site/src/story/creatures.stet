// How the rotifers and the moth are spoken of.
import ../rules/encounter { Creature }
import ../rules/regard { Standing }

pub table title(creature: Creature) -> Str {
  :rotifers => "Rotifers"
  :moth     => "Moth"
}

pub table noun(creature: Creature, standing: Standing) -> Str {
  :rotifers | :friend   => "friends"
  :rotifers | :stranger => "strangers"
  :rotifers | :foe      => "foes"
  :moth     | :friend   => "a friend"
  :moth     | :stranger => "a stranger"
  :moth     | :foe      => "a foe"
}

pub table pronoun(creature: Creature) -> Str {
  :rotifers => "them"
  :moth     => "her"
}
