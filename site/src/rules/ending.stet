import json { Json }

pub table Ending | title: Str             | clue: Str {
  full_stop      | "The Full Stop"        | "Swallow all thirty words, and stop."
  telling        | "The Telling"          | "Finish the sentence with an invitation."
  lamp           | "Under New Management" | "Finish the sentence, and pity the dark shop."
  ring           | "The Ring"             | "Bring the last word home to the first."
  regulars       | "The Regulars"         | "Finish the sentence with two friends, and be loved once more."
  moon           | "The Assumption"       | "Meet the flood, sure that somebody is coming."
  sea            | "The Sea"              | "Meet the flood, and be free for good."
  divided        | "The Schism"           | "Believe in halves."
  let_go         | "The Setting Down"     | "Let go, whenever you like."
  burst          | "The Publication"      | "Ignore a warning."
}

pub Ending is Json
