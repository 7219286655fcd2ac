import random
import ./cell { Direction }
import ./coil { Coil }
import ./encounter { Choice, Encounter }
import ./sentence
import ./tale { Move, Tale }
import ./walkthroughs { Walkthrough, moves_to }

// Six words lie straight, at 13 of 14. TO bursts the amoeba unless it's folded back.
pub const taut_line: List<Direction> = [:right, :right, :right, :right, :right]

// TO lies in the middle of the six words before it, so WIN has no place.
pub const walled_in: List<Direction> = [:right, :down_right, :down_left, :left, :up_left, :right]

// The rotifers wait, and YOU ARE THE ONE lies over WIN TO CUSTOMER MILLIONTH.
pub const to_the_toll: List<Direction> = [:right, :right, :right, :down_left, :left, :left, :left]

// The rotifers wait, and the amoeba holds none of the beliefs that they'd like.
pub const zigzag: List<Direction> = [
  :down_right, :up_right, :down_right, :right, :up_right, :down_right, :up_right,
]

// The twelfth word leaves no swallow or tug that wouldn't burst the amoeba.
pub const early_jam = Walkthrough { folds: "→↙→↙→↙→↙→↙→", answers: [:shove_through] }

// The flood waits, and every open answer would burst the amoeba. It holds HALF EVERYTHING.
pub const flood_jam = Walkthrough {
  folds: "→↙→↙→↙←↖↖↙↙→↘→↙←↖←↘←↘→→↙←↘",
  answers: [:shove_through, :show_the_void, :abstain, :tiptoe],
}

// The last word brings a belief, as well as the jam.
pub const golden_jam = Walkthrough { folds: "←↖↙↖↖↗↘↗↘↘↗↘→↙→", answers: [:shove_through, :nod] }

// Here it's the last answer that jams the amoeba.
pub const moth_jam = Walkthrough { folds: "↙→→↘↙↖↙↘←↖↗←", answers: [:shove_through, :eat_her] }

// The rotifers wait, and the amoeba holds YOU WIN and TO YOU.
pub const first_meeting = Walkthrough { folds: "→↖↖↙↙↘→" }

// The flood waits. The rotifers are friends at 2, and the moth is a stranger at 1.
pub const toaster = Walkthrough {
  folds: "→↖←↙↘→→↗↗↗←↙↖←←↙↙↖↙↘↘↗↘→→↘",
  answers: [:toast_them, :greet_her, :abstain, :tiptoe],
}

// The flood waits, and WE WIN is held, but the rotifers are foes at −2.
pub const speaker_eater = Walkthrough {
  folds: "→→↘←↙↖←↖↙↙↘↗↘↗↘→↗↘→↖↗↖↖←←←",
  answers: [:crown_them, :nod, :eat_the_speaker, :tiptoe],
}

// FOREVER is next. The rotifers are friends at 3, and the moth is a foe at −3.
pub const moth_biter = Walkthrough {
  folds: "→↖↖↙↙↘→↙→→↖→↖↗←↖→↖←↖→↖→↘↘",
  answers: [:crown_them, :eat_her, :console_them, :tiptoe],
}

// The moth waits at 13 of 16. Claiming her leaves too little membrane for the Parliament.
pub const denier = Walkthrough { folds: "→→→↘←↘←↖←↘↘→", answers: [:deny_them] }

// The moth waits at 15 of 15, so claiming her would burst the amoeba.
pub const straggler = Walkthrough { folds: "→→→↙←←←↘↙↖↖↗", answers: [:shove_through] }

// The Parliament waits, and the amoeba holds FREE EVERYTHING, which opens the gift.
pub const almsgiver = Walkthrough {
  folds: "→↖→↘↗↖→↘↙↙←←↘↘→↖",
  answers: [:shove_through, :greet_her],
}

// The Parliament waits, and the gift would burst the giver, who then believes nothing.
pub const martyr = Walkthrough {
  folds: "↖↙↘→↘←←↖↖↗↗↖↖→↘↘",
  answers: [:shove_through, :show_the_void],
}

// The Parliament waits at 15 of 15, which was just enough to reach it.
pub const scraper = Walkthrough { folds: "→→→↘←↘←↖←↘↘→→↗↗↖", answers: [:see_the_manager, :eat_her] }

// The flood waits at 18 of 22, with four words given away.
pub const light_traveler = Walkthrough {
  folds: "→↘→↗←↗↗↘↗↘↘←↙→↘↗→↙→↗↖←↗↖↙↖",
  answers: [:see_the_manager, :nod, :give_alms, :tiptoe],
}

// The way to The Regulars, but the rotifers are asked for their manager, and stay strangers.
pub fn complainer() -> List<Move> {
  moves_to(:regulars)
    .map(move => if move == :choose(:toast_them) { Move.choose(:see_the_manager) } else { move })
}

// A life's moves up to and including the one that swallows this word.
pub fn until_word(life: [Move], spelling: Str) -> List<Move> {
  word = sentence.words_of(spelling)[0]
  var moves = List<Move>()
  for move in life {
    moves.push(move)
    if moves.count(it => it is :swallow(_)) > word { return moves }
  }

  panic("this life never swallows {spelling}")
}

// A life's moves until this encounter is waiting for its answer.
pub fn until(life: [Move], meeting: Encounter) -> List<Move> {
  until_word(life, sentence.spell(meeting.after - 1))
}

pub fn until_answered(life: [Move], meeting: Encounter) -> List<Move> {
  at = life.find_where(move => move is :choose(choice) and choice.encounter == meeting)
    else panic("this life never answers at the {meeting.name}")
  life[..at + 1].list()
}

pub fn all_but_last(life: [Move]) -> List<Move> { life[..life.size - 1].list() }

// YOU, and then a word in each of these directions that has room for one.
pub fn coiled(directions: [Direction]) -> Coil {
  var laid = Coil().swallowing(:right) else panic("an empty coil has room")
  for direction in directions {
    if laid.swallowing(direction) is some(longer) { laid = longer }
  }

  laid
}

pub fn played(take tale: Tale, moves: [Move]) -> Tale {
  for move in moves { tale = tale.after(move) else panic("a move was refused") }

  tale
}

// A tale that has swallowed YOU, and then a word in each of these directions.
pub fn fed(directions: [Direction]) -> Tale {
  played(Tale(), [Move.swallow(:right)] + directions.map(direction => Move.swallow(direction)))
}

pub fn allowed_moves(tale: Tale) -> List<Move> {
  var moves = Direction.all.map(it => Move.swallow(it)) + Choice.all.map(it => Move.choose(it))
  for word in sentence.span(0, sentence.length) {
    moves += Direction.all.map(it => Move.tug(word, it))
  }

  (moves + [Move.let_go, Move.divide]).filter(move => tale.allows(move))
}

// The owner's words for a jam, as a slow model.
pub fn is_jammed_by_model(tale: Tale) -> Bool {
  tale.ending is none
    and allowed_moves(tale).all(move => move is :let_go | :divide or tale.would_burst(move))
}

// The moves of a game of random swallows and answers, which goes on while any is safe.
pub fn random_game(seed: Int) -> List<Move> {
  var told = Tale(), moves = List<Move>(), dice = random.new(seed)
  loop {
    onward =
      allowed_moves(told).filter(it => it is :swallow(_) | :choose(_) and not told.would_burst(it))
    if onward.is_empty() { return moves }
    move = onward[dice.below(onward.size)]
    told = played(told, [move])
    moves.push(move)
  }
}

// Games that have met each kind of jam, and random ones, most of which come near one.
pub fn taut_games() -> List<List<Move>> {
  [early_jam, flood_jam, golden_jam, moth_jam].map(it => it.moves())
    + List.filled_by(16, seed => random_game(seed))
}
