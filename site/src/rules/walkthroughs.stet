// A way to each ending, which shows that all of them can be reached. The build plays them through.
import ./cell { Direction }
import ./encounter { Choice }
import ./ending { Ending }
import ./tale { Move, Tale }

// `folds` has an arrow for each word after YOU, and `answers` has one for each encounter.
pub data Walkthrough { folds: Str, answers: List<Choice> = [], last: Move? = none }

const arrows: List<Char> = ['→', '↘', '↙', '←', '↖', '↗']

table way_to(ending: Ending) -> Walkthrough {
  :full_stop => Walkthrough {
    folds: "→→↙→↗↗↖↙↖↙←←↗→↖→→↖←←↙↙↙↘↘↘↗↘→",
    answers: [:see_the_manager, :show_the_void, :eat_the_speaker, :lie_to_her, :brace, :stop],
  }
  :telling   => Walkthrough {
    folds: "→↖←←↙→↘←↙→→↗↘↙↙↖↙↙←↗↗←↙↖↗←↗→↖",
    answers: [:toast_them, :greet_her, :give_alms, :give_her_a_lamp, :link_up, :gather_them],
  }
  :lamp      => Walkthrough {
    folds: "→↖→↖→↘↘↙↖↙↘←←↗←↖↗↗←↙←↘↘↘↘←↖↖↖",
    answers: [:deny_them, :ask_about_death, :eat_the_speaker, :tiptoe, :open_every_pore, :move_in],
  }
  :ring      => Walkthrough {
    folds: "→↙↘↘←↖↖↙↘↘→→↗↖↖→↘↗↗←←↖→→↖←↖↙↙",
    answers: [:crown_them, :nod, :console_them, :tiptoe, :float, :begin_again],
  }
  :regulars  => Walkthrough {
    folds: "→↗↖←↘←↖↗→↖←↙↙←↖→↗←←↗→→↖←←↙↙↘↘",
    answers: [:toast_them, :ask_about_death, :abstain, :level_with_her, :shelter, :stay],
  }
  :moon      => Walkthrough {
    folds: "→↙←↖↖↗↘↗→↙→↘↘←↙←←↖↖↙↘↘→→→↗",
    answers: [:crown_them, :nod, :abstain, :love_her, :look_up],
  }
  :sea       => Walkthrough {
    folds: "→↖↖↙↙↘→→↙→↗↖↖↖↗→↙→↘←↘↘↗↗↖↖",
    answers: [:toast_them, :greet_her, :abstain, :level_with_her, :ride_it],
  }
  :divided   => Walkthrough {
    folds: "→↙→→↖↖←←↗↗↘→↘↘↗↖↖←",
    answers: [:crown_them, :eat_her, :eat_the_speaker],
    last: :divide,
  }
  :let_go    => Walkthrough { folds: "→↙→↘↙←↗←", answers: [:shove_through], last: :let_go }
  :burst     => Walkthrough { folds: "→→→→→→" }
}

pub fn moves_to(ending: Ending) -> List<Move> { way_to(ending).moves() }

pub fn Walkthrough.moves(self) -> List<Move> {
  var moves: List<Move> = [:swallow(:right)]
  var swallowed = 1
  for arrow in @folds.chars {
    moves.push(:swallow(Direction.all[arrows.find(arrow) else panic("{arrow} isn't an arrow")]))
    swallowed += 1
    for answer in @answers {
      if answer.encounter.after == swallowed { moves.push(:choose(answer)) }
    }
  }

  if @last is some(last) { moves.push(last) }
  moves
}

// How these moves end the tale. It's none if they leave it unfinished, or one isn't allowed.
fn ending_after(tale: Tale, moves: [Move]) -> Ending? {
  move = moves.first() else return tale.ending
  ending_after(try tale.after(move), moves[1..])
}

const reached: List<Ending> =
  Ending.all.filter(ending => ending_after(Tale(), moves_to(ending)) == ending)

claim every ending: Ending { reached.has(ending) }
