import ./helpers { played, speaker_eater }
import ./session { Session }
import ./walkthroughs { moves_to }

test "steps read back for their own tale and no earlier one, all the way to every ending" {
  var playing = Session(Tale(), [])
  for move in moves_to(each(Ending.all)) {
    playing.play(move, false)
    text = write_steps(playing.tale, playing.steps)
    expect read_steps(playing.tale, text) == playing.steps
    expect playing.steps.all(earlier => read_steps(earlier, text) is none)
  }
}

// The answers that a tale could go on from before there was regard, by encounter, each with its
// saved name and the membrane that it gave then.
const old_answers: List<List<(Text, Int)>> = [
  [
    ("crown_them", 4), ("toast_them", 3), ("see_the_manager", 3), ("deny_them", 2),
    ("shove_through", 1),
  ],
  [("greet_her", 4), ("ask_about_death", 3), ("show_the_void", 3), ("eat_her", -2), ("nod", 1)],
  [("give_alms", 3), ("console_them", 3), ("eat_the_speaker", 2), ("abstain", 1)],
  [
    ("lie_to_her", 4), ("love_her", 4), ("level_with_her", 3), ("give_her_a_lamp", 3),
    ("tiptoe", 1),
  ],
  [("open_every_pore", 2), ("float", 1), ("link_up", -1), ("brace", -4)],
]

test "every run of answers that could be saved before there was regard still reads" {
  whole = played(Tale(), speaker_eater.moves()).coil
  var runs: List<List<(Text, Int)>> = [[]]
  for answers in old_answers {
    runs = runs.flat_map(run => answers.map(answer => run + [answer]))
  }

  for run in runs {
    (names, membrane) = (run.map(it => it.0), 14 + run.sum(it => it.1))
    var gifts = List<Text>()
    if names.has("give_alms") { gifts.grow_by(4, "rotifers") }
    if names.has("give_her_a_lamp") { gifts.push("moth") }

    kept = whole.cut(gifts.size).1
    outcome = if kept.stretch() > membrane { some(Ending.burst) } else { none }
    text = json.fill(
      `{"coil":?,"membrane":?,"gifts":?,"choices":?,"ending":?}`,
      kept,
      membrane,
      gifts,
      names,
      outcome,
    )

    // These needed YOU after it had been given away, so they never could be saved.
    lacks_you = (names.has("love_her") and names.has("give_alms"))
      or (names.has("float") and not gifts.is_empty())
    expect (read_tale(text) is none) == lacks_you
  }
}
