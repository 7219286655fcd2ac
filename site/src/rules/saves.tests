import ./session { Session }
import ./walkthroughs { moves_to }

test "steps read back for their own tale and no earlier one, all the way to every ending" {
  var playing = Session(Tale(), [])
  for move in moves_to(each(Ending.all)) {
    playing.play(move, false)
    text = write_steps(playing.tale, playing.steps)
    expect read_steps(playing.tale, text) == playing.steps
    expect playing.steps.all(earlier => read_steps(earlier, text) is none)
  }
}
