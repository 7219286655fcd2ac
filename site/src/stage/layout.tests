import ../rules/helpers { played }
import ../rules/walkthroughs { Walkthrough }

test "the moth's word isn't drawn as if it were part of a coil that reaches her corner" {
  way = Walkthrough {
    folds: "↘↗↗↖↙←↙↖←↘↘→↘→↗↗→↗↗←↙↖↗→→↗",
    answers: [:crown_them, :greet_her, :console_them, :give_her_a_lamp],
  }

  giver = played(Tale(), way.moves())
  drawn = poses(giver, Camera(giver.coil.cells, camera.glass))
  for word in giver.coil.words() {
    expect drawn[word].distance(drawn[0]) > camera.cell_width * drawn[word].size
  }
}
