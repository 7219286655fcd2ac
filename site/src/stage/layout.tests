import ../rules/cell { Direction }
import ../rules/helpers { coiled, played }
import ../rules/walkthroughs { Walkthrough, moves_to }

test "the moth's word isn't drawn as if it were part of a coil that reaches her corner" {
  way = Walkthrough {
    folds: "↘↗↗↖↙←↙↖←↘↘→↘→↗↗→↗↗←↙↖↗→→↗",
    answers: [:crown_them, :greet_her, :console_them, :give_her_a_lamp],
  }

  giver = played(Tale(), way.moves())
  drawn = poses(giver, Camera(giver.coil.cells, camera.glass))
  for word in giver.coil.words() {
    expect drawn[word].distance(drawn[0]) > camera.cell_width * drawn[word].size
  }
}

test "every gift is drawn clear of every word and place, in any coil" (folds: [Direction; 29]) {
  giver = played(Tale(), moves_to(:telling))
  cells = coiled(folds).cells
  lens = Camera(cells, area_for(none))
  for gift in poses(giver, lens)[..giver.coil.first] {
    for filled in cells {
      for direction in Direction.all {
        place = lens.pose(filled.step(direction))
        size = (gift.size + place.size) / 2.0
        expect (gift.x - place.x).abs() > camera.cell_width * size
          or (gift.y - place.y).abs() > camera.cell_height * size
      }
    }
  }
}
