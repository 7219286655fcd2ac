import ./helpers { coiled }

fn places(coil: Coil?) -> List<(Int, Int)> {
  (coil else panic("the move was refused")).cells.map(it => (it.column, it.row))
}

test "a fold presses words together, and saves membrane" {
  straight = coiled([:right, :right, :right])
  folded = coiled([:right, :down_left, :left])
  expect not straight.are_touching(0, 3) and straight.stretch() == 9
  expect folded.are_touching(0, 3) and folded.stretch() == 7
}

test "a word can't be laid on another, or come from past the sign's end" {
  expect coiled([:right]).swallowing(:left) is none
  whole = coiled(List.filled(29, Direction.right))
  expect whole.end() == 30 and whole.swallowing(:right) is none
}

test "tugging either end of a straight sentence drags all of it" {
  line = coiled([:right, :right])
  expect places(line.tugging(0, :left)) == [(-1, 0), (0, 0), (1, 0)]
  expect places(line.tugging(2, :down_right)) == [(1, 0), (2, 0), (2, 1)]
}

test "a tug only drags words until the slack is taken up" {
  kinked = coiled([:right, :down_right, :up_right, :right])
  expect places(kinked.tugging(4, :right)) == [(0, 0), (1, 0), (2, 0), (3, 0), (4, 0)]
}

test "a tug is refused if it would tear both sides, hit a word or move one that isn't there" {
  hairpin = coiled([:right, :down_left])
  expect hairpin.tugging(1, :right) is none
  expect hairpin.tugging(0, :right) is none
  expect hairpin.tugging(3, :right) is none
}

test "a coil that has given words away can still be tugged, and still swallow" {
  (_, kept) = coiled([:right, :right, :right, :right]).cut(2)
  expect places(kept.tugging(2, :left)) == [(1, 0), (2, 0), (3, 0)]
  expect places(kept.tugging(3, :up_right)) == [(3, 0), (4, -1), (4, 0)]
  expect places(kept.swallowing(:down_left)) == [(2, 0), (3, 0), (4, 0), (3, 1)]
  expect kept.tugging(1, :up_left) is none
}

test "the stretch is half of the bare sides" (
  laid: List<Direction>,
  tugs: List<(Word, Direction)>,
) {
  var coil = coiled(laid)
  for (word, direction) in tugs {
    if coil.tugging(word, direction) is some(tugged) { coil = tugged }
  }

  bare = coil.cells.sum(it => Direction.all.count(side => not coil.cells.has(it.step(side))))
  expect coil.stretch() * 2 == bare
}

// Each word turns as sharply to the right as there's room to.
fn spiral(words: Int) -> Coil {
  var laid = coiled([]), heading = 0
  for _ in 1..words {
    heading += 2
    while laid.swallowing(Direction.all[heading.floor_mod(6)]) is none { heading -= 1 }
    laid = laid.swallowing(Direction.all[heading.floor_mod(6)]) else panic("there was room")
  }

  laid
}

test "a spiral has just the least stretch, so no encounter in reach needs more" {
  words = each(1..=30)
  expect spiral(words).stretch() == least_stretch(words)
}

// Each of the three sets of lines through the cells bares two sides for every line that has a word,
// so a coil's stretch is at least the number of lines that it crosses. A coil is unbroken, so it
// skips none. This is the most cells that so few lines can hold.
fn most_cells_on(lines: Int) -> Int {
  var most = 0
  for columns in 1..lines {
    for rows in 1..lines - columns {
      var slants = List.filled(columns + rows, 0)
      for column in 0..columns {
        for row in 0..rows { slants[column + row] += 1 }
      }

      fullest = slants.sorted().reversed()
      most = max(most, fullest[..min(lines - columns - rows, fullest.size)].sum())
    }
  }

  most
}

test "no smaller stretch has room for the words, so no encounter is written off too soon" {
  words = each(1..=30)
  expect most_cells_on(least_stretch(words) - 1) < words <= most_cells_on(least_stretch(words))
}
