// Where each of the thirty words belongs in the picture, wherever the ledger says that it is.
import ../rules/coil { Coil }
import ../rules/ending { Ending }
import ../rules/ledger
import ../rules/sentence { Word }
import ../rules/tale { Tale }
import ./camera { Area, Camera, Pose }

pub const on_sign = Pose { x: 500.0, y: 82.0, size: 1.9 }
pub const newborn_amoeba = Pose { x: 500.0, y: 440.0, size: 1.6 }
pub const emptied_amoeba = Pose { x: 500.0, y: 370.0, size: 1.0 }

const elder_area = Area { x: 255.0, y: 400.0, width: 480.0, height: 440.0 }
const younger_area = Area { x: 745.0, y: 480.0, width: 480.0, height: 440.0 }

pub table area_for(ending: Ending?) -> Area {
  some(:moon)               => Area { x: 500.0, y: 450.0, width: 700.0, height: 380.0 }
  some(:sea) or some(:ring) => Area { x: 500.0, y: 440.0, width: 760.0, height: 440.0 }
  some(:regulars)           => Area { x: 395.0, y: 450.0, width: 760.0, height: 440.0 }
  else                      => camera.glass
}

pub fn poses(tale: Tale, lens: Camera) -> List<Pose> {
  sentence.span(0, sentence.length).map(word => pose_of(tale, lens, word))
}

fn pose_of(tale: Tale, lens: Camera, word: Word) -> Pose {
  rank = word - tale.coil.first
  match ledger.place_of(tale, word) {
    :sign => on_sign
    :inside => lens.pose(tale.coil.cells[rank])
    :elder => in_half(ledger.bodies(tale)[0], elder_area, word)
    :younger => in_half(ledger.bodies(tale)[1], younger_area, word)
    :rotifers => Pose { x: 380.0 + 62.0 * F64(word), y: 770.0, size: 0.52 }
    :moth => with_the_moth(tale.ending)
    :sill => on_sill(rank, tale.coil.cells.size)
    :gutter => spilled(rank)
  }
}

// She carries her word down to the sill, since the coil may need any part of the glass.
table with_the_moth(ending: Ending?) -> Pose {
  some(:moon)     => Pose { x: 500.0, y: 165.0, size: 0.6 }
  some(:sea)      => Pose { x: 780.0, y: 90.0, size: 0.6 }
  some(:regulars) => Pose { x: 865.0, y: 470.0, size: 0.6 }
  else            => Pose { x: 800.0, y: 770.0, size: 0.6 }
}

fn in_half(half: Coil, area: Area, word: Word) -> Pose {
  Camera(half.cells, area).pose(half.cells[word - half.first])
}

// The words are set down in centered lines, like a paragraph, with the last line on the sill.
fn on_sill(rank: Int, count: Int) -> Pose {
  per_line = 8
  line = rank / per_line
  from_middle = F64(rank % per_line) - F64(min(count - line * per_line, per_line) - 1) / 2.0
  lines_below = (count - 1) / per_line - line
  Pose { x: 500.0 + 116.0 * from_middle, y: 691.0 - 46.0 * F64(lines_below), size: 0.92 }
}

// Turning by the golden angle each time scatters the words without piling any up.
fn spilled(rank: Int) -> Pose {
  angle = 2.39996 * F64(rank)
  distance = 76.0 * F64(rank + 3).sqrt()
  Pose { x: 500.0 + distance * angle.cos(), y: 520.0 + 0.56 * distance * angle.sin(), size: 0.8 }
}
