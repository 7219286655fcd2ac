import ../rules/cell { Direction }
import ../rules/helpers { coiled }

// A point is inside if a line from it to the right crosses the skin an odd number of times.
fn encloses(skin: Skin, place: Pose, seconds: F64) -> Bool {
  var is_inside = false
  for ray in 0..ray_count {
    (a, b) = (skin.point(ray, seconds), skin.point((ray + 1) % ray_count, seconds))
    if (a.y > place.y) == (b.y > place.y) { continue }
    if a.x + (place.y - a.y) / (b.y - a.y) * (b.x - a.x) > place.x { is_inside = not is_inside }
  }

  is_inside
}

fn expect_wrapped(directions: [Direction], seconds: u8) {
  cells = coiled(directions).cells
  words = cells.map(it => camera.Camera(cells, camera.glass).pose(it))
  skin = Skin.around(words)
  for word in words {
    for x in [-50.0, 50.0] {
      expect encloses(skin, word + Pose { x } * word.size, F64(seconds))
    }
  }
}

test "both ends of every word are inside the skin" (directions: List<Direction>, seconds: u8) {
  expect_wrapped(directions, seconds)
}

test "the tip of a long, thin coil doesn't slip between two rays" {
  leftward = [3, 4, 9, 11, 16, 18]
  expect_wrapped(
    List.filled_by(19, i => if leftward.has(i) { Direction.left } else { :up_left }),
    0,
  )
  expect_wrapped(List.filled(29, each(Direction.all)), 0)
}
