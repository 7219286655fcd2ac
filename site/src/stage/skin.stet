// The shape of a membrane, as its distance from a center in each of many directions.
import math { tau }
import ./camera { Pose }

const ray_count = 72

// Cells are wider than they're tall, so a skin is worked out as if they were round, then flattened.
const flatness = 0.7
const word_radius = 92.0

pub data Skin { center: Pose, radii: List<F64> }

pub fn Skin.around(words: [Pose]) -> Skin {
  require not words.is_empty()

  var center = Pose {}
  for word in words { center += word / F64(words.size) }

  var radii = List.filled_by(
    ray_count,
    ray => words.map(word => reach(word - center, word.size, angle_of(ray))).max() else 0.0,
  )
  for _ in 0..5 { fill_creases(edit radii) }

  Skin { center, radii }
}

fn angle_of(ray: Int) -> F64 { tau * F64(ray) / F64(ray_count) }

// How far a ray has to go to come out beyond a word, or zero if it misses that word.
fn reach(offset: Pose, size: F64, angle: F64) -> F64 {
  along = offset.x * angle.cos() + offset.y / flatness * angle.sin()
  miss = (offset.x * angle.sin() - offset.y / flatness * angle.cos()).abs()

  // A ray widens as it goes, or a distant word could slip between two of them.
  aside = max(miss - max(along, 0.0) * angle_of(1) * 0.6, 0.0)
  radius = word_radius * size
  if aside >= radius { return 0.0 }
  max(along + (radius * radius - aside * aside).sqrt(), 0.0)
}

// This only ever pushes the skin outward, so it can't uncover a word.
fn fill_creases(edit radii: List<F64>) {
  for ray in 0..ray_count {
    between = (radii[(ray + 1) % ray_count] + radii[(ray + ray_count - 1) % ray_count]) / 2.0
    radii[ray] = max(radii[ray], between)
  }
}

pub fn Skin.toward(self, goal: Skin, share: F64) -> Skin {
  Skin {
    center: @center + (goal.center - @center) * share,
    radii: List.filled_by(ray_count, ray => @radii[ray] + (goal.radii[ray] - @radii[ray]) * share),
  }
}

// Slow waves of different lengths run round the skin, so that it never quite repeats itself.
fn Skin.point(self, ray: Int, seconds: F64) -> Pose {
  angle = angle_of(ray)
  swell = 20.0
    + 9.0 * (3.0 * angle + 0.7 * seconds).sin()
    + 7.0 * (5.0 * angle - 1.1 * seconds + 1.0).sin()
    + 4.0 * (8.0 * angle + 1.7 * seconds).sin()
  radius = @radii[ray % ray_count] + swell * @center.size
  @center + Pose { x: angle.cos(), y: angle.sin() * flatness } * radius
}

// The topmost point, where the amoeba keeps its eyes.
pub fn Skin.brow(self, seconds: F64) -> Pose { @point(ray_count * 3 / 4, seconds) }

pub fn Skin.path(self, seconds: F64) -> Text {
  points = List.filled_by(ray_count + 2, ray => @point(ray, seconds))
  var path = "M{((points[0] + points[1]) / 2.0).point()}"
  for ray in 1..=ray_count {
    path.add("Q{points[ray].point()} {((points[ray] + points[ray + 1]) / 2.0).point()}")
  }

  path + "Z"
}
