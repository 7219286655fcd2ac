// Maps the coil's cells to the picture, drawing back as the coil grows.
import ../rules/cell { Cell }

pub const width = 1000.0
pub const height = 800.0

pub const cell_width = 134.0
pub const cell_height = 82.0

const closest_zoom = 1.45

// Where something is in the picture, and how many times its natural size it's drawn.
pub data Pose { x: F64 = 0.0, y: F64 = 0.0, size: F64 = 0.0 }
pub Pose is vector

pub fn Pose.point(self) -> Text { "{@x.to_fixed(1)},{@y.to_fixed(1)}" }
pub fn Pose.transform(self) -> Text { "translate({@point()}) scale({@size.to_fixed(3)})" }
pub fn Pose.distance(self, other: Pose) -> F64 { (@x - other.x).hypot(@y - other.y) }

// Whether all of a cell that's drawn here is in the picture.
pub fn Pose.is_in_sight(self) -> Bool {
  (across, down) = (cell_width * @size / 2.0, cell_height * @size / 2.0)
  across <= @x <= width - across and down <= @y <= height - down
}

// The picture is centered in its element, at the largest size that fits.
pub fn pointed_at(event: PointerEvent) -> Pose {
  scale = min(event.width / width, event.height / height)
  from_middle = Pose { x: event.x - event.width / 2.0, y: event.y - event.height / 2.0 }
  Pose { x: width / 2.0, y: height / 2.0 } + from_middle / scale
}

// A part of the picture, with its middle at `x` and `y`.
pub data Area { x: F64, y: F64, width: F64, height: F64 }

pub const glass = Area { x: 500.0, y: 440.0, width: 980.0, height: 540.0 }

// `origin` is the pose of the cell at column 0 and row 0.
pub type Camera { origin: Pose }

// Fits the cells into the area, with room for one more on every side.
pub fn Camera.new(cells: [Cell], area: Area) -> Camera {
  poses = cells.map(it => Camera { origin: Pose { size: 1.0 } }.pose(it))
  (left, right) = extent(poses.map(it => it.x))
  (top, bottom) = extent(poses.map(it => it.y))
  across = area.width / (right - left + 3.0 * cell_width)
  down = area.height / (bottom - top + 2.8 * cell_height)
  size = min(min(across, down), closest_zoom)
  x = area.x - (left + right) / 2.0 * size
  y = area.y - (top + bottom) / 2.0 * size
  Camera { origin: Pose { x, y, size } }
}

fn extent(values: [F64]) -> (F64, F64) { (values.min() else 0.0, values.max() else 0.0) }

pub fn Camera.pose(self, of: Cell) -> Pose {
  x = (F64(of.column) + F64(of.row) / 2.0) * cell_width
  @origin + Pose { x, y: F64(of.row) * cell_height } * @origin.size
}

test "every cell that a word could move to is on the glass" (places: List<(i8, i8)>) {
  cells = places.map(((column, row)) => Cell { column, row })
  fitted = Camera(cells, glass)
  for filled in cells {
    for direction in cell.Direction.all {
      pose = fitted.pose(filled.step(direction))
      expect (pose.x - glass.x).abs() + 60.0 * pose.size < glass.width / 2.0
      expect (pose.y - glass.y).abs() + 30.0 * pose.size < glass.height / 2.0
      expect pose.is_in_sight()
    }
  }
}
