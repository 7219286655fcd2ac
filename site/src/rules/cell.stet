// Inside the amoeba, words lie like bricks in a wall, so each has room for six neighbors.
import json { Json }

// Rows count downward, and each one sits half a cell to the right of the one above it. The numbers
// are narrow so that no distance can overflow, even in a saved tale that has been tampered with.
pub data Cell { column: i32 = 0, row: i32 = 0 }
pub Cell is Json

pub table Direction | across: i32 | down: i32 | label: Str {
  right             | 1           | 0         | "right"
  down_right        | 0           | 1         | "down and right"
  down_left         | -1          | 1         | "down and left"
  left              | -1          | 0         | "left"
  up_left           | 0           | -1        | "up and left"
  up_right          | 1           | -1        | "up and right"
}

pub fn Cell.step(self, direction: Direction) -> Cell {
  claim @touches(result)
  claim result.column == @column + direction.across and result.row == @row + direction.down

  Cell { column: @column + direction.across, row: @row + direction.down }
}

// The fewest steps that lead from one cell to the other.
pub fn Cell.distance(self, other: Cell) -> Int {
  (across, down) = (Int(other.column) - @column, Int(other.row) - @row)
  max(max(across.abs(), down.abs()), (across + down).abs())
}

pub fn Cell.touches(self, other: Cell) -> Bool {
  // Bricks touch if they're side by side, or in neighboring rows and half a brick apart.
  spec rows = Int(other.row) - @row
  spec half_bricks = 2 * (Int(other.column) - @column) + rows
  claim result
    == ((rows == 0 and half_bricks.abs() == 2) or (rows.abs() == 1 and half_bricks.abs() == 1))

  @distance(other) == 1
}

// So a move that may go in every direction can reach every neighboring cell.
pub proof fn each_neighbor_has_a_direction(cell: Cell, other: Cell) {
  claim cell.touches(other) == any direction in Direction.all {
    Int(other.column) - cell.column == direction.across
      and Int(other.row) - cell.row == direction.down
  }
}
