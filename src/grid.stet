// Places on the map, and the ways between them.

pub const columns = 18
pub const rows = 17

pub type Column = Int where 0 <= it < columns
pub type Row = Int where 0 <= it < rows
pub data Cell { column: Column, row: Row }

pub table Direction | across: Int | down: Int {
  north             | 0           | -1
  south             | 0           | 1
  west              | -1          | 0
  east              | 1           | 0
}

// Returns none at the edge of the map.
pub fn Cell.toward(self, direction: Direction) -> Cell? {
  claim if result is some(next) { next.steps_to(self) == 1 }

  // A step goes the way that it says, and only the edge stops it.
  claim match result {
    some(next) => match direction {
      :north => next.row == @row - 1
      :south => next.row == @row + 1
      :west => next.column == @column - 1
      :east => next.column == @column + 1
    }
    none => match direction {
      :north => @row == 0
      :south => @row == rows - 1
      :west => @column == 0
      :east => @column == columns - 1
    }
  }

  column = try Column.of(@column + direction.across)
  row = try Row.of(@row + direction.down)
  Cell { column, row }
}

pub fn Cell.steps_to(self, other: Cell) -> Int {
  claim result
    == max(@column - other.column, other.column - @column) + max(@row - other.row, other.row - @row)

  (@column - other.column).abs() + (@row - other.row).abs()
}

// Returns every cell, in reading order.
pub fn all_cells() -> List<Cell> {
  var cells = List<Cell>()
  for row in 0..rows {
    for column in 0..columns { cells.push(Cell { column, row }) }
  }

  cells
}

test "a step leads to the next cell, but not off the map" {
  corner = Cell { column: 0, row: 0 }
  expect corner.toward(:east) == Cell { column: 1, row: 0 }
  expect corner.toward(:south) == Cell { column: 0, row: 1 }
  expect corner.toward(each(:north, :west)) is none
  expect Cell { column: columns - 1, row: rows - 1 }.toward(each(:south, :east)) is none
}
