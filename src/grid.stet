// A grid of heights. Each is a whole number of the grid's finest decimal place, so that comparing
// two of them is exact.

pub const max_digits = 17
pub const max_height = 99_999_999_999_999_999

// This is above every height, so water never runs into a cell that has no data.
pub const no_data = max_height + 1

pub type Height = Int where -max_height <= it <= max_height
pub type Cell = Int where -max_height <= it <= no_data

// A number of rows or columns.
pub type Side = Size where it >= 1

// The cells are in rows from north to south, and each row runs from west to east.
pub data Grid { columns: Side, cells: List<Cell> }

pub fn Grid.rows(self) -> Size { @cells.size / @columns }

// Where a cell is, as a user counts: from 1, at the top left.
pub data RowAndColumn { row: Int, column: Int }

pub fn row_and_column(at: Size, columns: Side) -> RowAndColumn {
  RowAndColumn { row: at / columns + 1, column: at % columns + 1 }
}

pub RowAndColumn is Shown {
  fn text(self) -> Text { "row {@row}, column {@column}" }
}
