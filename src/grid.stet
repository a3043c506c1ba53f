// A grid of heights. Each is a whole number of the grid's finest decimal place, so that comparing
// two of them is exact.

pub const max_digits = 17
pub const max_height = 99_999_999_999_999_999

// This is above every height, so water never runs into a cell that has no data.
pub const no_data = max_height + 1

pub type Height = Int where -max_height <= it <= max_height
pub type Cell = Int where -max_height <= it <= no_data

// A number of rows or columns.
pub type Side = Size where it >= 1

// The cells are in rows from north to south, and each row runs from west to east.
pub data Grid { columns: Side, cells: List<Cell> }

pub fn Grid.rows(self) -> Size { @cells.size / @columns }
