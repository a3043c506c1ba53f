// A part of a grid that's small enough to compress many times over, and stands for the whole.
import parallel
import ./grid { Cell, Grid, Side, no_data }
import ./rounding { Window, are_windows_for }

pub data Sample { land: Grid, crests: List<Bool>, windows: List<Window>? }

const tile_count = 16
const tile_side = 64
const tile_size = tile_side * tile_side

// A small grid is its own sample. From a larger one, this stacks tiles that are spread evenly over
// its detail, with a row of no data below each so that water can't run between them.
pub fn of(land: Grid, crests: [Bool], windows: [Window]?) -> Sample {
  proved require has_whole_rows(land) and crests.size == land.cells.size
  proved require are_windows_for(windows, land.cells.size)
  claim has_whole_rows(result.land) and result.crests.size == result.land.cells.size
  claim are_windows_for(result.windows, result.land.cells.size)
  claim never panics

  if land.cells.size <= tile_count * tile_size { return Sample { land, crests, windows } }
  tiles = tiles_of(land)
  Sample {
    land: Grid { columns: tiles.width, cells: tiles.stack(land.cells, no_data) },
    crests: tiles.stack(crests, false),
    windows: windows.map(all => tiles.stack(all, Window {})),
  }
}

pub spec fn has_whole_rows(land: Grid) -> Bool {
  land.cells.size % land.columns == 0 and land.columns <= land.cells.size
}

// Rectangles of one size, in a grid that has `columns`. Each corner is a tile's first cell.
data Tiles { columns: Side, width: Side, height: Side, corners: List<Size> }

// Every tile is inside a grid that has `size` cells.
spec fn Tiles.fit(self, size: Int) -> Bool {
  @corners.size == tile_count
    and @width * @height <= tile_size
    and every corner in @corners { corner + (@height - 1) * @columns + @width <= size }
}

// Cuts the tiles out of a list that has an item for each cell, and puts a row of `gap` below each.
fn Tiles.stack<T: Plain>(self, items: [T], gap: T) -> List<T> {
  proved require @fit(items.size)
  claim result.size == tile_count * (@height + 1) * @width
  claim never panics

  var stacked = List<T>()
  for _done, corner in @corners {
    for row in 0..@height {
      invariant stacked.size == (_done * (@height + 1) + row) * @width

      start = corner + row * @columns
      stacked.extend(items[start..start + @width])
    }

    stacked.grow_by(@width, gap)
  }

  stacked
}

// The tiles are square, unless the grid is too narrow or too short for that.
fn tiles_of(land: Grid) -> Tiles {
  proved require has_whole_rows(land)
  claim result.fit(land.cells.size)
  claim never panics

  width: Side = min(land.columns, max(tile_side, tile_size / land.rows()))
  height: Side = min(land.rows(), tile_size / width)
  row_details = parallel.filled_by(land.rows(), row => Size(details_in(land, row).size))
  corners: List<Size> = List.filled_by(tile_count, tile => {
    row = middle_row(row_details, tile)
    column = middle_column(details_in(land, row), tile)
    top = (row - height / 2).clamp(0, land.rows() - height)
    left = (column - width / 2).clamp(0, land.columns - width)
    prove (top + height) * land.columns <= land.cells.size
    top * land.columns + left
  })

  Tiles { columns: land.columns, width, height, corners }
}

// Returns the columns in which a row has detail, which is a height that differs from the last
// height before it. No data and level water take the same room at any step, however they're mixed,
// so they say nothing about the best one.
fn details_in(land: Grid, row: Size) -> List<Size> {
  proved require has_whole_rows(land) and row < land.rows()
  claim never panics

  var columns = List<Size>()
  for column in 0..land.columns {
    at = row * land.columns + column
    if land.cells[at] == no_data { continue }
    if land.cells[..at].last_where(cell => cell != no_data) != land.cells[at] {
      columns.push(column)
    }
  }

  columns
}

// The tiles share the grid's details equally, from north to south. Returns the row that has the
// middle of one tile's share.
fn middle_row(row_details: [Size], tile: Share) -> Size {
  require row_details.size > 0
  claim result < row_details.size
  claim never panics

  var left = middle_of_share(row_details.sum(count => i128(count)), tile)
  for row, count in row_details {
    if left < count { return row }
    left -= count
  }

  0  // There's no detail, so any row will do.
}

// Each tile also has its own share from west to east. Taking those in order would put all the tiles
// on a diagonal, so they're taken this many apart. It has no factor in common with `tile_count`, so
// each share is taken once.
const share_stride = 7

fn middle_column(details: [Size], tile: Share) -> Size {
  if details.is_empty() { return 0 }
  details[Int(middle_of_share(details.size, tile * share_stride % tile_count))]
}

type Share = Int where 0 <= it < tile_count

fn middle_of_share(total: i128, share: Share) -> i128 { total * (2 * share + 1) / (2 * tile_count) }
