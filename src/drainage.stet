// Finds the way that water leaves each cell: the steepest way down to one of its eight neighbors.
import ./grid { Cell, Grid, Side, no_data }

// A tie goes to the direction that's listed first. `dy` counts rows to the south, `dx` counts
// columns to the east, and the codes are those that GIS tools use.
pub table Drain | dy: Step | dx: Step | code: u8 {
  east          | 0        | 1        | 1
  south         | 1        | 0        | 4
  west          | 0        | -1       | 16
  north         | -1       | 0        | 64
  south_east    | 1        | 1        | 2
  south_west    | 1        | -1       | 8
  north_west    | -1       | -1       | 32
  north_east    | -1       | 1        | 128
  sink          | 0        | 0        | 0
}

pub type Step = Int where -1 <= it <= 1

pub fn Drain.is_diagonal(self) -> Bool { @dy != 0 and @dx != 0 }

// The rule itself: whether water leaves the cell at `at` by `drain`.
pub spec fn drains_by(cells: [Cell], columns: Side, at: Int, drain: Drain) -> Bool {
  slope = steepness(cells, columns, at, drain)
  (slope > 0) == (drain != :sink) and every other in Drain.all {
    other_slope = steepness(cells, columns, at, other)
    other_slope <= slope and if Int(other) < Int(drain) and slope > 0 { other_slope < slope }
  }
}

// Twice the square of the slope, which keeps √2 out of it, or 0 if that isn't a way down.
spec fn steepness(cells: [Cell], columns: Side, at: Int, drain: Drain) -> Int {
  column = at % columns + drain.dx
  next = at + drain.dy * columns + drain.dx
  if not (0 <= at < cells.size and 0 <= next < cells.size and 0 <= column < columns) { return 0 }
  if cells[at] == no_data or cells[next] == no_data or cells[next] >= cells[at] { return 0 }
  drop = cells[at] - cells[next]
  if drain.is_diagonal() { drop * drop } else { 2 * drop * drop }
}

// Returns the drain of every cell. A cell with no data counts as a sink.
pub fn drains(land: Grid) -> List<Drain> {
  var found = List.filled(land.cells.size, Drain.sink)
  found.parallel_chunks(1 << 16, (start, edit chunk) => {
    var column = start % land.columns
    for i in 0..chunk.size {
      chunk[i] = drain_at(land.cells, land.columns, start + i, column)
      column = if column + 1 == land.columns { 0 } else { column + 1 }
    }
  })

  found
}

// The caller passes the column too, since it can usually find that without dividing.
pub inline fn drain_at(cells: [Cell], columns: Side, at: Size, column: Size) -> Drain {
  require at < cells.size
  proved require column == at % columns
  tested claim drains_by(cells, columns, at, result)

  steepest(cells[at], neighbors(cells, columns, at, column))
}

// Returns the neighbors in the order of Drain. Those beyond the edge have no data.
inline fn neighbors(cells: [Cell], columns: Side, at: Size, column: Size) -> [Cell; 8] {
  require at < cells.size

  (above, below) = (at - columns, at + columns)
  (has_west, has_east) = (column > 0, column + 1 < columns)
  [
    cell_if(has_east, cells, at + 1),
    cell_if(true, cells, below),
    cell_if(has_west, cells, at - 1),
    cell_if(true, cells, above),
    cell_if(has_east, cells, below + 1),
    cell_if(has_west, cells, below - 1),
    cell_if(has_west, cells, above - 1),
    cell_if(has_east, cells, above + 1),
  ]
}

inline fn cell_if(has_column: Bool, cells: [Cell], at: Int) -> Cell {
  if has_column and 0 <= at < cells.size { cells[at] } else { no_data }
}

// Only the lowest side and the lowest corner can win. Each key has its direction in its low bits,
// so that a plain minimum settles ties without a branch.
inline fn steepest(height: Cell, around: [Cell; 8]) -> Drain {
  if height == no_data { return :sink }
  side = min(min(around[0] * 8, around[1] * 8 + 1), min(around[2] * 8 + 2, around[3] * 8 + 3))
  corner = min(min(around[4] * 8 + 4, around[5] * 8 + 5), min(around[6] * 8 + 6, around[7] * 8 + 7))
  side_drop = i128(max(height - (side >> 3), 0))
  corner_drop = i128(max(height - (corner >> 3), 0))
  if_not_corner = if side_drop > 0 { side & 7 } else { Int(Drain.sink) }
  is_corner = corner_drop * corner_drop > 2 * side_drop * side_drop
  Drain.all[if is_corner { corner & 7 } else { if_not_corner }]
}
