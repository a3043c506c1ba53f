// The places where water can pass from one basin to another or outside, and the order in which
// they're opened.
import ./basins { Basins, outside }
import ./drainage { Drain }
import ./grid { Cell, Grid, no_data }

// A cell, and one of its eight directions as a place in `Drain.all`.
pub data Crossing { at: Size, way: Way }
pub type Way = Int where 0 <= it < 8

pub inline fn Crossing.direction(self) -> Drain { Drain.all[@way] }

// Returns the cell that it leads to, or none if that's outside.
pub inline fn Crossing.target(self, land: Grid) -> Size? {
  direction = @direction()
  next = @at + direction.dy * land.columns + direction.dx
  is_on_grid = 0 <= next < land.cells.size and 0 <= @at % land.columns + direction.dx < land.columns
  if is_on_grid and land.cells[next] != no_data { Size(next) } else { none }
}

// The same crossing, as it's seen from its target.
pub inline fn Crossing.seen_from(self, target: Size) -> Crossing {
  Crossing { at: target, way: @way ^ 2 }
}

pub inline fn Crossing.basin_beyond(self, land: Grid, basins: Basins) -> Int {
  if @target(land) is some(next) { basins.of_cell[next] } else { outside }
}

pub inline fn Crossing.level(self, land: Grid) -> Cell {
  height = land.cells[@at]
  if @target(land) is some(next) { max(height, land.cells[next]) } else { height }
}

// Crossings are taken in order of their rank, which is by level, then by cell, then by direction.
pub inline fn Crossing.rank(self, land: Grid) -> i128 {
  i128(@level(land)) * ranks_per_level + @tie_rank(land)
}

// Returns how low its level could be without its rank falling below `rank`.
pub inline fn Crossing.lowest_level_for(self, land: Grid, rank: i128) -> Cell {
  Cell(Int((rank - @tie_rank(land) + ranks_per_level - 1) >> 60))
}

const ranks_per_level = 1 << 60

// A crossing between two cells comes up twice, and only the first time can open it.
inline fn Crossing.tie_rank(self, land: Grid) -> Int {
  first = if @target(land) is some(next) and next < @at { @seen_from(next) } else { self }
  first.at * 8 + first.way
}
