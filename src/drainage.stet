// Finds the way that water leaves each cell: the steepest way down to one of its eight neighbors.
import ./grid { Cell, Grid, Side, no_data }

// A tie goes to the direction that's listed first. `dy` counts rows to the south, `dx` counts
// columns to the east, and the codes are those that GIS tools use.
pub table Drain | dy: Step | dx: Step | code: u8 {
  east          | 0        | 1        | 1
  south         | 1        | 0        | 4
  west          | 0        | -1       | 16
  north         | -1       | 0        | 64
  south_east    | 1        | 1        | 2
  south_west    | 1        | -1       | 8
  north_west    | -1       | -1       | 32
  north_east    | -1       | 1        | 128
  sink          | 0        | 0        | 0
}

pub type Step = Int where -1 <= it <= 1

pub fn Drain.is_diagonal(self) -> Bool { @dy != 0 and @dx != 0 }

// The rule itself: whether water leaves the cell at `at` by `drain`.
pub spec fn drains_by(cells: [Cell], columns: Side, at: Int, drain: Drain) -> Bool {
  opaque

  0 <= at < cells.size and is_steepest(cells[at], around(cells, columns, at), drain)
}

spec fn is_steepest(height: Cell, others: [Cell; 8], drain: Drain) -> Bool {
  if drain == :sink {
    return every k in 0..8 { steepness(height, others[k], k) == 0 }
  }

  best = steepness(height, others[Int(drain)], Int(drain))
  best > 0 and every k in 0..8 {
    if k < Int(drain) {
      steepness(height, others[k], k) < best
    } else {
      steepness(height, others[k], k) <= best
    }
  }
}

// Twice the square of the slope to the `k`th neighbor, which keeps √2 out of it. It's 0 if that
// isn't a way down.
spec fn steepness(height: Cell, other: Cell, k: Int) -> Int {
  opaque

  claim result >= 0

  if height == no_data or other == no_data or other >= height { return 0 }
  drop = height - other
  if k >= 4 { drop * drop } else { 2 * drop * drop }
}

spec fn around(cells: [Cell], columns: Side, at: Int) -> [Cell; 8] {
  [
    neighbor(cells, columns, at, :east),
    neighbor(cells, columns, at, :south),
    neighbor(cells, columns, at, :west),
    neighbor(cells, columns, at, :north),
    neighbor(cells, columns, at, :south_east),
    neighbor(cells, columns, at, :south_west),
    neighbor(cells, columns, at, :north_west),
    neighbor(cells, columns, at, :north_east),
  ]
}

spec fn neighbor(cells: [Cell], columns: Side, at: Int, drain: Drain) -> Cell {
  next = at + drain.dy * columns + drain.dx
  is_inside = 0 <= next < cells.size and 0 <= at % columns + drain.dx < columns
  if is_inside { cells[next] } else { no_data }
}

// The rule gives a cell no choice, so two grids can't both follow it and still drain differently.
pub proof fn only_one_way(cells: [Cell], columns: Side, at: Int, a: Drain, b: Drain) {
  require drains_by(cells, columns, at, a), drains_by(cells, columns, at, b)
  claim a == b
}

// Water never runs uphill, along a flat, off the grid or into a cell with no data.
pub proof fn only_downhill(cells: [Cell], columns: Side, at: Int, drain: Drain) {
  require drains_by(cells, columns, at, drain), drain != :sink
  claim 0 <= at + drain.dy * columns + drain.dx < cells.size
    and 0 <= at % columns + drain.dx < columns
  claim cells[at + drain.dy * columns + drain.dx] < cells[at] < no_data
}

// Returns the drain of every cell. A cell with no data counts as a sink.
pub fn drains(land: Grid) -> List<Drain> {
  claim result.size == land.cells.size
  claim every at in 0..result.size { drains_by(land.cells, land.columns, at, result[at]) }

  var found = List.filled(land.cells.size, Drain.sink)
  found.parallel_chunks(1 << 16, (start, edit chunk) => {
    var column = start % land.columns
    for i in 0..chunk.size {
      invariant column == (start + i) % land.columns

      chunk[i] = drain_at(land.cells, land.columns, start + i, column)
      column = if column + 1 == land.columns { 0 } else { column + 1 }
    }
  })

  found
}

// The caller passes the column too, since it can usually find that without dividing.
pub inline fn drain_at(cells: [Cell], columns: Side, at: Size, column: Size) -> Drain {
  require at < cells.size
  claim if column == at % columns { drains_by(cells, columns, at, result) }

  steepest(cells[at], neighbors(cells, columns, at, column))
}

// Returns the neighbors in the order of Drain. Those beyond the edge have no data.
inline fn neighbors(cells: [Cell], columns: Side, at: Size, column: Size) -> [Cell; 8] {
  require at < cells.size
  claim if column == at % columns { result == around(cells, columns, at) }

  (above, below) = (at - columns, at + columns)
  (has_west, has_east) = (column > 0, column + 1 < columns)
  [
    cell_if(has_east, cells, at + 1),
    cell_if(true, cells, below),
    cell_if(has_west, cells, at - 1),
    cell_if(true, cells, above),
    cell_if(has_east, cells, below + 1),
    cell_if(has_west, cells, below - 1),
    cell_if(has_west, cells, above - 1),
    cell_if(has_east, cells, above + 1),
  ]
}

inline fn cell_if(has_column: Bool, cells: [Cell], at: Int) -> Cell {
  if has_column and 0 <= at < cells.size { cells[at] } else { no_data }
}

// Only the lowest side and the lowest corner can win. Each key has its direction in its low bits,
// so that a plain minimum settles ties without a branch.
inline fn steepest(height: Cell, others: [Cell; 8]) -> Drain {
  claim is_steepest(height, others, result)

  if height == no_data { return :sink }
  side = min(min(others[0] * 8, others[1] * 8 + 1), min(others[2] * 8 + 2, others[3] * 8 + 3))
  corner = min(min(others[4] * 8 + 4, others[5] * 8 + 5), min(others[6] * 8 + 6, others[7] * 8 + 7))
  proof lowest_wins(height, others, 0, side)
  proof lowest_wins(height, others, 4, corner)
  side_drop = i128(max(height - (side >> 3), 0))
  corner_drop = i128(max(height - (corner >> 3), 0))
  prove steepness(height, others[side & 7], side & 7) == 2 * side_drop * side_drop
  prove steepness(height, others[corner & 7], corner & 7) == corner_drop * corner_drop
  if_not_corner = if side_drop > 0 { side & 7 } else { Int(Drain.sink) }
  is_corner = corner_drop * corner_drop > 2 * side_drop * side_drop
  Drain.all[if is_corner { corner & 7 } else { if_not_corner }]
}

// Among the four sides or the four corners, the least key is the first of the steepest.
proof fn lowest_wins(height: Cell, others: [Cell; 8], first: Int, key: Int) {
  require first == 0 or first == 4
  require every k in first..first + 4 { key <= others[k] * 8 + k }
  require any k in first..first + 4 { key == others[k] * 8 + k }
  claim first <= key & 7 < first + 4 and others[key & 7] == key >> 3
  claim every k in first..first + 4 {
    (best, other) = (steepness(height, others[key & 7], key & 7), steepness(height, others[k], k))
    other <= best and if k < key & 7 and best > 0 { other < best }
  }
}

// Where the neighbor in the direction of `drain` is, if it's on the grid. A sink's is the cell
// itself.
pub spec fn leads_to(size: Int, columns: Side, at: Int, drain: Drain, next: Int) -> Bool {
  next == at + drain.dy * columns + drain.dx
    and 0 <= next < size
    and 0 <= at % columns + drain.dx < columns
}

pub proof fn column_after_step(columns: Side, at: Int, dy: Step, dx: Step) {
  require at >= 0, at + dy * columns + dx >= 0, 0 <= at % columns + dx < columns
  claim (at + dy * columns + dx) % columns == at % columns + dx
}

// If a cell drains differently in two grids, they differ at that cell or at one that it drains to.
pub proof fn three_heights_decide(
  was: [Cell],
  now: [Cell],
  columns: Side,
  at: Int,
  a: Drain,
  b: Drain,
) {
  require was.size == now.size,
    drains_by(was, columns, at, a),
    drains_by(now, columns, at, b),
    a != b

  spec (to_a, to_b) = (at + a.dy * columns + a.dx, at + b.dy * columns + b.dx)
  claim 0 <= at < was.size
    and leads_to(was.size, columns, at, a, to_a)
    and leads_to(was.size, columns, at, b, to_b)
    and (was[at] != now[at] or was[to_a] != now[to_a] or was[to_b] != now[to_b])
}

// A neighbor that gets a cell's water may fall. Any other may rise, or fall as far as that cell.
pub spec fn is_harmless(height: Cell, is_fed: Bool, was: Cell, now: Cell) -> Bool {
  if is_fed { now <= was } else { now >= was or now >= height }
}

pub proof fn drain_survives(
  was: [Cell],
  now: [Cell],
  columns: Side,
  moved: Int,
  at: Int,
  drain: Drain,
) {
  require 0 <= moved < now.size, was.size == now.size, now == was.with_item_at(moved, now[moved])
  require 0 <= at < now.size, at != moved, drains_by(was, columns, at, drain)
  require every k in 0..8 {
    if leads_to(now.size, columns, at, Drain.all[k], moved) {
      is_harmless(now[at], k == Int(drain), was[moved], now[moved])
    }
  }

  claim drains_by(now, columns, at, drain)

  (before, after) = (around(was, columns, at), around(now, columns, at))

  still_steepest(now[at], before, after, drain)
}

proof fn still_steepest(height: Cell, before: [Cell; 8], after: [Cell; 8], drain: Drain) {
  require is_steepest(height, before, drain)
  require every k in 0..8 { is_harmless(height, k == Int(drain), before[k], after[k]) }
  claim is_steepest(height, after, drain)

  prove every k in 0..8 {
    (was, now) = (steepness(height, before[k], k), steepness(height, after[k], k))
    if k == Int(drain) { now >= was } else { now <= was }
  }
}

// Away from its first and last rows, a band drains just as it does in the whole grid.
pub proof fn band_drains_alike(
  cells: [Cell],
  columns: Side,
  start: Int,
  end: Int,
  at: Int,
  drain: Drain,
) {
  require 0 <= start <= end <= cells.size, start % columns == 0, end % columns == 0
  require start + columns <= at < end - columns
  claim drains_by(cells[start..end], columns, at - start, drain)
    == drains_by(cells, columns, at, drain)
}
