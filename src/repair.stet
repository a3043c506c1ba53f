// Rounds a grid coarsely, and then refines cells until every cell drains as it did before.
//
// Each cell's original drain is a constraint on it and its neighbors. A work queue holds the cells
// whose constraint may be broken. Refining a cell only ever moves it closer to its true height, so
// it stays within the tolerance, and the work has to end: at worst, every cell becomes exact.
import parallel
import ./drainage { Drain }
import ./grid { Cell, Grid, Height, Side, no_data }
import ./rounding { Limits }

data Place { at: Size, column: Size }

// Some whole rows of the grid, with the drain that each cell has to keep.
data Original { cells: [Cell], drains: [Drain], columns: Side, limits: Limits }

// Bands of `band_rows` rows are repaired side by side. The rows along their seams depend on two
// bands, so they wait for a last pass over the whole grid.
pub fn round_safely(land: Grid, crests: [Bool], limits: Limits, band_rows: Side) -> Grid {
  require crests.size == land.cells.size

  (columns, size) = (land.columns, land.cells.size)
  drains = drainage.drains(land)
  var rounded = List.filled(size, Cell(0)), unchecked = List.filled(size, true)
  band_size = band_rows * columns
  parallel.each_index(size.ceil_div(band_size), k => {
    (start, end) = (k * band_size, min((k + 1) * band_size, size))
    edit band = rounded.chunk_up_to(k, band_size)
    edit band_unchecked = unchecked.chunk_up_to(k, band_size)
    original = Original {
      cells: land.cells[start..end],
      drains: drains[start..end],
      columns,
      limits,
    }

    round_coarsely(original.cells, crests[start..end], limits, edit band)
    settle(original, columns, band.size - columns, edit band, edit band_unchecked)
  })

  settle(
    Original { cells: land.cells, drains, columns, limits },
    0,
    size,
    edit rounded,
    edit unchecked,
  )
  Grid { columns, cells: rounded }
}

fn round_coarsely(cells: [Cell], crests: [Bool], limits: Limits, edit rounded: [Cell]) {
  require crests.size == cells.size, rounded.size == cells.size

  for at, cell in cells {
    rounded[at] = if crests[at] or cell == no_data { cell } else { limits.round(cell) }
  }
}

// Checks each unchecked cell in `start..end`, and all those that its repairs disturb. Cells that
// the sweep has yet to reach are still unchecked, so they stay out of the queue, and it stays
// short.
fn settle(original: Original, start: Int, end: Int, edit rounded: [Cell], edit unchecked: [Bool]) {
  var queue = Deque<Place>()
  for row_start in start..end by original.columns {
    for column in 0..original.columns {
      if not unchecked[row_start + column] { continue }
      var place = Place { at: row_start + column, column }
      loop {
        mend(original, place, edit rounded, edit unchecked, edit queue)
        place = queue.pop_front() else break
      }
    }
  }
}

// Refines cells until the one at `place` drains as it should.
inline fn mend(
  original: Original,
  place: Place,
  edit rounded: [Cell],
  edit unchecked: [Bool],
  edit queue: Deque<Place>,
) {
  loop {
    actual = drainage.drain_at(rounded, original.columns, place.at, place.column)
    if actual == original.drains[place.at] { break }
    culprit = most_to_blame(original, rounded, place, actual)
    before = rounded[culprit.at]
    rounded[culprit.at] = original.limits.refine(original.cells[culprit.at], before)
    queue_disturbed(original, rounded, culprit, before, edit unchecked, edit queue)
  }

  unchecked[place.at] = false
}

// The wanted drain has lost to `actual`, which only three heights decide: the cell's own, and those
// of the two neighbors. Returns the one whose rounding error did most to tip the balance.
fn most_to_blame(original: Original, rounded: [Cell], place: Place, actual: Drain) -> Place {
  wanted = original.drains[place.at]
  var culprit: Place? = none, most = Int.min_value()
  for (drain, leverage) in [
    (wanted, weight(wanted)),
    (actual, -weight(actual)),
    (Drain.sink, weight(actual) - weight(wanted)),
  ] {
    suspect = place.step(drain, original.columns)
    error = rounded[suspect.at] - original.cells[suspect.at]
    if error != 0 and error * leverage > most { (culprit, most) = (suspect, error * leverage) }
  }

  culprit else panic("a drain can't change while the three heights that decide it are exact")
}

// Roughly how much a unit of drop adds to the slope. This only guides the choice of cell.
fn weight(drain: Drain) -> Int {
  if drain == :sink { 0 } else if drain.is_diagonal() { 7 } else { 10 }
}

// Queues a cell that has moved, and the neighbors whose drain it may have changed. If it rose, it
// can only lose water that it used to get. If it fell, it can only draw water from higher cells.
inline fn queue_disturbed(
  original: Original,
  rounded: [Cell],
  moved: Place,
  before: Cell,
  edit unchecked: [Bool],
  edit queue: Deque<Place>,
) {
  height = rounded[moved.at]
  for drain in Drain.all {
    (at, column) = (moved.at - drain.dy * original.columns - drain.dx, moved.column - drain.dx)
    if not (0 <= at < rounded.size and 0 <= column < original.columns) { continue }
    is_fed = original.drains[at] == drain
    is_at_risk = if height > before { is_fed } else { (not is_fed) & (rounded[at] > height) }
    if (is_at_risk | (drain == :sink)) & (not unchecked[at]) {
      unchecked[at] = true
      queue.push_back(Place { at, column })
    }
  }
}

fn Place.step(self, drain: Drain, columns: Side) -> Place {
  Place { at: @at + drain.dy * columns + drain.dx, column: @column + drain.dx }
}
