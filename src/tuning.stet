// Chooses how coarsely to round. The coarsest step that's allowed isn't always the best: once it
// flattens the land, nearly every cell needs repair, and the file grows again.
import parallel
import ./band
import ./grid { Cell, Grid, Side, no_data }
import ./repair
import ./rounding { Limits, Window, are_windows_for, windows_in }

const tile_count = 16
const tile_side = 64

type Tile = Int where 0 <= it < tile_count

// Tries each step on a sample, and returns the limits that compress it best, or the tightest of
// those that tie.
pub fn best_limits(land: Grid, crests: [Bool], allowed: Limits, windows: [Window] = []) -> Limits {
  proved require has_whole_rows(land) and crests.size == land.cells.size
  proved require are_windows_for(windows, land.cells.size)
  claim result.tolerance <= allowed.tolerance and result.reserved == allowed.reserved
  claim never panics
  claim terminates

  if allowed.tolerance == 0 { return allowed }
  (sample, sample_crests, sample_windows) = sample_of(land, crests, windows)
  sizes = parallel.filled_by(allowed.coarse_shift() + 1, shift => {
    limits = tightened(allowed, shift)
    rounded = repair.round_safely(sample, sample_crests, limits, sample.rows(), sample_windows)
    band.encode(rounded.cells, rounded.columns, limits.coarse_shift()).size
  })

  tightened(allowed, sizes.find_min_by(size => size) else panic("a shift of 0 is always tried"))
}

spec fn has_whole_rows(land: Grid) -> Bool {
  land.cells.size % land.columns == 0 and land.columns <= land.cells.size
}

// Returns limits whose coarse step is at most 2^`shift`.
fn tightened(allowed: Limits, shift: Int) -> Limits {
  Limits { ..allowed, tolerance: min(allowed.tolerance, (1 << shift) - 1) }
}

// A small grid is its own sample. From a larger one, this stacks tiles that are spread evenly over
// its detail, with a row of no data below each so that water can't run between them.
fn sample_of(land: Grid, crests: [Bool], windows: [Window]) -> (Grid, List<Bool>, List<Window>) {
  proved require has_whole_rows(land) and crests.size == land.cells.size
  proved require are_windows_for(windows, land.cells.size)
  claim has_whole_rows(result.0) and result.1.size == result.0.cells.size
  claim are_windows_for(result.2, result.0.cells.size)
  claim never panics

  tile_size = tile_side * tile_side
  if land.cells.size <= tile_count * tile_size { return (land, crests, windows) }
  width: Side = min(land.columns, max(tile_side, tile_size / land.rows()))
  height = min(land.rows(), tile_size / width)
  row_details =
    parallel.filled_by(land.rows(), row => Size(details_in(land, row).count(weight => weight > 0)))
  var cells = List<Cell>(), marks = List<Bool>(), kept = List<Window>()
  for tile in 0..tile_count {
    invariant marks.size == cells.size and cells.size == tile * (height + 1) * width
    invariant kept.size == if windows.size == 0 { 0 } else { cells.size }

    middle_row = middle_of_share(row_details, tile)
    middle_column = middle_of_share(details_in(land, middle_row), tile * 7 % tile_count)
    top = (middle_row - height / 2).clamp(0, land.rows() - height)
    left = (middle_column - width / 2).clamp(0, land.columns - width)
    prove 0 <= top <= land.rows() - height and 0 <= left <= land.columns - width
    for row in top..top + height {
      invariant marks.size == cells.size and cells.size == (tile * (height + 1) + row - top) * width
      invariant kept.size == if windows.size == 0 { 0 } else { cells.size }

      prove (row + 1) * land.columns <= land.cells.size
      start = row * land.columns + left
      cells.extend(land.cells[start..start + width])
      marks.extend(crests[start..start + width])
      kept.extend(windows_in(windows, start, start + width))
    }

    cells.grow_by(width, no_data)
    marks.grow_by(width, false)
    if not windows.is_empty() { kept.grow_by(width, Window {}) }
  }

  (Grid { columns: width, cells }, marks, kept)
}

// Gives 1 for each height in a row that differs from the last height before it, and 0 for the rest.
// No data and level water take the same room at any step, however they're mixed, so they say
// nothing about the best one.
fn details_in(land: Grid, row: Size) -> List<Size> {
  proved require has_whole_rows(land) and row < land.rows()
  claim result.size == land.columns
  claim never panics

  List.filled_by(land.columns, column => {
    at = row * land.columns + column
    if land.cells[at] == no_data { return 0 }
    Size(Int(land.cells[..at].last_where(cell => cell != no_data) != land.cells[at]))
  })
}

// Shares the total weight equally among the tiles, and returns where the middle of one share is.
fn middle_of_share(weights: [Size], share: Tile) -> Size {
  require weights.size > 0
  claim result < weights.size
  claim never panics

  var left = weights.sum(weight => i128(weight)) * (2 * share + 1) / (2 * tile_count)
  for at, weight in weights {
    if left < weight { return at }
    left -= weight
  }

  0  // Nothing has any weight, so any place will do.
}
