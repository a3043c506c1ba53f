// Chooses how coarsely to round. The coarsest step that's allowed isn't always the best: once it
// flattens the land, nearly every cell needs repair, and the file grows again.
import parallel
import ./band
import ./grid { Grid }
import ./repair
import ./rounding { Limits, Window, are_windows_for }
import ./sample { has_whole_rows }

// Tries each step on a sample, and returns the limits that compress it best, or the tightest of
// those that tie.
pub fn best_limits(
  land: Grid,
  crests: [Bool],
  allowed: Limits,
  windows: [Window]? = none,
) -> Limits {
  proved require has_whole_rows(land) and crests.size == land.cells.size
  proved require are_windows_for(windows, land.cells.size)
  claim result.tolerance <= allowed.tolerance and result.reserved == allowed.reserved
  claim never panics
  claim terminates

  if allowed.tolerance == 0 { return allowed }
  part = sample.of(land, crests, windows)
  sizes = parallel.filled_by(allowed.coarse_shift() + 1, shift => {
    limits = tightened(allowed, shift)
    rounded = repair.round_safely(part.land, part.crests, limits, part.land.rows(), part.windows)
    band.encode(rounded.cells, rounded.columns, limits.coarse_shift()).size
  })

  tightened(allowed, sizes.find_min_by(size => size) else panic("a shift of 0 is always tried"))
}

// Returns limits whose coarse step is at most 2^`shift`.
fn tightened(allowed: Limits, shift: Int) -> Limits {
  Limits { ..allowed, tolerance: min(allowed.tolerance, (1 << shift) - 1) }
}
