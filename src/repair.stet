// Rounds a grid coarsely, and then refines cells until every cell drains as it did before.
//
// Each cell's original drain is a constraint on it and its neighbors. A work queue holds the cells
// whose constraint may be broken. Refining a cell only ever moves it closer to its true height, so
// it stays within the tolerance, and the work has to end: at worst, every cell becomes exact.
part proofs/repair

import parallel
import ./audit
import ./drainage { Drain, drains_by }
import ./grid { Cell, Grid, Height, Side, no_data }
import ./rounding { Limits, Window, are_windows_for, fits, windows_in }

// Where a cell is. Keeping its column saves dividing to find that.
data Site { at: Size, column: Size }

// Some whole rows of the grid, with the drain that each cell has to keep. The first and last
// `margin` cells can't be checked, since they have neighbors in other rows.
data Original {
  cells: [Cell],
  drains: [Drain],
  columns: Side,
  limits: Limits,
  windows: [Window]?,
  margin: Size = 0,
}

// Bands of `band_rows` rows are repaired side by side. The rows along their seams depend on two
// bands, so they wait for a last pass over the whole grid.
pub fn round_safely(
  land: Grid,
  crests: [Bool],
  limits: Limits,
  band_rows: Side,
  windows: [Window]? = none,
) -> Grid {
  proved require are_windows_for(windows, land.cells.size)
  require crests.size == land.cells.size, land.cells.size % land.columns == 0
  require band_rows * land.columns <= Size.largest()
  claim audit.is_faithful(land, crests, limits, result)
  claim every at, cell in result.cells { cell == land.cells[at] or fits(windows, at, cell) }
  claim never panics
  claim terminates

  (columns, size) = (land.columns, land.cells.size)
  drains = drainage.drains(land)
  whole = Original { cells: land.cells, drains, columns, limits, windows }
  var rounded = List.filled(size, Cell(0)), unchecked = List.filled(size, false)
  band_size = band_rows * columns
  parallel.each_index(size.ceil_div(band_size), k => {
    invariant every j in 0..k { whole.is_nth_done(crests, rounded, unchecked, band_size, j) }

    spec (was_rounded, was_unchecked) = (rounded, unchecked)
    proof band_has_whole_rows(size, columns, band_rows, k)
    round_band(
      whole,
      crests,
      k * band_size,
      edit rounded.chunk_up_to(k, band_size),
      edit unchecked.chunk_up_to(k, band_size),
    )
    prove every j in 0..k { whole.is_nth_done(crests, rounded, unchecked, band_size, j) } by {
      (start, end) = (j * band_size, (j + 1) * band_size)
      prove end <= k * band_size
      prove whole.is_nth_done(crests, was_rounded, was_unchecked, band_size, j)
      prove rounded[start..end] == was_rounded[start..end]
      prove unchecked[start..end] == was_unchecked[start..end]
    }

    prove whole.is_nth_done(crests, rounded, unchecked, band_size, k)
  })

  proof bands_cover_grid(whole, crests, rounded, unchecked, band_rows)
  settle(whole, edit rounded, edit unchecked)
  proof no_other_drains(whole, rounded)
  Grid { columns, cells: rounded }
}

// Rounds the band that begins at `start`, and repairs all but its first and last rows.
fn round_band(
  whole: Original,
  crests: [Bool],
  start: Size,
  edit band: [Cell],
  edit unchecked: [Bool],
) {
  proved require crests.size == whole.cells.size and whole.drains.size == whole.cells.size
  proved require are_windows_for(whole.windows, whole.cells.size)
  proved require unchecked.size == band.size and start + band.size <= whole.cells.size
  proved require start % whole.columns == 0 and (start + band.size) % whole.columns == 0
  proved require every at in 0..whole.cells.size { whole.can_mend(at) }
  claim whole.is_band_done(crests, start, band, unchecked)
  claim never panics
  claim terminates

  (end, columns) = (start + band.size, whole.columns)
  original = Original {
    ..whole,
    cells: whole.cells[start..end],
    drains: whole.drains[start..end],
    windows: windows_in(whole.windows, start, end),
    margin: columns,
  }

  round_coarsely(original, crests[start..end], edit band)
  unchecked.fill(true)

  // Between the margins, a cell has all its neighbors in the band.
  prove every at in columns..band.size - columns { original.can_mend(at) } by {
    prove whole.can_mend(start + at)
    drainage.band_drains_alike(whole.cells, columns, start, end, start + at, original.drains[at])
  }

  settle(original, edit band, edit unchecked)
}

fn round_coarsely(original: Original, crests: [Bool], edit rounded: [Cell]) {
  proved require are_windows_for(original.windows, original.cells.size)
  require crests.size == original.cells.size, rounded.size == original.cells.size
  claim every at, cell in original.cells {
    original.is_allowed(at, rounded[at]) and if crests[at] { rounded[at] == cell }
  }

  for at, cell in original.cells {
    rounded[at] = if crests[at] or cell == no_data { cell } else { original.round(at) }
  }
}

// These two have a separate call for a grid with no windows, which then doesn't pay to test them.
inline fn Original.round(self, at: Size) -> Height {
  windows = @windows else return @limits.round(@cells[at])
  @limits.round(@cells[at], windows[at])
}

inline fn Original.refine(self, at: Size, rounded: Height) -> Height {
  windows = @windows else return @limits.refine(@cells[at], rounded)
  @limits.refine(@cells[at], rounded, windows[at])
}

// Checks each unchecked cell between the margins, and all those that its repairs disturb. Cells
// that the sweep has yet to reach are still unchecked, so they stay out of the queue, and it stays
// short.
fn settle(original: Original, edit rounded: [Cell], edit unchecked: [Bool]) {
  proved require original.allows(rounded) and original.is_sound(rounded, unchecked)
  proved require original.margin % original.columns == 0 and rounded.size % original.columns == 0
  proved require every at in original.margin..rounded.size - original.margin {
    original.can_mend(at)
  }

  claim original.is_settled(old rounded, rounded, unchecked, rounded.size - original.margin)
  claim never panics
  claim terminates

  end = rounded.size - original.margin
  prove end % original.columns == 0
  var queue = Deque<Site>()
  for row_start in original.margin..end by original.columns {
    invariant original.is_settled(old rounded, rounded, unchecked, row_start)

    prove row_start % original.columns == 0 and row_start + original.columns <= end
    for column in 0..original.columns {
      spec next = row_start + column

      invariant original.is_settled(old rounded, rounded, unchecked, next)
      invariant queue.items().size == 0  // Each repair is followed through before the next.

      if not unchecked[row_start + column] { continue }
      var site = Site { at: row_start + column, column }
      spec waiting = unchecked.with_item_at(next, false)
      loop {
        invariant original.allows(rounded) and original.stays_exact(old rounded, rounded)
        invariant original.has_site(site)
          and every queued in queue.items() { original.has_site(queued) }
        invariant every at in 0..unchecked.size {
          if unchecked[at] { waiting[at] or at == site.at or is_queued(queue.items(), at) }
        }

        decreases (total_error(original.cells, rounded), queue.items().size)

        mend(original, site, edit rounded, edit unchecked, edit queue)

        site = queue.pop_front() else break
      }
    }
  }
}

// Refines cells until the one at `site` drains as it should.
inline fn mend(
  original: Original,
  site: Site,
  edit rounded: [Cell],
  edit unchecked: [Bool],
  edit queue: Deque<Site>,
) {
  proved require original.allows(rounded) and original.is_sound(rounded, unchecked)
  proved require original.has_site(site)
  claim original.allows(rounded) and original.stays_exact(old rounded, rounded)
  claim original.is_sound(rounded, unchecked) and not unchecked[site.at]
  claim original.is_tracked(old unchecked, old queue.items(), unchecked, queue.items())
  claim total_error(original.cells, rounded) < total_error(original.cells, old rounded)
    or (rounded == old rounded and queue.items() == old queue.items())
  claim never panics
  claim terminates

  loop {
    // Any cell whose drain a refinement changes is unchecked again, and is in the queue.
    invariant original.is_sound(rounded, unchecked)
      and original.is_tracked(old unchecked, old queue.items(), unchecked, queue.items())
    decreases total_error(original.cells, rounded)

    actual = drainage.drain_at(rounded, original.columns, site.at, site.column)
    if actual == original.drains[site.at] { break }
    culprit = most_to_blame(original, rounded, site, actual)
    before = rounded[culprit.at]
    spec was = rounded
    rounded[culprit.at] = original.refine(culprit.at, before)
    proof error_falls(original.cells, was, rounded, culprit.at)
    queue_disturbed(original, rounded, culprit, before, edit unchecked, edit queue)
  }

  unchecked[site.at] = false
}

// The wanted drain has lost to `actual`, which only three heights decide: the cell's own, and those
// of the two neighbors. Returns the one whose rounding error did most to tip the balance.
fn most_to_blame(original: Original, rounded: [Cell], site: Site, actual: Drain) -> Site {
  proved require original.allows(rounded) and original.has_site(site)
  proved require drains_by(rounded, original.columns, site.at, actual)
    and actual != original.drains[site.at]
  claim result.at < rounded.size and rounded[result.at] != original.cells[result.at]
  claim result.column == result.at % original.columns
  claim never panics

  wanted = original.drains[site.at]
  proof {
    drainage.three_heights_decide(
      original.cells, rounded, original.columns, site.at, wanted, actual,
    )
  }

  var culprit: Site? = none, most = Int.min_value()
  for (drain, leverage) in [
    (wanted, weight(wanted)),
    (actual, -weight(actual)),
    (Drain.sink, weight(actual) - weight(wanted)),
  ] {
    suspect = site.step(drain, original.columns)
    error = rounded[suspect.at] - original.cells[suspect.at]
    if error != 0 and error * leverage > most { (culprit, most) = (suspect, error * leverage) }
  }

  culprit else panic("a drain can't change while the three heights that decide it are exact")
}

// Roughly how much a unit of drop adds to the slope. This only guides the choice of cell.
fn weight(drain: Drain) -> Int {
  if drain == :sink { 0 } else if drain.is_diagonal() { 7 } else { 10 }
}

// Queues a cell that has moved, and the neighbors whose drain it may have changed. If it rose, it
// can only lose water that it used to get. If it fell, it can only draw water from higher cells.
inline fn queue_disturbed(
  original: Original,
  rounded: [Cell],
  moved: Site,
  before: Cell,
  edit unchecked: [Bool],
  edit queue: Deque<Site>,
) {
  proved require moved.at < rounded.size and moved.column == moved.at % original.columns
  proved require original.drains.size == rounded.size
  proved require original.is_sound(rounded.with_item_at(moved.at, before), unchecked)
  claim original.is_sound(rounded, unchecked)
  claim original.is_tracked(old unchecked, old queue.items(), unchecked, queue.items())
  claim never panics

  height = rounded[moved.at]
  for drain in Drain.all {
    (at, column) = (moved.at - drain.dy * original.columns - drain.dx, moved.column - drain.dx)
    if not (0 <= at < rounded.size and 0 <= column < original.columns) { continue }
    is_fed = original.drains[at] == drain
    is_at_risk = if height > before { is_fed } else { (not is_fed) & (rounded[at] > height) }
    if (is_at_risk | (drain == :sink)) & (not unchecked[at]) {
      unchecked[at] = true
      queue.push_back(Site { at, column })
    }
  }

  prove every at in 0..unchecked.size {
    if not unchecked[at] { original.is_mended(rounded, at) }
  } by {
    still_mended(original, rounded, unchecked, moved, before, at)
  }
}

fn Site.step(self, drain: Drain, columns: Side) -> Site {
  Site { at: @at + drain.dy * columns + drain.dx, column: @column + drain.dx }
}
