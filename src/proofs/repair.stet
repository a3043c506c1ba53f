// The terms that the proof of the repairs is stated in.
part of repair

// A height is either exact, or rounded within the limits and its window.
spec fn Original.is_allowed(self, at: Int, now: Cell) -> Bool {
  if not (0 <= at < @cells.size) { return false }
  was = @cells[at]
  now == was
    or (was != no_data
      and now != no_data
      and not @limits.reserved.has(now)
      and fits(@windows, at, now)
      and (now - was).abs() <= @limits.tolerance)
}

spec fn Original.allows(self, rounded: [Cell]) -> Bool {
  rounded.size == @cells.size
    and @drains.size == @cells.size
    and are_windows_for(@windows, @cells.size)
    and every at in 0..rounded.size { @is_allowed(at, rounded[at]) }
}

spec fn Original.stays_exact(self, before: [Cell], after: [Cell]) -> Bool {
  before.size == @cells.size
    and after.size == @cells.size
    and every at in 0..after.size { before[at] != @cells[at] or after[at] == @cells[at] }
}

// Whether the cell is between the margins, and making these rows exact would mend it.
spec fn Original.can_mend(self, at: Int) -> Bool {
  @margin <= at < @drains.size - @margin and drains_by(@cells, @columns, at, @drains[at])
}

spec fn Original.has_site(self, site: Site) -> Bool {
  @can_mend(site.at) and site.column == site.at % @columns
}

spec fn Original.is_mended(self, rounded: [Cell], at: Int) -> Bool {
  @can_mend(at) and drains_by(rounded, @columns, at, @drains[at])
}

// Each cell drains as it should, unless it's unchecked.
spec fn Original.is_sound(self, rounded: [Cell], unchecked: [Bool]) -> Bool {
  unchecked.size == rounded.size
    and every at in 0..unchecked.size { unchecked[at] or @is_mended(rounded, at) }
}

spec fn is_queued(queue: [Site], at: Int) -> Bool {
  any site in queue { site.at == at }
}

// The queue has only grown, by cells that can be mended, and has each that has become unchecked.
spec fn Original.is_tracked(
  self,
  was_unchecked: [Bool],
  was_queued: [Site],
  unchecked: [Bool],
  queued: [Site],
) -> Bool {
  unchecked.size == was_unchecked.size
    and was_queued.is_prefix_of(queued)
    and (every i in was_queued.size..queued.size { @has_site(queued[i]) })
    and every at in 0..unchecked.size {
      if unchecked[at] { was_unchecked[at] or is_queued(queued, at) }
    }
}

// The cells from the margin up to `end` have been checked, and no earlier work has been undone.
spec fn Original.is_settled(
  self,
  was_rounded: [Cell],
  rounded: [Cell],
  unchecked: [Bool],
  end: Int,
) -> Bool {
  @allows(rounded)
    and @stays_exact(was_rounded, rounded)
    and @is_sound(rounded, unchecked)
    and every at in 0..unchecked.size {
      if @margin <= at < end { not unchecked[at] }
    }
}

// Every refinement lowers this, which is why the work ends.
spec fn total_error(cells: [Cell], rounded: [Cell]) -> Int {
  decreases cells.size
  claim result >= 0

  if cells.size == 0 or rounded.size == 0 { return 0 }
  (cells[0] - rounded[0]).abs() + total_error(cells[1..], rounded[1..])
}

proof fn error_falls(cells: [Cell], was: [Cell], now: [Cell], at: Int) {
  require was.size == cells.size, now.size == cells.size, 0 <= at < cells.size
  require now == was.with_item_at(at, now[at])
  require (now[at] - cells[at]).abs() < (was[at] - cells[at]).abs()
  decreases at
  claim total_error(cells, now) < total_error(cells, was)

  if at > 0 { error_falls(cells[1..], was[1..], now[1..], at - 1) }
}

// Whether the neighbor that `way` leads from, to the cell that moved, is unchecked or unharmed.
spec fn Original.is_seen_to(
  self,
  rounded: [Cell],
  unchecked: [Bool],
  moved: Site,
  before: Cell,
  way: Drain,
) -> Bool {
  at = moved.at - way.dy * @columns - way.dx
  size = min(min(rounded.size, unchecked.size), @drains.size)
  if not (0 <= at < size and moved.at < size and 0 <= moved.column - way.dx < @columns) {
    return true
  }

  unchecked[at]
    or (way != :sink
      and drainage.is_harmless(rounded[at], @drains[at] == way, before, rounded[moved.at]))
}

proof fn still_mended(
  original: Original,
  rounded: [Cell],
  unchecked: [Bool],
  moved: Site,
  before: Cell,
  at: Int,
) {
  require unchecked.size == rounded.size, original.drains.size == rounded.size
  require moved.at < rounded.size, moved.column == moved.at % original.columns
  require 0 <= at < rounded.size, not unchecked[at]
  require original.is_mended(rounded.with_item_at(moved.at, before), at)
  require every k in 0..9 {
    original.is_seen_to(rounded, unchecked, moved, before, Drain.all[k])
  }

  claim original.is_mended(rounded, at)

  (columns, drain) = (original.columns, original.drains[at])
  prove every k in 0..8 {
    if drainage.leads_to(rounded.size, columns, at, Drain.all[k], moved.at) {
      drainage.is_harmless(rounded[at], k == Int(drain), before, rounded[moved.at])
    }
  } by {
    drainage.column_after_step(columns, at, Drain.all[k].dy, Drain.all[k].dx)
  }

  drainage.drain_survives(
    rounded.with_item_at(moved.at, before),
    rounded,
    columns,
    moved.at,
    at,
    drain,
  )
}

spec fn Original.is_band_done(
  self,
  crests: [Bool],
  start: Int,
  band: [Cell],
  unchecked: [Bool],
) -> Bool {
  opaque

  0 <= start
    and start + band.size <= min(min(@cells.size, @drains.size), crests.size)
    and unchecked.size == band.size
    and every i in 0..band.size {
      is_inside = @columns <= i < band.size - @columns
      @is_allowed(start + i, band[i])
        and (if crests[start + i] { band[i] == @cells[start + i] })
        and (unchecked[i] or (is_inside and drains_by(band, @columns, i, @drains[start + i])))
    }
}

proof fn band_has_whole_rows(size: Size, columns: Side, band_rows: Side, k: Int) {
  spec band_size = band_rows * columns

  require size % columns == 0, 0 <= k < size.ceil_div(band_size)

  claim k * band_size < size
  claim k * band_size % columns == 0 and (k + 1) * band_size % columns == 0
}

proof fn cell_of_band(
  whole: Original,
  crests: [Bool],
  rounded: [Cell],
  unchecked: [Bool],
  start: Int,
  end: Int,
  at: Int,
) {
  require 0 <= start <= at < end <= min(rounded.size, unchecked.size)
  require start % whole.columns == 0, end % whole.columns == 0
  require whole.is_band_done(crests, start, rounded[start..end], unchecked[start..end])
  claim whole.is_allowed(at, rounded[at])
  claim if crests[at] { rounded[at] == whole.cells[at] }
  claim unchecked[at] or drains_by(rounded, whole.columns, at, whole.drains[at])

  // A cell that was checked is away from its band's first and last rows.
  if not unchecked[at] {
    drainage.band_drains_alike(rounded, whole.columns, start, end, at, whole.drains[at])
  }
}

spec fn Original.is_nth_done(
  self,
  crests: [Bool],
  rounded: [Cell],
  unchecked: [Bool],
  band_size: Int,
  n: Int,
) -> Bool {
  opaque

  (start, end) = (n * band_size, min((n + 1) * band_size, rounded.size))
  0 <= start <= end <= unchecked.size
    and @is_band_done(crests, start, rounded[start..end], unchecked[start..end])
}

proof fn bands_cover_grid(
  whole: Original,
  crests: [Bool],
  rounded: [Cell],
  unchecked: [Bool],
  band_rows: Side,
) {
  spec (size, band_size) = (whole.cells.size, band_rows * whole.columns)

  require rounded.size == size, unchecked.size == size, crests.size == size
  require whole.drains.size == size, size % whole.columns == 0
  require every n in 0..size.ceil_div(band_size) {
    whole.is_nth_done(crests, rounded, unchecked, band_size, n)
  }

  claim every at in 0..size {
    whole.is_allowed(at, rounded[at])
      and (if crests[at] { rounded[at] == whole.cells[at] })
      and (unchecked[at] or drains_by(rounded, whole.columns, at, whole.drains[at]))
  } by {
    n = at / band_size
    (start, end) = (n * band_size, min((n + 1) * band_size, size))
    cell_of_band(whole, crests, rounded, unchecked, start, end, at)
  }
}

proof fn no_other_drains(whole: Original, rounded: [Cell]) {
  spec columns = whole.columns

  require every at in 0..rounded.size { whole.is_mended(rounded, at) }

  claim every at in 0..rounded.size {
    every drain in Drain.all {
      drains_by(rounded, columns, at, drain) == drains_by(whole.cells, columns, at, drain)
    }
  }
}
