// The promises that a decoded grid has to keep, and a check of them that knows nothing about how
// the grid was rounded, repaired or coded.
import ./drainage { drains_by }
import ./grid { Grid, no_data }
import ./rounding { Limits, Window }

pub spec fn is_faithful(land: Grid, crests: [Bool], limits: Limits, decoded: Grid) -> Bool {
  decoded.columns == land.columns
    and decoded.cells.size == land.cells.size
    and crests.size == land.cells.size
    and every at in 0..land.cells.size {
      (was, now) = (land.cells[at], decoded.cells[at])
      (now - was).abs() <= limits.tolerance
        and (if crests[at] { now == was })
        and (now == no_data) == (was == no_data)
        and (now == was or not limits.reserved.has(now))
        and every drain in drainage.Drain.all {
          drains_by(decoded.cells, land.columns, at, drain)
            == drains_by(land.cells, land.columns, at, drain)
        }
    }
}

pub fn passes(land: Grid, crests: [Bool], limits: Limits, decoded: Grid) -> Bool {
  claim result == is_faithful(land, crests, limits, decoded)

  size = land.cells.size
  if decoded.columns != land.columns or decoded.cells.size != size or crests.size != size {
    return false
  }

  for at in 0..size {
    (was, now) = (land.cells[at], decoded.cells[at])
    is_fixed = crests[at] or was == no_data or now == no_data or limits.reserved.has(now)
    if (now - was).abs() > if is_fixed { 0 } else { limits.tolerance } { return false }
  }

  drainage.drains(decoded) == drainage.drains(land)
}

pub fn fits_windows(windows: [Window], decoded: Grid) -> Bool {
  claim result
    == every at, window in windows { at < decoded.cells.size and window.has(decoded.cells[at]) }

  for at, window in windows {
    if not (decoded.cells.get(at) is some(cell) and window.has(cell)) { return false }
  }

  true
}
