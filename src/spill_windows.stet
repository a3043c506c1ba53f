// Works out how far each height can move without changing any spill.
//
// Land that drains alike has the same crossings. A flood takes the same ones again if each spill
// keeps its level, and no crossing comes to rank below a spill that was taken while it was on
// offer. That's from when the flood reached one of its sides until it reached the other.
part proofs/spill_windows

import parallel
import ./basins { outside }
import ./crossing { Crossing, level_of, rank_at_level, rank_of, target_of }
import ./flood { Flood }
import ./grid { Grid, no_data }
import ./range_max { RangeMax }
import ./rounding { Window }

// Whether land that drains alike, and is within the windows, is sure to have the same flood.
pub spec fn would_keep_flood(windows: [Window], land: Grid, found: Flood) -> Bool {
  opaque

  windows.size == land.cells.size and every pass: Crossing {
    if pass.is_on(land) { holds(windows[pass.at], land, found, pass) }
  }
}

pub fn of(land: Grid, found: Flood) -> List<Window> {
  proved require found.is_of(land)
  claim result.size == land.cells.size and would_keep_flood(result, land, found)
  claim every at, window in result { window.has(land.cells[at]) }
  claim never panics
  claim terminates

  ranks = ranks_of(land, found)
  parallel.filled_by(land.cells.size, at => window_of(land, found, ranks, at))
}

fn ranks_of(land: Grid, found: Flood) -> RangeMax {
  proved require found.is_of(land)
  claim are_ranks_of(result, land, found)
  claim never panics

  range_max.of(parallel.map(found.spills, spill => spill.crossing.rank(land)))
}

fn window_of(land: Grid, found: Flood, ranks: RangeMax, at: Size) -> Window {
  proved require found.is_of(land) and are_ranks_of(ranks, land, found) and at < land.cells.size
  claim result.has(land.cells[at])
  claim every pass: Crossing {
    if pass.at == at and pass.is_on(land) { holds(result, land, found, pass) }
  }

  claim never panics
  claim terminates

  var window = Window {}
  if land.cells[at] == no_data { return window }
  for way in 0..8 {
    invariant every pass: Crossing {
      if pass.at == at and pass.way < way { holds(window, land, found, pass) }
    }

    narrow(edit window, land, found, ranks, Crossing { at, way })
  }

  window
}

inline fn narrow(
  edit window: Window,
  land: Grid,
  found: Flood,
  ranks: RangeMax,
  way_out: Crossing,
) {
  proved require found.is_of(land) and are_ranks_of(ranks, land, found) and way_out.is_on(land)
  proved require window.has(land.cells[way_out.at])
  claim window.has(land.cells[way_out.at]) and holds(window, land, found, way_out)
  claim window.low >= old window.low and window.high <= old window.high
  claim never panics
  claim terminates

  (basin, beyond) = (found.basins.of_cell[way_out.at], way_out.basin_beyond(land, found.basins))
  if beyond == basin { return }
  (here, there) = (found.turn_of(basin), found.turn_of(beyond))
  rank_to_keep = ranks.largest(min(here, there) + 1, max(here, there) + 1)
  proof is_largest_between(ranks, land, found, way_out, rank_to_keep)
  level = way_out.level(land)

  // One cell is enough to hold a crossing up, but both have to hold a spill down.
  if land.cells[way_out.at] == level {
    window.low = max(window.low, way_out.lowest_level_for(land, rank_to_keep))
  }

  if way_out.rank(land) == rank_to_keep { window.high = min(window.high, level) }
}

pub proof fn flood_is_kept(land: Grid, found: Flood, windows: [Window], moved: Grid) {
  require found.is_of(land), would_keep_flood(windows, land, found), is_within(windows, land, moved)
  claim found.is_of(moved)

  basins.follow_drainage(land, moved, found.basins)
  prove every turn, spill in found.spills {
    level_of(moved, spill.crossing) == level_of(land, spill.crossing)
      and rank_of(moved, spill.crossing) == rank_of(land, spill.crossing)
      and found.leads_back(moved, turn)
  } by {
    spill_is_kept(land, found, windows, moved, turn)
  }

  prove every pass: Crossing {
    if pass.is_on(moved) {
      found.stays_under(
        land,
        found.turn_at(pass.at),
        found.turn_at(target_of(moved, pass)),
        rank_of(moved, pass),
      )
    }
  } by {
    stays_up(land, found, windows, moved, pass)
  }

  prove found.took_first(moved)
}

pub spec fn is_within(windows: [Window], land: Grid, moved: Grid) -> Bool {
  basins.drain_alike(land, moved)
    and windows.size == moved.cells.size
    and every at, window in windows { window.has(moved.cells[at]) }
}
