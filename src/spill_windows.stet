// Works out how far each height can move without changing any spill.
//
// Land that drains alike has the same crossings. A flood takes the same ones again if each spill
// keeps its level, and no crossing comes to rank below a spill that was taken while it was on
// offer. That's from when the flood reached one of its sides until it reached the other.
import parallel
import ./crossing { Crossing }
import ./flood { Flood }
import ./grid { Grid, no_data }
import ./range_max { RangeMax }
import ./rounding { Window }

pub fn of(land: Grid, found: Flood) -> List<Window> {
  ranks = range_max.of(parallel.map(found.spills, spill => spill.crossing.rank(land)))
  parallel.filled_by(land.cells.size, at => window_of(land, found, ranks, at))
}

fn window_of(land: Grid, found: Flood, ranks: RangeMax, at: Size) -> Window {
  var window = Window {}
  if land.cells[at] == no_data { return window }
  basin = found.basins.of_cell[at]
  for way in 0..8 {
    way_out = Crossing { at, way }
    beyond = way_out.basin_beyond(land, found.basins)
    if beyond == basin { continue }
    (here, there) = (found.turn_of(basin), found.turn_of(beyond))
    rank_to_keep = ranks.largest(min(here, there) + 1, max(here, there) + 1)
    level = way_out.level(land)

    // One cell is enough to hold a crossing up, but both have to hold a spill down.
    if land.cells[at] == level {
      window.low = max(window.low, way_out.lowest_level_for(land, rank_to_keep))
    }

    if way_out.rank(land) == rank_to_keep { window.high = min(window.high, level) }
  }

  window
}
