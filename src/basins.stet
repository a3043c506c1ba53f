// Divides land into basins. A basin is a sink with every cell that drains to it.
part proofs/basins

import ./drainage { Drain, drains_by }
import ./grid { Grid, Side, max_height, no_data }

// This stands for everything off the grid, and every cell with no data.
pub const outside = -1

// A basin's number is its sink's index in `sinks`, which are in reading order.
pub data Basins { sinks: List<Size>, of_cell: List<Int> }

// Where the water from a cell ends up.
pub spec fn sink_of(land: Grid, at: Int) -> Int {
  opaque

  decreases if 0 <= at < land.cells.size { land.cells[at] + max_height } else { 0 }

  drain = drain_of(land, at)
  next = at + drain.dy * land.columns + drain.dx
  is_on_grid = 0 <= at < land.cells.size and 0 <= next < land.cells.size
  if is_on_grid and land.cells[next] < land.cells[at] { sink_of(land, next) } else { at }
}

spec fn drain_of(land: Grid, at: Int) -> Drain {
  opaque

  Drain.all.first_where(drain => drains_by(land.cells, land.columns, at, drain)) else :sink
}

// Each cell with data has a basin, and each basin has its own sink among its cells.
pub spec fn Basins.cover(self, land: Grid) -> Bool {
  @of_cell.size == land.cells.size
    and (every at, basin in @of_cell {
      if land.cells[at] == no_data { basin == outside } else { 0 <= basin < @sinks.size }
    })
    and every basin, sink in @sinks { sink < @of_cell.size and @of_cell[sink] == basin }
}

pub spec fn Basins.are_of(self, land: Grid) -> Bool {
  opaque

  @cover(land)
    and are_rising(@sinks)
    and every at, basin in @of_cell { basin == outside or @sinks[basin] == sink_of(land, at) }
}

spec fn are_rising(sinks: [Size]) -> Bool {
  every j in 0..sinks.size {
    every i in 0..j { sinks[i] < sinks[j] }
  }
}

pub fn of(land: Grid) -> Basins {
  claim result.cover(land) and result.are_of(land)
  claim never panics
  claim terminates

  drains = drainage.drains(land)
  prove every at in 0..drains.size { leads_on(land, drains, at) } by { one_step(land, drains, at) }
  var found = number_sinks(land, drains)
  for start, cell in land.cells {
    if cell != no_data { found.follow(land, drains, start) }
  }

  found
}

fn number_sinks(land: Grid, drains: [Drain]) -> Basins {
  proved require all_lead_on(land, drains)
  claim result.are_begun(land, drains)
  claim never panics

  var sinks = List<Size>(), of_cell = List.filled(land.cells.size, outside)
  for at, cell in land.cells {
    invariant every basin, sink in sinks { sink < at and of_cell[sink] == basin }

    if cell != no_data and drains[at] == :sink {
      of_cell[at] = sinks.size
      sinks.push(at)
    }
  }

  Basins { sinks, of_cell }
}

// Follows the water down to a cell whose basin is known, and gives that basin to all on the way.
inline fn Basins.follow(edit self, land: Grid, drains: [Drain], start: Size) {
  proved require all_lead_on(land, drains) and @are_begun(land, drains)
  proved require start < land.cells.size and land.cells[start] != no_data
  claim @are_begun(land, drains) and @of_cell[start] != outside
  claim every at, basin in old @of_cell { basin == outside or @of_cell[at] != outside }
  claim never panics
  claim terminates

  var end = start
  while @of_cell[end] == outside {
    invariant is_on_way(land, start, end)
    decreases land.cells[end] + max_height

    end = below(drains, land.columns, end)
  }

  found = @of_cell[end]
  var at = start
  while @of_cell[at] == outside {
    invariant is_on_way(land, start, at) and @are_begun(land, drains) and @sinks == old @sinks
    invariant at == start or @of_cell[start] != outside
    decreases land.cells[at] + max_height

    @of_cell[at] = found
    at = below(drains, land.columns, at)
  }
}

fn below(drains: [Drain], columns: Side, at: Size) -> Size {
  at + drains[at].dy * columns + drains[at].dx
}
