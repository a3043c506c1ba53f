// The terms and lemmas that the proof of the basins is made of.
part of basins

// The cell is its own sink, or drains to a lower cell that has the same one.
spec fn leads_on(land: Grid, drains: [Drain], at: Int) -> Bool {
  if not (0 <= at < drains.size and drains.size == land.cells.size) { return false }
  if drains[at] == :sink { return sink_of(land, at) == at }
  next = at + drains[at].dy * land.columns + drains[at].dx
  0 <= next < drains.size
    and land.cells[next] < land.cells[at]
    and sink_of(land, next) == sink_of(land, at)
}

spec fn all_lead_on(land: Grid, drains: [Drain]) -> Bool {
  drains.size == land.cells.size and every at in 0..drains.size { leads_on(land, drains, at) }
}

proof fn one_step(land: Grid, drains: [Drain], at: Int) {
  require drains.size == land.cells.size, 0 <= at < drains.size
  require drains_by(land.cells, land.columns, at, drains[at])
  claim leads_on(land, drains, at)

  drainage.only_one_way(land.cells, land.columns, at, drains[at], drain_of(land, at))
  if drains[at] != :sink {
    drainage.only_downhill(land.cells, land.columns, at, drains[at])
  }
}

spec fn is_on_way(land: Grid, start: Int, at: Int) -> Bool {
  0 <= at < land.cells.size
    and land.cells[at] != no_data
    and sink_of(land, at) == sink_of(land, start)
}

// Every sink is numbered, and each cell that has a basin so far has the right one.
spec fn Basins.are_begun(self, land: Grid, drains: [Drain]) -> Bool {
  @of_cell.size == land.cells.size
    and drains.size == land.cells.size
    and are_rising(@sinks)
    and (every basin, sink in @sinks { sink < @of_cell.size and @of_cell[sink] == basin })
    and every at, basin in @of_cell {
      if basin == outside {
        land.cells[at] == no_data or drains[at] != :sink
      } else {
        land.cells[at] != no_data
          and 0 <= basin < @sinks.size
          and @sinks[basin] == sink_of(land, at)
      }
    }
}

pub spec fn drain_alike(a: Grid, b: Grid) -> Bool {
  a.columns == b.columns and a.cells.size == b.cells.size and every at in 0..a.cells.size {
    (a.cells[at] == no_data) == (b.cells[at] == no_data) and every drain in Drain.all {
      drains_by(a.cells, a.columns, at, drain) == drains_by(b.cells, a.columns, at, drain)
    }
  }
}

proof fn same_sink(a: Grid, b: Grid, at: Int) {
  require drain_alike(a, b), 0 <= at < a.cells.size
  decreases a.cells[at] + max_height
  claim sink_of(a, at) == sink_of(b, at)

  drain = drain_of(a, at)
  prove drain_of(b, at) == drain
  if drain != :sink {
    prove drains_by(a.cells, a.columns, at, drain) and drains_by(b.cells, b.columns, at, drain)
    drainage.only_downhill(b.cells, b.columns, at, drain)
    same_sink(a, b, at + drain.dy * a.columns + drain.dx)
  }
}

// Land that drains alike has the same basins.
pub proof fn follow_drainage(a: Grid, b: Grid, found: Basins) {
  require drain_alike(a, b), found.are_of(a)
  claim found.are_of(b)

  prove every at in 0..a.cells.size { sink_of(a, at) == sink_of(b, at) } by { same_sink(a, b, at) }
}

pub proof fn only_one_division(land: Grid, a: Basins, b: Basins) {
  require a.are_of(land), b.are_of(land)
  claim a == b

  same_members_sorted(a.sinks, b.sinks, (x, y) => x < y)
}
