// Divides land into basins. A basin is a sink with every cell that drains to it.
import ./drainage { Drain }
import ./grid { Grid, Side, no_data }

// This stands for everything off the grid, and every cell with no data.
pub const outside = -1

// A basin's number is its sink's place in `sinks`, which are in reading order.
pub data Basins { sinks: List<Size>, of_cell: List<Int> }

pub fn of(land: Grid) -> Basins {
  drains = drainage.drains(land)
  var sinks = List<Size>(), of_cell = List.filled(land.cells.size, outside)
  for at, cell in land.cells {
    if cell != no_data and drains[at] == :sink {
      of_cell[at] = sinks.size
      sinks.push(at)
    }
  }

  // Follow the water down to a cell whose basin is known, and then give that to all on the way.
  for start, cell in land.cells {
    if cell == no_data { continue }
    var end = start
    while of_cell[end] == outside { end = below(drains, land.columns, end) }
    var at = start
    while of_cell[at] == outside {
      of_cell[at] = of_cell[end]
      at = below(drains, land.columns, at)
    }
  }

  Basins { sinks, of_cell }
}

fn below(drains: [Drain], columns: Side, at: Size) -> Size {
  at + drains[at].dy * columns + drains[at].dx
}
