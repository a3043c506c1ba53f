// Grids that describe the land's cells, and line up with it in a GIS.
import ./ascii_grid { Raster }
import ./drainage
import ./grid { Cell, Grid, no_data }
import ./header { Header }
import ./packed { Contents }
import ./rounding { extra_bits }

// Returns whether `dikes` marks each cell of the land, or none if the two grids don't line up.
pub fn crests(land: Raster, dikes: Raster) -> List<Bool>? {
  if not land.header.has_same_cells(dikes.header) { return none }
  dikes.grid.cells.map(mark => mark != 0 and mark != no_data)
}

// Each cell has the code of the direction in which it drains, or 0 if it's a sink.
pub fn drain_map(land: Raster) -> Raster {
  drains = drainage.drains(land.grid)
  map_of(land, at => Cell(drains[at].code))
}

// Each cell has how many bits finer than the coarse step its height is.
pub fn precision_map(contents: Contents) -> Raster {
  map_of(contents.raster, at => extra_bits(contents.raster.grid.cells[at], contents.coarse_shift))
}

// The land's own NODATA_value isn't kept, since it may be 0 or another value that the map uses.
fn map_of(land: Raster, value_at: fn(Int) -> Cell) -> Raster {
  heights = land.grid.cells
  cells: List<Cell> =
    List.filled_by(heights.size, at => if heights[at] == no_data { no_data } else { value_at(at) })
  Raster {
    header: Header { ..land.header, no_data_word: header.default_no_data },
    places: 0,
    grid: Grid { columns: land.grid.columns, cells },
  }
}
