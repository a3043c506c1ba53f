// Grids that describe the land's cells, and line up with it in a GIS.
import ./ascii_grid { Raster }
import ./drainage { Drain, drains_by }
import ./grid { Cell, Grid, no_data }
import ./header { Header }
import ./holes
import ./packed { Contents }
import ./rounding { extra_bits, needs_halvings }
import ./spelling

// Any value but 0 or no data marks a crest.
pub spec fn are_marked_by(is_crest: [Bool], dikes: Raster) -> Bool {
  marks = dikes.grid.cells
  is_crest.size == marks.size
    and every at in 0..marks.size { is_crest[at] == (marks[at] != 0 and marks[at] != no_data) }
}

// Returns whether `dikes` marks each cell of the land, or none if the two grids don't line up.
pub fn crests(land: Raster, dikes: Raster) -> List<Bool>? {
  claim (result is not none) == land.header.has_same_cells(dikes.header)
  claim if result is some(found) { are_marked_by(found, dikes) }

  if not land.header.has_same_cells(dikes.header) { return none }
  dikes.grid.cells.map(mark => mark != 0 and mark != no_data)
}

// Each cell has the code of the direction in which it drains, or 0 if it's a sink.
pub spec fn shows_drains(map: Raster, land: Raster) -> Bool {
  lines_up(map, land) and every at in 0..land.grid.cells.size {
    land.grid.cells[at] == no_data or any drain in Drain.all {
      map.grid.cells[at] == drain.code and drains_by(land.grid.cells, land.grid.columns, at, drain)
    }
  }
}

pub fn drain_map(land: Raster) -> Raster {
  claim shows_drains(result, land)

  drains = drainage.drains(land.grid)
  map_of(land, at => Cell(drains[at].code))
}

// Each cell has how many bits finer than the coarse step its height is.
pub spec fn shows_precision(map: Raster, contents: Contents) -> Bool {
  heights = contents.raster.grid.cells
  lines_up(map, contents.raster) and every at in 0..heights.size {
    heights[at] == no_data or needs_halvings(heights[at], contents.coarse_shift, map.grid.cells[at])
  }
}

pub fn precision_map(contents: Contents) -> Raster {
  claim shows_precision(result, contents)

  map_of(contents.raster, at => extra_bits(contents.raster.grid.cells[at], contents.coarse_shift))
}

// A map has whole numbers, lies where the land does, and has the same cells with no data.
spec fn lines_up(map: Raster, land: Raster) -> Bool {
  map.header.placement == land.header.placement
    and map.header.no_data_word == "-9999"
    and map.places == 0
    and holes.have_own_word(map)
    and map.grid.columns == land.grid.columns
    and map.grid.cells.size == land.grid.cells.size
    and every at in 0..land.grid.cells.size {
      (map.grid.cells[at] == no_data) == (land.grid.cells[at] == no_data)
    }
}

// The land's own NODATA_value isn't kept, since it may be 0 or another value that the map uses.
fn map_of(land: Raster, value_at: fn(Int) -> Cell) -> Raster {
  proof only_negative_is_no_data()
  heights = land.grid.cells
  cells: List<Cell> =
    List.filled_by(heights.size, at => if heights[at] == no_data { no_data } else { value_at(at) })
  Raster {
    header: Header { ..land.header, no_data_word: header.default_no_data },
    places: 0,
    grid: Grid { columns: land.grid.columns, cells },
  }
}

proof fn only_negative_is_no_data() {
  claim every value: Int {
    if spelling.means("-9999", value, 0) { value == -9999 }
  }
}
