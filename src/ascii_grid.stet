// An Esri ASCII grid, as grid_reader.stet reads it and grid_writer.stet writes it.
import ./grid { Grid }
import ./header { Header }
import ./number { Places }

// The grid's cells count in units of 10^-`places`.
pub data Raster { header: Header, places: Places, grid: Grid }

// The grid has the shape that its header gives.
pub spec fn Raster.is_whole(self) -> Bool {
  @grid.columns == @header.columns and @grid.cells.size == @header.columns * @header.rows
}

// How much a core reads or writes at a time.
pub type PieceSize = Size where it > 0
