import ./grid { Cell, Grid }
import ./model
import ./texts { text_of }

test "the batches are written in order, with a line for each row" {
  (columns, rows) = (each(1, 7, 32, 33), each(1, 2, 31, 65))
  land = Grid { columns, cells: List.filled_by(columns * rows, at => Cell(at)) }
  raster = model.raster_of(land, 0)
  lines = land.cells.chunks(columns).map(row => row.map(cell => "{cell}").join(" ") + "\n")
  expect text_of(raster, each(1, 3)) == raster.header.lines() + lines.join("")
}
