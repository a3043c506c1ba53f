import ./grid { Cell, Grid }
import ./model

test "the batches are written in order, with a line for each sink" {
  count = each(1, 31, 32, 33, 97)
  land = model.raster_of(Grid { columns: 1, cells: List.filled(count, Cell(-250)) }, 3)
  var text = List<u8>()
  write(of(land), piece => text.extend(piece), each(1, 3))

  // The top cell spills off the grid to the east, and each of the others into the one above it.
  expected = List.filled_by(count, at => {
    "{at + 1},1,{at + 1},1,{if at == 0 { 1 } else { 64 }},-0.25,-0.25\n"
  })

  expect text.utf8_lossy() == column_names + expected.join("")
}
