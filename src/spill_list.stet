// Writes where each basin overflows, as comma-separated values.
import parallel
import ./ascii_grid { PieceSize, Raster }
import ./flood { Flood }
import ./grid { Height, Side }
import ./number { Number }

const column_names = "sink_row,sink_col,row,col,direction,level,fills_to\n"

// Passes the list to `add` a piece at a time. Level water has a line for every cell.
pub fn write<E>(
  land: Raster,
  found: Flood,
  add: fn([u8]) fails E,
  piece_lines: PieceSize = 1 << 14,
) {
  add(column_names)
  count = found.basins.sinks.size
  batch_lines = 32 * piece_lines
  for start in 0..count by batch_lines {
    end = min(start + batch_lines, count)
    pieces = parallel.filled_by((end - start).ceil_div(piece_lines), k => {
      first = start + k * piece_lines
      lines(land, found, first, min(first + piece_lines, end))
    })

    for piece in pieces { add(piece) }
  }
}

fn lines(land: Raster, found: Flood, start: Size, end: Size) -> Text {
  var text = ""
  for basin in start..end {
    spill = found.spills[found.turns[basin]]
    (sink_row, sink_column) = row_and_column(found.basins.sinks[basin], land.grid.columns)
    (row, column) = row_and_column(spill.crossing.at, land.grid.columns)
    level = Number { units: spill.level, places: land.places }.shortest()
    fills_to = Number { units: spill.fills_to, places: land.places }.shortest()
    code = spill.crossing.direction().code
    text.add("{sink_row},{sink_column},{row},{column},{code},{level},{fills_to}\n")
  }

  text
}

fn row_and_column(at: Size, columns: Side) -> (Int, Int) { (at / columns + 1, at % columns + 1) }
