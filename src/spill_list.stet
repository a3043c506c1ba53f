// Lists where each basin overflows, as comma-separated values.
import parallel
import ./ascii_grid { PieceSize, Raster }
import ./flood { Flood, Spill }
import ./grid { Side, row_and_column }
import ./number { Number, Places }

pub data SpillList { columns: Side, places: Places, lines: List<Line> }
pub data Line { sink: Size, spill: Spill }

// There's a line for each sink, in reading order, with its basin's spill.
pub spec fn shows_spills(list: SpillList, land: Raster) -> Bool {
  opaque

  list.columns == land.grid.columns
    and list.places == land.places
    and any found: Flood { found.is_of(land.grid) and are_lines_of(list.lines, found) }
}

spec fn are_lines_of(lines: [Line], found: Flood) -> Bool {
  lines.size == found.basins.sinks.size and every basin, line in lines {
    line.sink == found.basins.sinks[basin]
      and found.turns.get(basin) is some(turn)
      and found.spills.get(turn) == line.spill
  }
}

pub fn of(land: Raster) -> SpillList {
  claim shows_spills(result, land)

  found = flood.of(land.grid)
  lines = List.filled_by(found.turns.size, basin => {
    Line { sink: found.basins.sinks[basin], spill: found.spills[found.turns[basin]] }
  })

  SpillList { columns: land.grid.columns, places: land.places, lines }
}

const column_names = "sink_row,sink_col,row,col,direction,level,fills_to\n"

// Passes the text to `add` a piece at a time. Level water has a line for every cell.
pub fn write<E>(list: SpillList, add: fn([u8]) fails E, piece_lines: PieceSize = 1 << 14) {
  add(column_names)
  for batch in list.lines.chunks(32 * piece_lines) {
    pieces = parallel.filled_by(batch.size.ceil_div(piece_lines), k => {
      text_of(batch.chunk_up_to(k, piece_lines), list.columns, list.places)
    })

    for piece in pieces { add(piece) }
  }
}

fn text_of(lines: [Line], columns: Side, places: Places) -> Text {
  var text = ""
  for line in lines {
    sink = row_and_column(line.sink, columns)
    spill = row_and_column(line.spill.crossing.at, columns)
    code = line.spill.crossing.direction().code
    level = Number { units: line.spill.level, places }.shortest()
    fills_to = Number { units: line.spill.fills_to, places }.shortest()
    text.add("{sink.row},{sink.column},{spill.row},{spill.column},{code},{level},{fills_to}\n")
  }

  text
}
