// The header of an Esri ASCII grid, which says how large the grid is and where it lies.
import ./grid { Side }
import ./grid_text { is_word }

// The words are kept as they were written, so that no coordinate is ever rounded.
pub data Header {
  columns: Side,
  rows: Side,
  outline: Outline,
  placement: Text,  // every line but NODATA_value
  no_data_word: Text,
}

// The outer edges of the grid, in map units.
pub data Outline { west: F64, south: F64, east: F64, north: F64 }

// The format says that this is the NODATA_value of a grid that gives none.
pub const default_no_data = "-9999"

pub type Problem = missing(Text) | repeated(Text) | invalid(Text) | not_square

pub Problem is Shown {
  fn text(self) -> Text {
    match self {
      :missing(key) => "isn't an Esri ASCII grid: its header has no {key}"
      :repeated(key) => "its header gives {key} twice"
      :invalid(key) => "its header has an invalid {key}"
      :not_square => "its header has dx and dy, but cells have to be square, with a cellsize"
    }
  }
}

type Key =
  | ncols
  | nrows
  | xllcorner
  | xllcenter
  | yllcorner
  | yllcenter
  | cellsize
  | nodata_value
  | dx
  | dy

// Returns the header, and the rest of the file.
pub fn parse(file: [u8]) -> (Header, [u8]) fails Problem {
  claim if succeeds { is_word(result.0.no_data_word) }
  claim never panics
  claim terminates

  var values = Map<Key, Text>(), placement = ""
  var rest = file.strip_prefix("\u{feff}") else file
  loop {
    invariant if values.get(:nodata_value) is some(word) {
      every byte in word.bytes { byte > ' ' }
    }

    decreases rest.size

    (name, after_name) = first_word(rest)
    key = Key.from_name(name.lower_ascii().utf8_lossy()) else break
    (value, after_value) = first_word(after_name)
    if key is :dx | :dy { fail :not_square }
    if values.has(key) { fail :repeated(key.name) }
    text = value.utf8() else fail :invalid(key.name)
    values[key] = text
    if key != :nodata_value { placement.add("{name.utf8_lossy()} {text}\n") }
    rest = after_value
  }

  (columns, rows) = (side(values, :ncols), side(values, :nrows))
  cell_size = float(values, :cellsize)
  if cell_size <= 0.0 { fail :invalid("cellsize") }
  west = edge(values, :xllcorner, :xllcenter, cell_size)
  south = edge(values, :yllcorner, :yllcenter, cell_size)
  (east, north) = (west + F64(columns) * cell_size, south + F64(rows) * cell_size)
  if not (east.is_finite() and north.is_finite()) { fail :invalid("cellsize") }
  no_data_word: Text = values.get(:nodata_value) else default_no_data
  if no_data_word.to_float() is none and no_data_word.bytes.to_inf_or_nan() is none {
    fail :invalid("nodata_value")
  }

  outline = Outline { west, south, east, north }
  (Header { columns, rows, outline, placement, no_data_word }, rest)
}

pub fn Header.lines(self) -> Text { "{@placement}NODATA_value {@no_data_word}\n" }

pub spec fn Header.reads_back(self) -> Bool {
  opaque

  text = @placement.bytes + "NODATA_value " + @no_data_word.bytes + "\n"
  text.size > Size.max_items() or (parse(text) returns (again, _) and again == self)
}

// Tools round coordinates differently, so edges count as the same within a hundredth of a cell.
pub fn Header.has_same_cells(self, other: Header) -> Bool {
  (a, b) = (@outline, other.outline)
  slack = (a.east - a.west) / F64(@columns) / 100.0
  gaps = [a.west - b.west, a.south - b.south, a.east - b.east, a.north - b.north]
  @columns == other.columns and @rows == other.rows and gaps.all(gap => gap.abs() <= slack)
}

// Every control character separates words, as a space does.
pub fn is_gap(byte: u8) -> Bool { byte <= ' ' }

// Returns the first word, which is empty if there's none, and all that follows it.
pub fn first_word(text: [u8]) -> ([u8], [u8]) {
  from_word = text[text.find_where(byte => not is_gap(byte)) else text.size..]
  size = from_word.find_where(byte => is_gap(byte)) else from_word.size
  (from_word[..size], from_word[size..])
}

fn side(values: Map<Key, Text>, key: Key) -> Side fails Problem {
  word = values.get(key) else fail :missing(key.name)
  Side.of(word.to_int() else fail :invalid(key.name)) else fail :invalid(key.name)
}

fn float(values: Map<Key, Text>, key: Key) -> F64 fails Problem {
  word = values.get(key) else fail :missing(key.name)
  word.to_float() else fail :invalid(key.name)
}

// A header may locate the south-west cell by its corner or by its center.
fn edge(values: Map<Key, Text>, corner: Key, center: Key, cell_size: F64) -> F64 fails Problem {
  if not values.has(center) { return float(values, corner) }
  if values.has(corner) { fail :repeated(corner.name) }
  float(values, center) - cell_size / 2.0
}
