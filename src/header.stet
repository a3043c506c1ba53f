// The header of an Esri ASCII grid, which says how large the grid is and where it lies.
part proofs/header

import ./grid { Side }
import ./grid_text { is_word }
import ./number

// The words are kept as they were written, so that no coordinate is ever rounded.
pub data Header {
  columns: Side,
  rows: Side,
  outline: Outline,
  placement: Text,  // every line but NODATA_value
  no_data_word: Text,
}

// The outer edges of the grid, in map units.
pub data Outline { west: F64, south: F64, east: F64, north: F64 }

// The format says that this is the NODATA_value of a grid that gives none.
pub const default_no_data = "-9999"

pub type Problem = missing(Text) | repeated(Text) | invalid(Text) | not_square

pub Problem is Shown {
  fn text(self) -> Text {
    match self {
      :missing(key) => "isn't an Esri ASCII grid: its header has no {key}"
      :repeated(key) => "its header gives {key} twice"
      :invalid(key) => "its header has an invalid {key}"
      :not_square => "its header has dx and dy, but cells have to be square, with a cellsize"
    }
  }
}

type Key =
  | ncols
  | nrows
  | xllcorner
  | xllcenter
  | yllcorner
  | yllcenter
  | cellsize
  | nodata_value
  | dx
  | dy

data Line { key: Key, name: Text, value: Text }

// Returns the header, and the rest of the file.
pub fn parse(file: [u8]) -> (Header, [u8]) fails Problem {
  claim if succeeds { is_word(result.0.no_data_word) }
  claim never panics
  claim terminates

  // Any header that was read is read again from its own lines.
  claim if succeeds { result.0.reads_back() }
  claim every wanted: Header {
    if wanted.reads_back() and file == wanted.written() { succeeds and result.0 == wanted }
  }

  prove every wanted: Header {
    if wanted.reads_back() and file == wanted.written() {
      file[0] < 128 and any lines: List<Line> { are_lines_of(lines, wanted) }
    }
  } by {
    starts_in_ascii(wanted)
  }

  (lines, rest) = read_lines(file.strip_prefix("\u{feff}") else file)
  head = of_lines(lines)
  proof rewritten_reads_back(lines, head)
  (head, rest)
}

fn read_lines(text: [u8]) -> (List<Line>, [u8]) fails Problem {
  claim if succeeds { are_valid(result.0) }
  claim every wanted: List<Line> {
    if are_valid(wanted) and text == listing(wanted) { succeeds and result.0 == wanted }
  }

  claim never panics
  claim terminates

  var lines = List<Line>(), rest = text
  loop {
    invariant are_valid(lines)
    invariant every wanted: List<Line> {
      if are_valid(wanted) and text == listing(wanted) {
        lines.is_prefix_of(wanted)
          and rest == gap_before(lines.size) + listing(wanted[lines.size..])
      }
    }

    decreases rest.size

    (word, after_name) = first_word(rest)
    (value, after_value) = first_word(after_name)
    prove every wanted: List<Line> {
      if are_valid(wanted) and text == listing(wanted) {
        if lines.size == wanted.size {
          word.size == 0
        } else {
          wanted[lines.size].is_valid()
            and word == wanted[lines.size].name
            and value == wanted[lines.size].value
            and after_value == "\n" + listing(wanted[lines.size + 1..])
        }
      }
    } by {
      if lines.size < wanted.size {
        prove wanted[lines.size..] == [wanted[lines.size]] + wanted[lines.size + 1..]
        (line, later) = (wanted[lines.size], listing(wanted[lines.size + 1..]))
        word_is_first(
          rest,
          gap_before(lines.size),
          line.name,
          " " + line.value.bytes + "\n" + later,
        )
        word_is_first(after_name, " ", line.value, "\n" + later)
      }
    }

    name = word.utf8() else break
    key = key_of(name) else break
    if key is :dx | :dy { fail :not_square }
    if lines.any(line => line.key == key) { fail :repeated(key.name) }
    if value.is_empty() { fail :invalid(key.name) }
    lines.push(Line { key, name, value: value.utf8() else fail :invalid(key.name) })
    rest = after_value
  }

  (lines, rest)
}

fn key_of(name: Str) -> Key? {
  claim if result is not none { name.size > 0 and name[0] < 128 }
  claim never panics

  Key.from_name(name.lower_ascii())
}

fn of_lines(lines: [Line]) -> Header fails Problem {
  claim if succeeds { describes(lines, result) }
  claim every wanted: Header {
    if describes(lines, wanted) { succeeds and result == wanted }
  }

  claim never panics

  (columns, rows) = (side(lines, :ncols), side(lines, :nrows))
  outline = outline_of(lines, columns, rows)
  no_data_word: Text = value_of(lines, :nodata_value) else default_no_data
  if not can_mark_no_data(no_data_word) { fail :invalid("nodata_value") }
  Header { columns, rows, outline, placement: placement_of(lines), no_data_word }
}

fn outline_of(lines: [Line], columns: Side, rows: Side) -> Outline fails Problem {
  // No edge is NaN, so a header can be compared with its copy.
  claim if succeeds { result == result }

  cell_size = float(lines, :cellsize)
  if cell_size <= 0.0 { fail :invalid("cellsize") }
  west = edge(lines, :xllcorner, :xllcenter, cell_size)
  south = edge(lines, :yllcorner, :yllcenter, cell_size)
  (east, north) = (west + F64(columns) * cell_size, south + F64(rows) * cell_size)
  if not (west.is_finite() and south.is_finite() and east.is_finite() and north.is_finite()) {
    fail :invalid("cellsize")
  }

  Outline { west, south, east, north }
}

// Whether `text` is one word, which a header accepts as its NODATA_value.
pub fn is_no_data_word(text: Str) -> Bool {
  claim if result { is_word(text) }

  not text.is_empty() and not text.bytes.any(byte => is_gap(byte)) and can_mark_no_data(text)
}

fn can_mark_no_data(word: Str) -> Bool {
  if word.to_float() is not none or word.bytes.to_inf_or_nan() is not none { return true }

  // A number may be too large even for a float.
  _ = number.parse(word) catch problem { return problem == :too_many_digits }
  true
}

fn placement_of(lines: [Line]) -> Text {
  claim result == listing(placing(lines))
  claim never panics

  var placement = ""
  for _done, line in lines {
    invariant placement == listing(placing(lines[.._done]))

    if line.key != :nodata_value { placement.add("{line.name} {line.value}\n") }
  }

  placement
}

fn value_of(lines: [Line], key: Key) -> Str? {
  claim (result is none) == every line in lines { line.key != key }
  claim if result is some(value) {
    any line in lines { line.key == key and line.value == value }
  }

  claim never panics

  lines[try lines.find_where(line => line.key == key)].value
}

pub fn Header.lines(self) -> Text { "{@placement}NODATA_value {@no_data_word}\n" }

pub spec fn Header.written(self) -> [u8] {
  @placement.bytes + "NODATA_value " + @no_data_word.bytes + "\n"
}

pub spec fn Header.reads_back(self) -> Bool {
  opaque

  any lines: List<Line> { are_lines_of(lines, self) }
}

// Tools round coordinates differently, so edges count as the same within a hundredth of a cell.
pub fn Header.has_same_cells(self, other: Header) -> Bool {
  (a, b) = (@outline, other.outline)
  slack = (a.east - a.west) / F64(@columns) / 100.0
  gaps = [a.west - b.west, a.south - b.south, a.east - b.east, a.north - b.north]
  @columns == other.columns and @rows == other.rows and gaps.all(gap => gap.abs() <= slack)
}

// Every control character separates words, as a space does.
pub fn is_gap(byte: u8) -> Bool { byte <= ' ' }

// Returns the first word, which is empty if there's none, and all that follows it.
pub fn first_word(text: [u8]) -> ([u8], [u8]) {
  from_word = text[text.find_where(byte => not is_gap(byte)) else text.size..]
  size = from_word.find_where(byte => is_gap(byte)) else from_word.size
  (from_word[..size], from_word[size..])
}

fn side(lines: [Line], key: Key) -> Side fails Problem {
  word = value_of(lines, key) else fail :missing(key.name)
  Side.of(word.to_int() else fail :invalid(key.name)) else fail :invalid(key.name)
}

fn float(lines: [Line], key: Key) -> F64 fails Problem {
  word = value_of(lines, key) else fail :missing(key.name)
  word.to_float() else fail :invalid(key.name)
}

// A header may locate the south-west cell by its corner or by its center.
fn edge(lines: [Line], corner: Key, center: Key, cell_size: F64) -> F64 fails Problem {
  if value_of(lines, center) is none { return float(lines, corner) }
  if value_of(lines, corner) is not none { fail :repeated(corner.name) }
  float(lines, center) - cell_size / 2.0
}
