// Slow, plain versions of the spec's rules, and land to try them on. Nothing here calls the code
// that it's compared with.
import random
import ./ascii_grid { Raster }
import ./grid { Cell, Grid, Height, max_height, no_data }
import ./header
import ./number { Number, Places }

// Returns the steps south and east to the neighbor that a cell drains to, or (0, 0) for a sink.
pub fn way_down(land: Grid, row: Int, column: Int) -> (Int, Int) {
  rows = land.cells.size / land.columns
  here = land.cells[row * land.columns + column]
  var best = (0, 0), best_drop = i128(0), best_distance_squared = i128(1)
  if here == no_data { return best }
  for (south, east) in [(0, 1), (1, 0), (0, -1), (-1, 0), (1, 1), (1, -1), (-1, -1), (-1, 1)] {
    if not (0 <= row + south < rows and 0 <= column + east < land.columns) { continue }
    there = land.cells[(row + south) * land.columns + column + east]
    if there == no_data or there >= here { continue }
    drop = i128(here - there)
    distance_squared = i128(south * south + east * east)
    if drop * drop * best_distance_squared > best_drop * best_drop * distance_squared {
      (best, best_drop, best_distance_squared) = ((south, east), drop, distance_squared)
    }
  }

  best
}

pub fn ways_down(land: Grid) -> List<(Int, Int)> {
  List.filled_by(land.cells.size, at => way_down(land, at / land.columns, at % land.columns))
}

// Generated cells are mostly close together, so that there are many ties and near ties.
pub type Spot = low(Small) | middling(i16) | anywhere(Cell) | top(Small) | bottom(Small) | hole
pub type Small = Int where 0 <= it <= 12
pub type Width = Int where 1 <= it <= 6

pub fn Spot.cell(self) -> Cell {
  match self {
    :low(n) => n - 6
    :middling(n) => Int(n)
    :anywhere(cell) => cell
    :top(n) => max_height - n
    :bottom(n) => n - max_height
    :hole => no_data
  }
}

// Fills the last row with zeros, so there's always at least one.
pub fn land_of(columns: Width, spots: [Spot]) -> Grid {
  var cells = spots.map(spot => spot.cell())
  cells.grow_to(max(cells.size, 1).round_up(columns), 0)
  Grid { columns, cells }
}

// Fails the test unless `decoded` keeps every promise that the spec makes about `land`.
pub fn expect_faithful(land: Grid, crests: [Bool], tolerance: Int, decoded: Grid) {
  expect decoded.columns == land.columns and decoded.cells.size == land.cells.size
  expect ways_down(decoded) == ways_down(land)
  for at, height in land.cells {
    expect (decoded.cells[at] == no_data) == (height == no_data)
    expect (decoded.cells[at] - height).abs() <= if crests[at] { 0 } else { tolerance }
  }
}

// A tilted plane with bumps of up to `roughness`, and a few holes.
pub fn rough_land(columns: Int, rows: Int, roughness: Int, seed: Int) -> Grid {
  var rng = random.new(seed)
  (tilt_east, tilt_south) = (rng.between(-9, 9), rng.between(-9, 9))
  cells: List<Cell> = List.filled_by(columns * rows, at => {
    plane = tilt_east * (at % columns) + tilt_south * (at / columns)
    if rng.below(40) == 0 { no_data } else { plane + rng.below(roughness + 1) }
  })

  Grid { columns, cells }
}

pub fn crests_at(land: Grid, marks: [u8]) -> List<Bool> {
  List.filled_by(land.cells.size, at => marks.any(mark => Int(mark) % land.cells.size == at))
}

pub fn raster_of(take land: Grid, places: Places = 2, no_data_word: Str = "nan") -> Raster {
  (head, _) = header.parse(
    "ncols {land.columns} nrows {land.rows()} xllcorner 0 yllcorner 0 cellsize 1 "
      + "NODATA_value {no_data_word}"
  )

  Raster { header: head, places, grid: land }
}

// ## Grids that crowd around their NODATA_value

// A GIS takes a cell for a hole if it's the same 32-bit float as the NODATA_value.
pub fn looks_like_hole(word: Str, no_data_word: Str) -> Bool {
  word.to_f32() is some(float) and float == no_data_word.to_f32()
}

// The NODATA_value is `center`, or has one more digit, so that no height is exactly that.
pub data Marker { center: Number, has_extra_digit: Bool }

pub fn Marker.word(self) -> Text {
  (units, places) = (@center.units, @center.places)
  if @has_extra_digit { "{units}1e-{places + 1}" } else { "{@center}" }
}

// This is `halves` half steps from the NODATA_value's float, and then `nudge` units of the last
// place. A step is the gap between two floats, so the near values end at -1 and 1.
pub data Offset { halves: Nudge, nudge: Nudge }
pub type Nudge = Int where -4 <= it <= 4

pub fn Marker.units_at(self, offset: Offset) -> Height {
  float = @word().to_f32() else panic("a height is never too large for a float")
  next = float.nextafter(if offset.halves < 0 { -F32.infinity() } else { F32.infinity() })
  value = F64(float) + F64(offset.halves.abs()) * (F64(next) - F64(float)) / 2.0
  units = (value * F64(10.pow(@center.places))).to_int() else panic("it's about a height's size")
  (units + offset.nudge).clamp(-max_height, max_height)
}

// ## Basins and spills

// Returns the place of the sink that a cell drains to, or none outside.
pub fn sink_of(land: Grid, row: Int, column: Int) -> Size? {
  if not (0 <= row < land.rows() and 0 <= column < land.columns) { return none }
  if land.cells[row * land.columns + column] == no_data { return none }
  (south, east) = way_down(land, row, column)
  if (south, east) == (0, 0) { return Size(row * land.columns + column) }
  sink_of(land, row + south, column + east)
}

pub fn sinks(land: Grid) -> List<Size> {
  List
    .filled_by(land.cells.size, at => Size(at))
    .filter(at => sink_of(land, at / land.columns, at % land.columns) == at)
}
