// Slow, plain versions of the spec's rules, and land to try them on. Nothing here calls the code
// that it's compared with.
import random
import ./ascii_grid { Raster }
import ./grid { Cell, Grid, Height, max_height, no_data }
import ./header
import ./number { Number, Places }

// Each direction's steps south and east.
const tie_order: List<(Int, Int)> = [
  (0, 1),
  (1, 0),
  (0, -1),
  (-1, 0),
  (1, 1),
  (1, -1),
  (-1, -1),
  (-1, 1),
]

// Returns the steps south and east to the neighbor that a cell drains to, or (0, 0) for a sink.
pub fn way_down(land: Grid, row: Int, column: Int) -> (Int, Int) {
  rows = land.cells.size / land.columns
  here = land.cells[row * land.columns + column]
  var best = (0, 0), best_drop = i128(0), best_distance_squared = i128(1)
  if here == no_data { return best }
  for (south, east) in tie_order {
    if not (0 <= row + south < rows and 0 <= column + east < land.columns) { continue }
    there = land.cells[(row + south) * land.columns + column + east]
    if there == no_data or there >= here { continue }
    drop = i128(here - there)
    distance_squared = i128(south * south + east * east)
    if drop * drop * best_distance_squared > best_drop * best_drop * distance_squared {
      (best, best_drop, best_distance_squared) = ((south, east), drop, distance_squared)
    }
  }

  best
}

pub fn ways_down(land: Grid) -> List<(Int, Int)> {
  List.filled_by(land.cells.size, at => way_down(land, at / land.columns, at % land.columns))
}

// Generated cells are mostly close together, so that there are many ties and near ties.
pub type Spot = low(Small) | middling(i16) | anywhere(Cell) | top(Small) | bottom(Small) | hole
pub type Small = Int where 0 <= it <= 12
pub type Width = Int where 1 <= it <= 6

pub fn Spot.cell(self) -> Cell {
  match self {
    :low(n) => n - 6
    :middling(n) => Int(n)
    :anywhere(cell) => cell
    :top(n) => max_height - n
    :bottom(n) => n - max_height
    :hole => no_data
  }
}

// Fills the last row with zeros, so there's always at least one.
pub fn land_of(columns: Width, spots: [Spot]) -> Grid {
  var cells = spots.map(spot => spot.cell())
  cells.grow_to(max(cells.size, 1).round_up(columns), 0)
  Grid { columns, cells }
}

// Fails the test unless `decoded` keeps every promise that the spec makes about `land`.
pub fn expect_faithful(land: Grid, crests: [Bool], tolerance: Int, decoded: Grid) {
  expect decoded.columns == land.columns and decoded.cells.size == land.cells.size
  expect ways_down(decoded) == ways_down(land)
  for at, height in land.cells {
    expect (decoded.cells[at] == no_data) == (height == no_data)
    expect (decoded.cells[at] - height).abs() <= if crests[at] { 0 } else { tolerance }
  }
}

// A tilted plane with bumps of up to `roughness`, and a few holes.
pub fn rough_land(columns: Int, rows: Int, roughness: Int, seed: Int) -> Grid {
  var rng = random.new(seed)
  (tilt_east, tilt_south) = (rng.between(-9, 9), rng.between(-9, 9))
  cells: List<Cell> = List.filled_by(columns * rows, at => {
    plane = tilt_east * (at % columns) + tilt_south * (at / columns)
    if rng.below(40) == 0 { no_data } else { plane + rng.below(roughness + 1) }
  })

  Grid { columns, cells }
}

pub fn crests_at(land: Grid, marks: [u8]) -> List<Bool> {
  List.filled_by(land.cells.size, at => marks.any(mark => Int(mark) % land.cells.size == at))
}

pub fn raster_of(take land: Grid, places: Places = 2, no_data_word: Str = "nan") -> Raster {
  (head, _) = header.parse(
    "ncols {land.columns} nrows {land.rows()} xllcorner 0 yllcorner 0 cellsize 1 "
      + "NODATA_value {no_data_word}"
  )

  Raster { header: head, places, grid: land }
}

// ## Grids that crowd around their NODATA_value

// A GIS takes a cell for a hole if it's the same 32-bit float as the NODATA_value.
pub fn looks_like_hole(word: Str, no_data_word: Str) -> Bool {
  word.to_f32() is some(float) and float == no_data_word.to_f32()
}

// The NODATA_value is `center`, or has one more digit, so that no height is exactly that.
pub data Marker { center: Number, has_extra_digit: Bool }

pub fn Marker.word(self) -> Text {
  (units, places) = (@center.units, @center.places)
  if @has_extra_digit { "{units}1e-{places + 1}" } else { "{@center}" }
}

// This is `halves` half steps from the NODATA_value's float, and then `nudge` units of the last
// place. A step is the gap between two floats, so the near values end at -1 and 1.
pub data Offset { halves: Nudge, nudge: Nudge }
pub type Nudge = Int where -4 <= it <= 4

pub fn Marker.units_at(self, offset: Offset) -> Height {
  float = @word().to_f32() else panic("a height is never too large for a float")
  next = float.nextafter(if offset.halves < 0 { -F32.infinity() } else { F32.infinity() })
  value = F64(float) + F64(offset.halves.abs()) * (F64(next) - F64(float)) / 2.0
  units = (value * F64(10.pow(@center.places))).to_int() else panic("it's about a height's size")
  (units + offset.nudge).clamp(-max_height, max_height)
}

// ## Basins and spills

// Returns the index of the sink that a cell drains to, or none outside.
pub fn sink_of(land: Grid, row: Int, column: Int) -> Size? {
  if not (0 <= row < land.rows() and 0 <= column < land.columns) { return none }
  if land.cells[row * land.columns + column] == no_data { return none }
  (south, east) = way_down(land, row, column)
  if (south, east) == (0, 0) { return Size(row * land.columns + column) }
  sink_of(land, row + south, column + east)
}

pub fn sinks(land: Grid) -> List<Size> {
  List
    .filled_by(land.cells.size, at => Size(at))
    .filter(at => sink_of(land, at / land.columns, at % land.columns) == at)
}

// A basin's spill. `way` is an index into the tie order.
pub data Overflow { sink: Int, at: Int, way: Int, level: Int, fills_to: Int }

// A crossing, whose sides are named by their sinks, or by none for outside.
data Gate { at: Int, way: Int, level: Int, from: Size?, to: Size? }

fn gates(land: Grid) -> List<Gate> {
  var found = List<Gate>()
  for at, height in land.cells {
    (row, column) = (at / land.columns, at % land.columns)
    for way, (south, east) in tie_order {
      (from, to) = (sink_of(land, row, column), sink_of(land, row + south, column + east))
      if from is none or from == to { continue }
      there = if to is none { height } else { land.cells[at + south * land.columns + east] }
      found.push(Gate { at, way, level: max(height, there), from, to })
    }
  }

  found
}

// Returns the gates that lead from one side to another, each as it's seen on the way.
fn route(land: Grid, opened: [Gate], from: Size?, to: Size?) -> List<Gate>? {
  var routes: List<(Size?, List<Gate>)> = [(from, [])], done = 0
  while done < routes.size {
    (side, so_far) = copy routes[done]
    if side == to { return so_far }
    for gate in opened {
      if gate.from != side and gate.to != side { continue }
      ahead = if gate.from == side { gate } else { turned_around(land, gate) }
      if not routes.any(known => known.0 == ahead.to) { routes.push((ahead.to, so_far + [ahead])) }
    }

    done += 1
  }

  none
}

fn turned_around(land: Grid, gate: Gate) -> Gate {
  (south, east) = tie_order[gate.way]
  way = tie_order.find((-south, -east)) else panic("each direction has an opposite")
  Gate { ..gate, at: gate.at + south * land.columns + east, way, from: gate.to, to: gate.from }
}

// Takes the crossings in order, and opens each whose sides aren't yet linked.
pub fn overflows(land: Grid) -> List<Overflow> {
  var opened = List<Gate>()
  for gate in gates(land).sorted_by(gate => (gate.level, gate.at, gate.way)) {
    if route(land, opened, gate.from, gate.to) is none { opened.push(gate) }
  }

  sinks(land).map(sink => {
    way_out = route(land, opened, sink, none) else panic("each basin has a way outside")
    fills_to = way_out.map(gate => gate.level).max() else panic("no basin is outside")
    Overflow { sink, at: way_out[0].at, way: way_out[0].way, level: way_out[0].level, fills_to }
  })
}

// Whether water can get outside from a cell, over only those that are lower than `level`. This
// knows nothing of basins.
pub fn escapes_below(land: Grid, start: Int, level: Int) -> Bool {
  var wet: List<Int> = if land.cells[start] < level { [start] } else { [] }, done = 0
  while wet.get(done) is some(at) {
    for (south, east) in tie_order {
      (row, column) = (at / land.columns + south, at % land.columns + east)
      if not (0 <= row < land.rows() and 0 <= column < land.columns) { return true }
      next = row * land.columns + column
      if land.cells[next] == no_data { return true }
      if land.cells[next] < level { wet.push_unique(next) }
    }

    done += 1
  }

  false
}

// Level land with bumps of up to `roughness`, and a few holes. Many of its hollows lie inland.
pub fn pitted_land(columns: Int, rows: Int, roughness: Int, seed: Int) -> Grid {
  var rng = random.new(seed)
  cells: List<Cell> = List.filled_by(columns * rows, _ => {
    if rng.below(60) == 0 { no_data } else { rng.below(roughness + 1) - 20 }
  })

  Grid { columns, cells }
}
