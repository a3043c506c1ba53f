import random
import ./model { Spot, Width }

fn decoded(stream: [u8], columns: Side, rows: Size, shift: Shift, version: Version) -> List<Cell> {
  var cells = List.filled(columns * rows, Cell(0))
  decode(stream, columns, shift, version, edit cells)
  cells
}

test "any cells read back, at any step" (
  columns: Width,
  spots: List<Spot>,
  shift: Shift,
  version: Version,
) {
  land = model.land_of(columns, spots)
  expect decoded(encode(land.cells, columns, shift, version), columns, land.rows(), shift, version)
    == land.cells
}

test "a jump between the extremes reads back" {
  cells: List<Cell> = [max_height, -max_height, max_height, -max_height, no_data, 1 << 56, 0, -1]
  (columns, shift, version) = (each(1, 2, 4), each(0..=max_shift), each(1..=latest_version))
  expect decoded(encode(cells, columns, shift, version), columns, 8 / columns, shift, version)
    == cells
}

// Most of the cost is in the first row and column, where there's less to predict from.
test "a plane costs under a fifth of a bit for each cell" {
  cells: List<Cell> = List.filled_by(100 * 100, at => 64 * (at % 100) - 128 * (at / 100))
  expect encode(cells, 100, 6).size * 8 < cells.size / 5
}

type Slope = Int where -1000 <= it <= 1000

fn size_of_slope(east: Slope, south: Slope, roughness: Int, seed: Int) -> Size {
  var rng = random.new(seed)
  cells: List<Cell> = List.filled_by(100 * 100, at => {
    east * (at % 100) + south * (at / 100) + rng.below(roughness + 1)
  })

  encode(cells, 100, 0).size
}

test "a plane costs under a bit for each cell, whichever way it slopes" (
  east: Slope,
  south: Slope,
) {
  expect size_of_slope(east, south, 0, 0) * 8 < 100 * 100
}

test "a slope adds under a bit for each cell to rough land, whichever way it runs" (
  east: Slope,
  south: Slope,
  roughness: u8,
  seed: u16,
) {
  extra = size_of_slope(east, south, roughness, seed) - size_of_slope(0, 0, roughness, seed)
  expect extra * 8 < 100 * 100
}

test "random bytes are refused" (seed: u16, shift: Shift, version: Version) {
  var rng = random.new(seed)
  expect decoded(rng.bytes(80), 5, 5, shift, version) fails Corrupt {}
}
