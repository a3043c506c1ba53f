import random
import ./model { Spot, Width }

fn decoded(stream: [u8], columns: Side, rows: Size, shift: Shift) -> List<Cell> {
  var cells = List.filled(columns * rows, Cell(0))
  decode(stream, columns, shift, edit cells)
  cells
}

test "any cells read back, at any step" (columns: Width, spots: List<Spot>, shift: Shift) {
  land = model.land_of(columns, spots)
  expect decoded(encode(land.cells, columns, shift), columns, land.rows(), shift) == land.cells
}

test "a jump between the extremes reads back" {
  cells: List<Cell> = [max_height, -max_height, max_height, -max_height, no_data, 1 << 56, 0, -1]
  (columns, shift) = (each(1, 2, 4), each(0..=max_shift))
  expect decoded(encode(cells, columns, shift), columns, 8 / columns, shift) == cells
}

// Most of the cost is in the first row and column, where there's less to predict from.
test "a plane costs under a fifth of a bit for each cell" {
  cells: List<Cell> = List.filled_by(100 * 100, at => 64 * (at % 100) - 128 * (at / 100))
  expect encode(cells, 100, 6).size * 8 < cells.size / 5
}

test "random bytes are refused" (seed: u16, shift: Shift) {
  var rng = random.new(seed)
  expect decoded(rng.bytes(80), 5, 5, shift) fails Corrupt {}
}
