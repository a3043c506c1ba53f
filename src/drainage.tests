import random
import ./model { Spot, Width }

fn middle_of(take cells: List<Cell>) -> Drain { drains(Grid { columns: 3, cells })[4] }

test "a corner has to drop √2 times as far as a side" {
  expect middle_of([0, 0, 0, 0, 0, -70, 0, 0, -99]) == :south_east
  expect middle_of([0, 0, 0, 0, 0, -29, 0, 0, -41]) == :east

  // A 64-bit float can't tell either of these ratios from √2.
  expect middle_of([0, 0, 0, 0, 0, -59341817924539925, 0, 0, -83922003724759193]) == :east
  expect middle_of([0, 0, 0, 0, 0, -24580185800219268, 0, 0, -34761632124320657]) == :south_east
}

test "a tie goes to the first of E, S, W, N, SE, SW, NW and NE" {
  expect middle_of([5, 1, 5, 1, 5, 1, 5, 1, 5]) == :east
  expect middle_of([5, 1, 5, 1, 5, 5, 5, 1, 5]) == :south
  expect middle_of([5, 1, 5, 1, 5, 5, 5, 5, 5]) == :west
  expect middle_of([1, 5, 1, 5, 5, 5, 1, 5, 1]) == :south_east
  expect middle_of([1, 5, 1, 5, 5, 5, 1, 5, 5]) == :south_west
  expect middle_of([1, 5, 1, 5, 5, 5, 5, 5, 5]) == :north_west
}

test "water doesn't cross a flat, leave the grid or run into a hole" {
  expect middle_of([5, 5, 5, 5, 5, 5, 5, 5, 5]) == :sink
  expect drains(Grid { columns: 3, cells: [1, no_data, 2] }) == [:sink, :sink, :sink]

  // The end of one row isn't beside the start of the next.
  expect drains(Grid { columns: 3, cells: [9, 9, 5, 0, 9, 9] })[2] == :sink
}

test "matches the plain model" (columns: Width, spots: List<Spot>) {
  land = model.land_of(columns, spots)
  expect drains(land).map(drain => (Int(drain.dy), Int(drain.dx))) == model.ways_down(land)
}

test "matches the plain model where a chunk starts in the middle of a row" {
  var rng = random.new(1)
  land = Grid { columns: 301, cells: List.filled_by(301 * 220, _ => Cell(rng.below(9))) }
  expect drains(land).map(drain => (Int(drain.dy), Int(drain.dx))) == model.ways_down(land)
}
