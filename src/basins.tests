import ./model { Spot, Width }

test "a ridge parts two basins, and a hole is in neither" {
  expect of(Grid { columns: 7, cells: [3, 1, 4, 6, 2, no_data, 5] })
    == Basins { sinks: [1, 4, 6], of_cell: [0, 0, 0, 1, 1, outside, 2] }
}

test "each sink on a flat has its own basin" {
  expect of(Grid { columns: 4, cells: [5, 2, 2, 2] })
    == Basins { sinks: [1, 2, 3], of_cell: [0, 0, 1, 2] }
}

test "matches the plain model" (columns: Width, spots: List<Spot>) {
  land = model.land_of(columns, spots)
  found = of(land)
  expect found.sinks == model.sinks(land)
  for at, basin in found.of_cell {
    expect found.sinks.get(basin) == model.sink_of(land, at / columns, at % columns)
  }
}
