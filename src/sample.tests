test "a sample stays small whatever the grid's shape, and keeps its crests and windows in place" {
  (columns, rows) = each((1, 70_000), (70_000, 1), (3, 30_000), (2000, 40), (65, 1009), (300, 300))
  land = Grid { columns, cells: List.filled_by(columns * rows, at => Cell(at)) }
  windows = land.cells.map(cell => Window { high: cell })
  Sample { land: part, crests: marks, windows: kept } =
    of(land, land.cells.map(cell => cell % 5 == 0), windows)
  expect 60_000 <= part.cells.count(cell => cell != no_data) <= tile_count * tile_size
  expect part.cells.size % part.columns == 0
  expect marks == part.cells.map(cell => cell != no_data and cell % 5 == 0)
  expect kept == part.cells.map(cell => Window { high: cell })
}
