import ./model

test "rough land gets all of a small tolerance, and gentle land only part of a huge one" {
  (rough, gentle) = (model.rough_land(40, 40, 5000, 1), model.rough_land(40, 40, 20, 1))
  crests = model.crests_at(rough, [])
  expect best_limits(rough, crests, Limits { tolerance: 20 }) == Limits { tolerance: 20 }
  expect best_limits(gentle, crests, Limits { tolerance: 100_000 }).tolerance < 100
}

// A large grid that has `surround` everywhere but in `patch`.
fn set_in(patch: Grid, surround: Cell, columns: Side, rows: Side, top: Int, left: Int) -> Grid {
  var cells = List.filled(columns * rows, surround)
  for at, cell in patch.cells {
    cells[(top + at / patch.columns) * columns + left + at % patch.columns] = cell
  }

  Grid { columns, cells }
}

fn tolerance_used(land: Grid, allowed: rounding.Tolerance) -> Int {
  best_limits(land, List.filled(land.cells.size, false), Limits { tolerance: allowed }).tolerance
}

test "a narrow survey in a large grid gets the tolerance" {
  survey = model.rough_land(100, 20, 5000, 1)
  expect tolerance_used(set_in(survey, no_data, 100, 3200, 1590, 0), 20) == 20
}

test "a sample stays small whatever the grid's shape, and keeps its crests in place" {
  (columns, rows) = each((1, 70_000), (70_000, 1), (3, 30_000), (2000, 40), (65, 1009), (300, 300))
  land = Grid { columns, cells: List.filled_by(columns * rows, at => Cell(at)) }
  (sample, marks) = sample_of(land, land.cells.map(cell => cell % 5 == 0))
  expect 60_000 <= sample.cells.count(cell => cell != no_data) <= tile_count * tile_side * tile_side
  expect sample.cells.size % sample.columns == 0
  expect marks == sample.cells.map(cell => cell != no_data and cell % 5 == 0)
}
